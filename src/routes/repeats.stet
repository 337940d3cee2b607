// A repeat of a write gets its first reply without running the write's own checks. So these keep a
// project's stored replies from someone who has since left it.
import error
import server/http { Request, Response, SignedIn }
import server/saved_state
import /src/state { State, database }

// Use this in place of `database.write`, for any write to a project.
pub inline fn write_in(
  project: Str,
  request: Request,
  caller: SignedIn<Text>,
  change: saved_state.Edit<State, Response>,
) -> Response {
  withhold_if_left(project, request, caller, database.write(request, caller, change))
}

// This comes after the write, since the caller may be removed while it waits for its turn.
pub fn withhold_if_left(
  project: Str,
  request: Request,
  caller: SignedIn<Text>,
  take response: Response,
) -> Response {
  if not response.is_repeat or database.state().admits(caller, project) { return response }

  // Without the header, a client would take a 409 to mean that nothing was saved.
  refusal = error.conflict(
    "this write was already done, and its response isn't sent again",
    code: "already_done",
  )
  http.coded_errors(request, refusal).header("x-already-done", "1")
}
