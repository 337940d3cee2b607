// A checker accepts or returns each markup that has been handed in.
import error
import json { Json }
import server/http { Request, Response, SignedIn }
import server/verbs { Verbs }
import /src/core/change { Change }
import /src/core/markup { Verdict }
import /src/core/words { Remark }
import /src/state { State, Viewer }
import ./repeats { write_in }
import ./views { show_markup }

pub fn add_routes(edit router: http.Router<Text>) {
  router.write("POST /projects/:project/changes/:id/markups/:sheet/accept", accept)
  router.write("POST /projects/:project/changes/:id/markups/:sheet/return", send_back)
}

// It's text, so that a number too large for an Int is just a wrong round.
type Round = Text
  where not it.is_empty() and it.bytes.all(byte => byte.is_digit()),
    "must be a whole number from 0 up"

// Which hand-in a verdict is for.
data Seen is http.Query { round: Round = "0" }

// Saves the verdict, and returns the change as it now is.
fn judge(
  edit state: State,
  checker: Viewer,
  id: Str,
  sheet: Str,
  verdict: Verdict,
  seen: Seen,
) -> Change {
  open = state.open_change(checker, id)
  var markup = copy open.markups.get(sheet) else fail error.not_found()
  markup.judge(checker.id, verdict, seen.round.to_int()) catch refusal {
    fail match refusal {
      :own_drafting => error.forbidden("nobody checks their own drafting", code: "own_drafting")
      :not_drafted => error.conflict("this markup hasn't been handed in", code: "not_drafted")
      :already_accepted =>
        error.conflict("this markup is already accepted", code: "already_accepted")
      :wrong_round =>
        error.conflict("this markup is at another round, so look at it again", code: "wrong_round")
    }
  }

  change = open.after_verdict(sheet, markup)
  state.put_change(checker, id, change)
  change
}

fn accept(
  caller: SignedIn<Text>,
  request: Request,
  project: Str,
  id: Str,
  sheet: Str,
  seen: Seen,
) -> Response {
  write_in(project, request, caller, (state, tx) => {
    checker = state.actor(tx, project, :check)
    change = judge(edit state, checker, id, sheet, :accept, seen)
    http.json_of(200, show_markup(state, checker, id, change, sheet))
  })
}

data NewReturn is Json { reason: Remark }

fn send_back(
  caller: SignedIn<Text>,
  request: Request,
  project: Str,
  id: Str,
  sheet: Str,
  seen: Seen,
  new: NewReturn,
) -> Response {
  write_in(project, request, caller, (state, tx) => {
    checker = state.actor(tx, project, :check)
    change = judge(edit state, checker, id, sheet, :send_back, seen)
    state.record_return(checker, id, sheet, new.reason)
    http.json_of(200, show_markup(state, checker, id, change, sheet))
  })
}
