// The owner's case of claiming from the queue, at the limit on takeovers. It takes about a minute
// and a half.
import web
import /test/support/built { call, column, text_in, timed, with_server }
import /test/support/project { Project }
import /test/support/takeovers { expect_limit, new_team }

fn expect_next(project: Project, drafter: web.Client, sheet: Str) {
  claimed = timed("claim the next sheet", () => project.claim_next(drafter))
  if claimed != sheet { panic("the claim didn't get {sheet}") }
}

fn main() {
  with_server(server => {
    team = new_team(["Y", "Z"])
    project = team.project
    (d1, dee) = (team.drafters[0], project.hire("dee", ["drafter"]))
    _ = team.submit(500, team.shared_sheets)
    team.reach_limit()
    _ = (team.submit(1, ["Y"]), team.submit(1, ["Z"]))
    team.claim_and_release(d1, "Y")
    top = call(dee, "GET", "{project.path}/queue?limit=2")
    if column(top, "sheets", "number") != [`"Y"`, `"Z"`] {
      panic("the queue doesn't begin with Y and Z")
    }

    expect_next(project, dee, "Z")
    expect_limit(dee, "{project.path}/queue/claim")
    expect_next(project, d1, "Y")

    server.kill_and_restart()
    if text_in(call(dee, "GET", "{project.path}/sheets/Z"), "held_by") != "dee" {
      panic("dee no longer holds Z")
    }
  })
}
