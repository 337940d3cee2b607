// The owner's cases of claiming from the queue at the limit on takeovers, and then of changing a
// password while holding a sheet.
import web
import ./support/built {
  call, change_password, column, first_password, send_login, signed_in, stranger, text_in, timed,
  with_server,
}
import ./support/limit { Team, expect_limit, new_team }

fn expect_next(team: Team, drafter: web.Client, sheet: Str) {
  claimed = timed("claim the next sheet", () => team.project.claim_next(drafter))
  if claimed != sheet { panic("the claim didn't get {sheet}") }
}

fn main() {
  with_server(server => {
    team = new_team(["Y", "Z"])
    (project, d1, dee) = (team.project, team.drafters[0], team.project.hire("dee", ["drafter"]))
    _ = team.submit(500, team.shared_sheets)
    team.reach_limit()
    _ = (team.submit(1, ["Y"]), team.submit(1, ["Z"]))
    team.claim_and_release(d1, "Y")
    if column(call(dee, "GET", "{project.path}/queue?limit=2"), "sheets", "number")
        != [`"Y"`, `"Z"`] {
      panic("the queue doesn't begin with Y and Z")
    }

    expect_next(team, dee, "Z")
    expect_limit(dee, "{project.path}/queue/claim")
    expect_next(team, d1, "Y")

    (first, second) = (first_password, "a fresh secret")
    earlier = [dee, signed_in(send_login("/login", "dee", first, 200))]
    _ = change_password(stranger(), first, second, 401)
    if text_in(change_password(earlier[0], "a wrong password", second, 403), "error")
        != "bad_password" {
      panic("a wrong password got another refusal")
    }

    _ = change_password(earlier[0], first, "short", 400)
    for session in earlier { _ = call(session, "GET", "/projects") }
    renewed = signed_in(change_password(earlier[0], first, second, 200))

    server.kill_and_restart()
    for session in earlier { _ = call(session, "GET", "/projects", status: 401) }
    _ = send_login("/login", "dee", first, 401)
    for session in [renewed, signed_in(send_login("/login", "dee", second, 200))] {
      if text_in(call(session, "GET", "{project.path}/sheets/Z"), "held_by") != "dee" {
        panic("dee no longer holds Z")
      }
    }
  })
}
