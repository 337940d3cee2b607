// The owner's cases of claiming from the queue at the limit on takeovers, and then of changing a
// password while holding a sheet.
import exec
import json
import settings
import web
import ./support/built { call, signed_in, start, text_in, timed }
import ./support/limit { Team, column, expect_limit, new_team }

fn expect_next(team: Team, drafter: web.Client, sheet: Str) {
  claimed = timed("claim the next sheet", () => call(drafter, "POST", "{team.project}/queue/claim"))
  if text_in(claimed, "number") != sheet { panic("the claim didn't get {sheet}") }
}

fn log_in(stranger: web.Client, password: Str, status: u16) -> List<u8> {
  body = json.object().put("name", "dee").put("password", password).finish()
  call(stranger, "POST", "/login", body, status)
}

fn change_password(person: web.Client, from: Str, to: Str, status: u16) -> List<u8> {
  body = json.object().put("old_password", from).put("new_password", to).finish()
  call(person, "POST", "/password", body, status)
}

fn main() {
  url = settings.url("URL") else panic("URL isn't set")
  var server = start()
  team = new_team(url, ["Y", "Z"])
  (project, d1, dee) = (team.project, team.drafters[0], team.hire(url, "dee", "drafter"))
  _ = team.submit(500, team.shared_sheets)
  team.reach_limit()
  _ = (team.submit(1, ["Y"]), team.submit(1, ["Z"]))
  team.claim_and(d1, "release", "Y")
  if column(call(dee, "GET", "{project}/queue?limit=2"), "sheets", "number") != [`"Y"`, `"Z"`] {
    panic("the queue doesn't begin with Y and Z")
  }

  expect_next(team, dee, "Z")
  expect_limit(dee, "{project}/queue/claim")
  expect_next(team, d1, "Y")

  (stranger, first, second) =
    (web.Client { site: web.site(url) }, "a long password", "a fresh secret")
  earlier = [dee, signed_in(url, log_in(stranger, first, 200))]
  _ = change_password(stranger, first, second, 401)
  if text_in(change_password(earlier[0], "a wrong password", second, 403), "error")
      != "bad_password" {
    panic("a wrong password got another refusal")
  }

  _ = change_password(earlier[0], first, "short", 400)
  for session in earlier { _ = call(session, "GET", "/projects") }
  renewed = signed_in(url, change_password(earlier[0], first, second, 200))

  _ = exec.stop(server, :kill, 0s)
  server = start()
  for session in earlier { _ = call(session, "GET", "/projects", status: 401) }
  _ = log_in(stranger, first, 401)
  for session in [renewed, signed_in(url, log_in(stranger, second, 200))] {
    if text_in(call(session, "GET", "{project}/sheets/Z"), "held_by") != "dee" {
      panic("dee no longer holds Z")
    }
  }

  if exec.stop(server, :term, 10s) is not :exited(0) { panic("the server didn't stop cleanly") }
}
