// Brings a project on the built server to its limit of 100,000 takeovers.
import json
import tasks
import web
import ./built { add_sheets, call, change_body, new_project, sign_up, text_in, timed }

// The `drafters` are d1 to d12, and the `shared_sheets` are S1 to S19.
pub data Team {
  ann: web.Client,
  drafters: List<web.Client>,
  project: Url,
  shared_sheets: List<Text>,
}

pub fn new_team(other_sheets: List<Text>) -> Team {
  ann = sign_up("ann")
  project = new_project(ann, "ann")
  shared_sheets = List.filled_by(19, n => Text("S{n + 1}"))
  add_sheets(ann, project, shared_sheets + other_sheets)

  var team = Team { ann, drafters: [], project, shared_sheets }
  for n in 1..=12 { team.drafters.push(team.hire("d{n}", "drafter")) }
  team
}

pub fn Team.hire(self, name: Str, role: Text) -> web.Client {
  person = sign_up(name)
  roles: List<Text> = [role]
  _ = call(@ann, "PUT", "{@project}/people/{name}", json.object().put("roles", roles).finish())
  person
}

// Returns the new changes' ids.
pub fn Team.submit(self, count: Size, sheets: [Text]) -> List<Text> {
  body = change_body(sheets, instruction_size: 20)
  List.filled_by(count, _ => text_in(call(@ann, "POST", "{@project}/changes", body, 201), "id"))
}

// Claims a sheet, and then sends `verb`, which is "hand-in" or "release".
pub fn Team.claim_and(self, drafter: web.Client, verb: Str, sheet: Str) {
  _ = call(drafter, "POST", "{@project}/sheets/{sheet}/claim")
  _ = call(drafter, "POST", "{@project}/sheets/{sheet}/{verb}")
}

// Each of the shared sheets has to have 500 markups that nobody has claimed.
pub fn Team.reach_limit(self) {
  timed(
    "reach the limit",
    () => for n, drafter in @drafters {
      sheets = @shared_sheets.first_items(if n < 11 { 19 } else { 10 })
      _ = tasks.map(sheets, 4, sheet => @claim_and(drafter, "release", sheet))
    },
  )
}

pub fn expect_limit(drafter: web.Client, path: Url) {
  refusal = timed("refuse a claim", () => call(drafter, "POST", path, status: 409))
  if refusal.utf8_lossy()
      != `{"error":"conflict","message":"This project's open markups have changed hands too many times."}` {
    panic("the claim was refused with {refusal.utf8_lossy()}")
  }
}

// One field of each item in a reply's list, as JSON.
pub fn column(reply: [u8], list: Str, field: Str) -> List<Text> {
  json.parse(reply).at(list).items().map(item => item.at(field).json())
}
