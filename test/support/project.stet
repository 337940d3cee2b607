// The steps of work in a project on the built server. Each panics unless it gets its usual status.
import json
import tasks
import web
import ./built { call, change_body, sign_up, text_in }

// A step is sent by the `owner` unless it takes someone else.
pub data Project { path: Url, owner: web.Client }

// Its owner, whose account has this name, has every role but checker.
pub fn new_project(owner: web.Client, name: Str) -> Project {
  id = text_in(call(owner, "POST", "/projects", `{"name":"Clinic"}`, 201), "id")
  project = Project { path: "/projects/{id}", owner }
  project.set_roles(name, ["manager", "engineer", "drafter"])
  project
}

pub fn Project.set_roles(self, name: Str, roles: List<Text>) {
  _ = call(@owner, "PUT", "{@path}/people/{name}", json.object().put("roles", roles).finish())
}

pub fn Project.hire(self, name: Str, roles: List<Text>) -> web.Client {
  person = sign_up(name)
  @set_roles(name, roles)
  person
}

pub fn Project.add_sheets(self, sheets: [Text]) {
  _ = tasks.map(sheets, 32, sheet => {
    body = json.object().put("number", sheet).put("title", "t".repeat(200)).finish()
    _ = call(@owner, "POST", "{@path}/sheets", body, 201)
  })
}

// Returns the new change's id.
pub fn Project.submit(self, sheets: [Text], instruction_size: Size = 2_000) -> Text {
  body = change_body(sheets, instruction_size)
  text_in(call(@owner, "POST", "{@path}/changes", body, 201), "id")
}

pub fn Project.withdraw(self, change: Str) {
  _ = call(@owner, "POST", "{@path}/changes/{change}/withdraw")
}

// Returns the number of the sheet that the queue gave.
pub fn Project.claim_next(self, drafter: web.Client) -> Text {
  text_in(call(drafter, "POST", "{@path}/queue/claim"), "number")
}

// `verb` is "claim", "hand-in" or "release".
pub fn Project.on_sheet(self, drafter: web.Client, verb: Str, sheet: Str) -> List<u8> {
  call(drafter, "POST", "{@path}/sheets/{sheet}/{verb}")
}

pub fn Project.draft(self, drafter: web.Client, sheet: Str) {
  for verb in ["claim", "hand-in"] { _ = @on_sheet(drafter, verb, sheet) }
}

pub fn Project.accept(self, checker: web.Client, change: Str, sheet: Str, round: Int = 0) {
  _ = call(checker, "POST", "{@path}/changes/{change}/markups/{sheet}/accept?round={round}")
}

pub fn Project.issue(self, sheets: [Text]) -> List<u8> {
  call(@owner, "POST", "{@path}/issues", json.object().put("sheets", sheets).finish(), 201)
}

// A list that's empty is left out of the request.
pub fn Project.cut_off(self, sheets: [Text] = [], changes: [Text] = []) -> List<u8> {
  var body = json.object()
  if not sheets.is_empty() { body = body.put("sheets", sheets) }
  if not changes.is_empty() { body = body.put("changes", changes) }
  call(@owner, "POST", "{@path}/cut-off", body.finish(), 201)
}

pub fn Project.lift(self) { _ = call(@owner, "DELETE", "{@path}/cut-off", status: 204) }
