// Helpers for the tests that run the real server on a simulated network, disk and clock.
import json
import server/scenarios { Reply, TestClient, anonymous, as_user }
import ./main

pub fn with_server(scene: fn()) { scenarios.run(main.main, scene) }

// One field of each item in a reply's list.
pub fn column(reply: Reply, list: Str, field: Str) -> List<Text> {
  List.filled_by(reply.int_at("{list}.size"), i => reply.text_at("{list}.{i}.{field}"))
}

pub fn refusal(reply: Reply) -> (Int, Text) { (reply.status(), reply.text_at("error")) }

// Their password is their name and then " password". It's sent as a form, and `send_login` has
// JSON.
pub fn sign_up(name: Str) -> TestClient {
  as_user(name).with_login(anonymous().post("/join", "name={name}&password={name}+password", :form))
}

// `path` is "/join" or "/login". With no password, it sends the one that `sign_up` gives.
pub fn send_login(
  path: Str,
  name: Str,
  password: Text? = none,
  client: TestClient = anonymous(),
) -> Reply {
  body = json.object().put("name", name).put("password", password else "{name} password")
  client.post(path, body.finish())
}

pub fn send_passwords(person: TestClient, from: Str, to: Str) -> Reply {
  person.post("/password", json.object().put("old_password", from).put("new_password", to).finish())
}

// A project with someone in each role. Pat has every role but manager.
pub data Office {
  path: Text,
  manager: TestClient,
  engineer: TestClient,
  drafter: TestClient,
  checker: TestClient,
  pat: TestClient,
}

// A new project, with its founder in every field. So far they're only a manager.
pub fn new_office(founder: TestClient, title: Str = "Clinic") -> Office {
  id = founder.post("/projects", json.object().put("name", title).finish()).text_at("id")
  Office {
    path: "/projects/{id}",
    manager: founder,
    engineer: founder,
    drafter: founder,
    checker: founder,
    pat: founder,
  }
}

// Everyone's name begins with `prefix`, so that several offices can share a server.
pub fn open_office(prefix: Str = "") -> Office {
  office = new_office(sign_up("{prefix}mia"), "{prefix}Clinic")
  Office {
    ..office,
    engineer: office.hire("{prefix}eve", ["engineer"]),
    drafter: office.hire("{prefix}dan", ["drafter"]),
    checker: office.hire("{prefix}cy", ["checker"]),
    pat: office.hire("{prefix}pat", ["engineer", "drafter", "checker"]),
  }
}

// Two changes have been accepted, across sheets A, B and C.
pub fn office_ready_to_issue() -> Office {
  office = open_office()
  office.add_sheets(["A", "B", "C", "D"])
  _ = (office.submit(["A", "B"]), office.submit(["B", "C"]))
  for sheet in ["A", "B", "C"] { office.finish(sheet) }
  office
}

// Reads one of the project's routes, as its manager unless there's another `reader`.
pub fn Office.get(self, route: Str, reader: TestClient? = none) -> Reply {
  (reader else @manager).get("{@path}/{route}")
}

pub fn Office.set_roles(self, name: Str, roles: List<Text>) {
  body = json.object().put("roles", roles).finish()
  expect @manager.put("{@path}/people/{name}", body).status() == 200
}

pub fn Office.hire(self, name: Str, roles: List<Text>) -> TestClient {
  person = sign_up(name)
  @set_roles(name, roles)
  person
}

pub fn Office.add_sheets(self, numbers: [Str]) {
  for number in numbers {
    body = json.object().put("number", number).put("title", "Sheet {number}").finish()
    expect @manager.post("{@path}/sheets", body).status() == 201
  }
}

pub fn Office.remove_sheet(self, number: Str) -> Reply {
  @engineer.delete("{@path}/sheets/{number}")
}

data MarkupBody is json.Json { sheet: Text, instruction: Text }
data ChangeBody is json.Json { title: Text, markups: List<MarkupBody> }

pub fn change_body(sheets: [Str], title: Str = "Move the door") -> Text {
  markups = sheets.map(sheet => MarkupBody { sheet, instruction: "Redraw {sheet}" })
  json.encode(ChangeBody { title, markups })
}

// Returns the new change's id.
pub fn Office.submit(self, sheets: [Str]) -> Text {
  @engineer.post("{@path}/changes", change_body(sheets)).text_at("id")
}

pub fn markup_body(sheet: Str, instruction: Str = "Redraw this too") -> Text {
  json.encode(MarkupBody { sheet, instruction })
}

pub fn Office.add_markup(self, change: Str, sheet: Str) -> Reply {
  @engineer.post("{@path}/changes/{change}/markups", markup_body(sheet))
}

// `verb` is "claim", "hand-in" or "release".
pub fn Office.on_sheet(self, person: TestClient, verb: Str, number: Str) -> Reply {
  person.post("{@path}/sheets/{number}/{verb}", "")
}

// The stages of a sheet's open markups, oldest first.
pub fn Office.stages(self, number: Str) -> List<Text> {
  column(@get("sheets/{number}"), "markups", "stage")
}

// Claims a sheet and hands it in.
pub fn Office.draft(self, drafter: TestClient, number: Str) {
  for verb in ["claim", "hand-in"] { expect @on_sheet(drafter, verb, number).status() == 200 }
}

fn naming(round: Int?) -> Text {
  if round is some(number) { "?round={number}" } else { "" }
}

pub fn Office.accept(
  self,
  checker: TestClient,
  change: Str,
  sheet: Str,
  round: Int? = none,
) -> Reply {
  checker.post("{@path}/changes/{change}/markups/{sheet}/accept{naming(round)}", "")
}

pub fn Office.send_back(
  self,
  checker: TestClient,
  change: Str,
  sheet: Str,
  round: Int? = none,
  reason: Str = "Wrong swing",
) -> Reply {
  body = json.object().put("reason", reason).finish()
  checker.post("{@path}/changes/{change}/markups/{sheet}/return{naming(round)}", body)
}

// Drafts a sheet, and accepts every markup on it.
pub fn Office.finish(self, number: Str) {
  @draft(@drafter, number)
  sheet = @get("sheets/{number}", @checker)
  for i in 0..sheet.int_at("markups.size") {
    (change, round) = (sheet.text_at("markups.{i}.change"), sheet.int_at("markups.{i}.round"))
    expect @accept(@checker, change, number, round).status() == 200
  }
}

pub fn Office.issue(self, sheets: List<Text>) -> Reply {
  @manager.post("{@path}/issues", json.object().put("sheets", sheets).finish())
}

pub fn Office.cut_off(self, sheets: List<Text> = [], changes: List<Text> = []) -> Reply {
  body = json.object().put("sheets", sheets).put("changes", changes).finish()
  @manager.post("{@path}/cut-off", body)
}

pub fn Office.lift(self) -> Reply { @manager.delete("{@path}/cut-off") }

// Each sheet's revision, in order of their numbers.
pub fn Office.revisions(self) -> List<Int> {
  register = @get("sheets")
  List.filled_by(register.int_at("sheets.size"), i => register.int_at("sheets.{i}.revision"))
}

pub fn Office.withdraw(self, change: Str) -> Reply {
  @engineer.post("{@path}/changes/{change}/withdraw", "")
}
