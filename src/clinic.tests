// The owner's own cases, which run in order on one server. join_key.tests and test/short_key.stet
// have the keys that stop it from starting.
import json
import server/scenarios { Reply, anonymous, kill, start }
import ./office { Office, change_body, hire, sign_up, with_server }

// Ann is the only manager and an engineer, dee is a drafter, and cy is a checker.
fn open_clinic() -> Office {
  ann = sign_up("ann")
  path: Text = "/projects/{ann.post("/projects", `{"name":"Clinic"}`).text_at("id")}"
  expect ann.put("{path}/people/ann", `{"roles":["manager","engineer"]}`).status() == 200
  (dee, cy) = (hire(ann, path, "dee", ["drafter"]), hire(ann, path, "cy", ["checker"]))
  clinic = Office { path, manager: ann, engineer: ann, drafter: dee, checker: cy, pat: ann }
  clinic.add_sheets(["A-1", "A-2", "A-3"])
  clinic
}

fn submit_as(clinic: Office, title: Str, sheets: [Str]) -> Reply {
  body = change_body(sheets).replace("Move the door", title)
  clinic.engineer.post("{clinic.path}/changes", body)
}

fn get(clinic: Office, route: Str) -> Reply { clinic.manager.get("{clinic.path}/{route}") }

fn refusal(reply: Reply) -> (Int, Text) { (reply.status(), reply.text_at("error")) }

fn standing(change: Reply) -> Text {
  expect change.status() is 200 | 201
  "{change.text_at("status")}, back_out {change.json_at("back_out")}"
}

// Returns the id of Door.
fn meet_a_stranger(clinic: Office) -> Text {
  ann = clinic.manager
  keyed = Office { ..clinic, engineer: ann.with_header("idempotency-key", "k1") }
  first = submit_as(keyed, "Door", ["A-1", "A-2"])
  expect first.status() == 201 and standing(first) == "open, back_out false"

  mal = sign_up("mal")
  place = "/projects/{mal.post("/projects", `{"name":"Trap"}`).text_at("id")}/people/ann"
  expect mal.put(place, `{"roles":["checker"]}`).status() == 200
  expect mal.delete(place).status() == 204
  again = submit_as(keyed, "Door", ["A-1", "A-2"])
  expect again.status() == 201 and again.body == first.body
  expect get(clinic, "changes").int_at("changes.size") == 1

  expect mal.put(place, `{"roles":["checker"]}`).status() == 200
  expect ann.delete(place).status() == 204
  projects = ann.get("/projects")
  expect projects.int_at("projects.size") == 1 and projects.text_at("projects.0.name") == "Clinic"
  expect ann.delete("{clinic.path}/people/ann").status() == 409
  expect clinic.drafter.delete("{clinic.path}/people/cy").status() == 403
  first.text_at("id")
}

// Returns the id of Lamp.
fn begin_backing_out(clinic: Office, door: Str) -> Text {
  lamp = submit_as(clinic, "Lamp", ["A-2"]).text_at("id")
  sink = submit_as(clinic, "Sink", ["A-1"]).text_at("id")
  expect clinic.on_sheet(clinic.drafter, "claim", "A-1").status() == 200
  expect refusal(clinic.withdraw(door)) == (409, "sheet_held")
  clinic.finish("A-1")

  shown = clinic.withdraw(door)
  expect standing(shown) == "open, back_out true" and shown.int_at("markups.size") == 1
  expect shown.text_at("markups.0.sheet") == "A-1" and shown.text_at("markups.0.stage") == "pending"
  expect shown.json_at("markups.0.drafters") == `["dee"]` and not shown.contains("accepted_by")
  expect get(clinic, "changes/{sink}").text_at("markups.0.stage") == "accepted"
  expect refusal(clinic.withdraw(door)) == (409, "backing_out")

  groups = get(clinic, "groups")
  expect groups.int_at("groups.size") == 2
  expect groups.json_at("groups.0.sheets") == `["A-1"]`
    and titles(groups, "groups.0.changes") == ["Door", "Sink"]
  expect groups.json_at("groups.1.sheets") == `["A-2"]`
    and titles(groups, "groups.1.changes") == ["Lamp"]
  sheet = get(clinic, "sheets/A-2")
  expect sheet.int_at("markups.size") == 1 and sheet.text_at("markups.0.change") == lamp
  lamp
}

fn titles(reply: Reply, list: Str) -> List<Text> {
  List.filled_by(reply.int_at("{list}.size"), i => reply.text_at("{list}.{i}.title"))
}

fn finish_backing_out(clinic: Office, door: Str) {
  (dee, cy) = (clinic.drafter, clinic.checker)
  expect refusal(clinic.issue(["A-1"])) == (409, "not_ready")
  both = `{"roles":["drafter","checker"]}`
  expect clinic.manager.put("{clinic.path}/people/dee", both).status() == 200
  clinic.draft(dee, "A-1")
  expect refusal(clinic.accept(dee, door, "A-1")) == (403, "own_drafting")
  expect clinic.send_back(cy, door, "A-1").status() == 200
  clinic.draft(dee, "A-1")
  expect clinic.accept(cy, door, "A-1").status() == 200
  expect standing(get(clinic, "changes/{door}")) == "withdrawn, back_out true"
  expect clinic.revisions() == [0, 0, 0]

  issued = clinic.issue(["A-1"])
  expect issued.status() == 201 and titles(issued, "changes") == ["Sink"]
  expect issued.int_at("sheets.0.revision") == 1 and clinic.revisions() == [1, 0, 0]
}

fn leave_holding_a_sheet(clinic: Office, lamp: Str) {
  dee = clinic.drafter.with_header("idempotency-key", "k2")
  expect clinic.on_sheet(dee, "claim", "A-2").status() == 200
  expect clinic.drafter.delete("{clinic.path}/people/dee").status() == 204
  expect not get(clinic, "sheets/A-2").contains("held_by") and clinic.stages("A-2") == ["pending"]

  again = clinic.on_sheet(dee, "claim", "A-2")
  expect refusal(again) == (409, "already_done") and not again.contains("A-2")
  expect standing(clinic.withdraw(lamp)) == "open, back_out true"
}

fn join_with_a_key() {
  start(["JOIN_KEY=a-long-office-secret"])
  (eve, ann) = (login("eve"), login("ann"))
  for stranger in [anonymous(), anonymous().with_header("join-key", "a-wrong-office-secret")] {
    for body in [eve, ann] {
      expect refusal(stranger.post("/join", body)) == (403, "bad_join_key")
    }
  }

  invited = anonymous().with_header("join-key", "a-long-office-secret")
  expect invited.post("/join", eve).status() == 200
  expect anonymous().post("/login", ann).status() == 200
}

fn login(name: Str) -> Text {
  json.object().put("name", name).put("password", "{name} password").finish()
}

test "Clinic meets a stranger, backs out a change, loses a drafter and closes its doors"
    with scenarios {
  with_server(() => {
    clinic = open_clinic()
    door = meet_a_stranger(clinic)
    lamp = begin_backing_out(clinic, door)
    kill()
    start([])
    finish_backing_out(clinic, door)
    leave_holding_a_sheet(clinic, lamp)

    vent = submit_as(clinic, "Vent", ["A-3"]).text_at("id")
    expect standing(clinic.withdraw(vent)) == "withdrawn, back_out false"
    join_with_a_key()
  })
}
