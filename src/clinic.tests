// The owner's own cases. Each test runs one ticket's in order, on one server. join_key.tests and
// test/short_key.stet have the keys that stop it from starting.
import json
import server/scenarios { Reply, TestClient, anonymous, kill, start }
import ./office {
  Office, change_body, column, markup_body, new_office, refusal, send_login, sign_up, with_server,
}

// Ann is the only manager and an engineer, dee is a drafter, and cy is a checker.
fn open_clinic(sheets: [Str] = ["A-1", "A-2", "A-3"]) -> Office {
  clinic = new_office(sign_up("ann"))
  clinic.set_roles("ann", ["manager", "engineer"])
  (dee, cy) = (clinic.hire("dee", ["drafter"]), clinic.hire("cy", ["checker"]))
  clinic.add_sheets(sheets)
  Office { ..clinic, drafter: dee, checker: cy }
}

fn submit_as(clinic: Office, title: Str, sheets: [Str]) -> Reply {
  clinic.engineer.post("{clinic.path}/changes", change_body(sheets, title))
}

fn standing(change: Reply) -> Text {
  expect change.status() is 200 | 201
  "{change.text_at("status")}, back_out {change.json_at("back_out")}"
}

// Returns the id of Door.
fn meet_a_stranger(clinic: Office) -> Text {
  ann = clinic.manager
  keyed = Office { ..clinic, engineer: ann.with_header("idempotency-key", "k1") }
  first = submit_as(keyed, "Door", ["A-1", "A-2"])
  expect first.status() == 201 and standing(first) == "open, back_out false"

  mal = sign_up("mal")
  place = "{new_office(mal, "Trap").path}/people/ann"
  expect mal.put(place, `{"roles":["checker"]}`).status() == 200
  expect mal.delete(place).status() == 204
  again = submit_as(keyed, "Door", ["A-1", "A-2"])
  expect again.status() == 201 and again.body == first.body
  expect clinic.get("changes").int_at("changes.size") == 1

  expect mal.put(place, `{"roles":["checker"]}`).status() == 200
  expect ann.delete(place).status() == 204
  projects = ann.get("/projects")
  expect projects.int_at("projects.size") == 1 and projects.text_at("projects.0.name") == "Clinic"
  expect ann.delete("{clinic.path}/people/ann").status() == 409
  expect clinic.drafter.delete("{clinic.path}/people/cy").status() == 403
  first.text_at("id")
}

// Returns the id of Lamp.
fn begin_backing_out(clinic: Office, door: Str) -> Text {
  lamp = submit_as(clinic, "Lamp", ["A-2"]).text_at("id")
  sink = submit_as(clinic, "Sink", ["A-1"]).text_at("id")
  expect clinic.on_sheet(clinic.drafter, "claim", "A-1").status() == 200
  expect refusal(clinic.withdraw(door)) == (409, "sheet_held")
  clinic.finish("A-1")

  shown = clinic.withdraw(door)
  expect standing(shown) == "open, back_out true" and shown.int_at("markups.size") == 1
  expect shown.text_at("markups.0.sheet") == "A-1" and shown.text_at("markups.0.stage") == "pending"
  expect shown.json_at("markups.0.drafters") == `["dee"]` and not shown.contains("accepted_by")
  expect clinic.get("changes/{sink}").text_at("markups.0.stage") == "accepted"
  expect refusal(clinic.withdraw(door)) == (409, "backing_out")

  groups = clinic.get("groups")
  expect groups.int_at("groups.size") == 2
  expect groups.json_at("groups.0.sheets") == `["A-1"]`
    and titles(groups, "groups.0.changes") == ["Door", "Sink"]
  expect groups.json_at("groups.1.sheets") == `["A-2"]`
    and titles(groups, "groups.1.changes") == ["Lamp"]
  sheet = clinic.get("sheets/A-2")
  expect sheet.int_at("markups.size") == 1 and sheet.text_at("markups.0.change") == lamp
  lamp
}

fn titles(reply: Reply, list: Str) -> List<Text> { column(reply, list, "title") }

fn finish_backing_out(clinic: Office, door: Str) {
  (dee, cy) = (clinic.drafter, clinic.checker)
  expect refusal(clinic.issue(["A-1"])) == (409, "not_ready")
  clinic.set_roles("dee", ["drafter", "checker"])
  clinic.draft(dee, "A-1")
  expect refusal(clinic.accept(dee, door, "A-1")) == (403, "own_drafting")
  expect clinic.send_back(cy, door, "A-1", round: 1).status() == 200
  clinic.draft(dee, "A-1")
  expect clinic.accept(cy, door, "A-1", round: 2).status() == 200
  expect standing(clinic.get("changes/{door}")) == "withdrawn, back_out true"
  expect clinic.revisions() == [0, 0, 0]

  issued = clinic.issue(["A-1"])
  expect issued.status() == 201 and titles(issued, "changes") == ["Sink"]
  expect issued.int_at("sheets.0.revision") == 1 and clinic.revisions() == [1, 0, 0]
}

fn leave_holding_a_sheet(clinic: Office, lamp: Str) {
  dee = clinic.drafter.with_header("idempotency-key", "k2")
  expect clinic.on_sheet(dee, "claim", "A-2").status() == 200
  expect clinic.drafter.delete("{clinic.path}/people/dee").status() == 204
  expect not clinic.get("sheets/A-2").contains("held_by") and clinic.stages("A-2") == ["pending"]

  again = clinic.on_sheet(dee, "claim", "A-2")
  expect refusal(again) == (409, "already_done") and not again.contains("A-2")
  expect standing(clinic.withdraw(lamp)) == "open, back_out true"
}

fn join_with_a_key() {
  start(["JOIN_KEY=a-long-office-secret"])
  for stranger in [anonymous(), anonymous().with_header("join-key", "a-wrong-office-secret")] {
    for name in ["eve", "ann"] {
      expect refusal(send_login("/join", name, client: stranger)) == (403, "bad_join_key")
    }
  }

  invited = anonymous().with_header("join-key", "a-long-office-secret")
  expect send_login("/join", "eve", client: invited).status() == 200
  expect send_login("/login", "ann").status() == 200
}

test "Clinic meets a stranger, backs out a change, loses a drafter and closes its doors"
    with scenarios {
  with_server(() => {
    clinic = open_clinic()
    door = meet_a_stranger(clinic)
    lamp = begin_backing_out(clinic, door)
    kill()
    start([])
    finish_backing_out(clinic, door)
    leave_holding_a_sheet(clinic, lamp)

    vent = submit_as(clinic, "Vent", ["A-3"]).text_at("id")
    expect standing(clinic.withdraw(vent)) == "withdrawn, back_out false"
    join_with_a_key()
  })
}

// ## Cut-offs

// Every change so far, by its title.
type Ids = Map<Text, Text>

// Returns whether the new change is deferred.
fn submit_new(clinic: Office, edit ids: Ids, title: Str, sheets: [Str]) -> Bool {
  reply = submit_as(clinic, title, sheets)
  expect reply.status() == 201
  ids[title] = reply.text_at("id")
  reply.json_at("deferred") == "true"
}

fn accept_on(clinic: Office, change: Str, sheets: [Str]) {
  for sheet in sheets {
    expect clinic.accept(clinic.checker, change, sheet).status() == 200
  }
}

// The titles of the open changes that say that they're deferred.
fn deferred(clinic: Office) -> List<Text> {
  open = clinic.get("changes")
  var found = List<Text>()
  for i, title in titles(open, "changes") {
    if open.json_at("changes.{i}.deferred") == "true" { found.push(title) }
  }

  found
}

fn group_list(clinic: Office) -> List<Text> {
  reply = clinic.get("groups")
  List.filled_by(reply.int_at("groups.size"), i => {
    "{titles(reply, "groups.{i}.changes").join(" and ")}, cut_off {reply.json_at("groups.{i}.cut_off")}"
  })
}

fn issue_list(clinic: Office, sheet: Str) -> Text {
  issued = clinic.issue([sheet])
  expect issued.status() == 201
  sheets = List.filled_by(issued.int_at("sheets.size"), i => {
    "{issued.text_at("sheets.{i}.number")} at {issued.int_at("sheets.{i}.revision")}"
  })

  "{titles(issued, "changes").join(" and ")}: {sheets.join(", ")}"
}

fn has_no_cut_off(clinic: Office) -> Bool { refusal(clinic.get("cut-off")) == (404, "no_cut_off") }

fn get_held_up(clinic: Office, edit ids: Ids) {
  _ = submit_new(clinic, edit ids, "Door", ["A-1", "A-2"])
  _ = submit_new(clinic, edit ids, "Lamp", ["A-2", "A-3"])
  for sheet in ["A-1", "A-2"] { clinic.draft(clinic.drafter, sheet) }
  accept_on(clinic, ids["Door"], ["A-1", "A-2"])
  _ = submit_new(clinic, edit ids, "Sink", ["A-3", "A-4"])
  _ = submit_new(clinic, edit ids, "Vent", ["A-5"])
  expect refusal(clinic.issue(["A-1"])) == (409, "not_ready")

  expect clinic.drafter.post("{clinic.path}/cut-off", `{"sheets":["A-1"]}`).status() == 403
  expect clinic.manager.post("{clinic.path}/cut-off", `{}`).status() == 400
  expect refusal(clinic.cut_off(["A-1", "A-9"])) == (409, "nothing_to_issue")
  expect has_no_cut_off(clinic)
}

fn cut_off_the_door(clinic: Office, ids: Ids) {
  made = clinic.cut_off(changes: [ids["Door"]])
  expect made.status() == 201 and made.text_at("cut_by") == "ann"
  expect titles(made, "changes") == ["Door", "Lamp"] and titles(made, "deferred") == ["Sink"]
  expect made.json_at("sheets") == `["A-1","A-2","A-3"]`
  expect made.int_at("outstanding.size") == 2
  expect made.json_at("outstanding.0")
    == `{"number":"A-2","to_draft":0,"being_drafted":0,"to_check":1}`
  expect made.json_at("outstanding.1")
    == `{"number":"A-3","to_draft":1,"being_drafted":0,"to_check":0}`
  expect refusal(clinic.cut_off(changes: [ids["Vent"]])) == (409, "cut_off_running")

  expect group_list(clinic) == ["Door and Lamp, cut_off true", "Vent, cut_off false"]
  queue = clinic.get("queue")
  expect column(queue, "sheets", "number") == ["A-3", "A-5"]
  expect queue.int_at("sheets.0.markups") == 1
  expect refusal(clinic.on_sheet(clinic.drafter, "claim", "A-4")) == (409, "nothing_to_draft")
}

fn work_beside_it(clinic: Office, edit ids: Ids) {
  expect submit_new(clinic, edit ids, "Tile", ["A-1"])
  _ = submit_new(clinic, edit ids, "Tag", ["A-2"])
  tag = clinic.withdraw(ids["Tag"])
  expect tag.text_at("status") == "withdrawn" and tag.json_at("deferred") == "false"
  expect not submit_new(clinic, edit ids, "Fan", ["A-4"])
  kill()
  start([])

  claimed = clinic.drafter.post("{clinic.path}/queue/claim", "")
  expect claimed.text_at("number") == "A-3"
  expect column(claimed, "markups", "change_title") == ["Lamp"]
  clinic.draft(clinic.drafter, "A-4")
  accept_on(clinic, ids["Fan"], ["A-4"])
  expect issue_list(clinic, "A-4") == "Fan: A-4 at 1"

  sink = clinic.get("changes/{ids["Sink"]}")
  expect sink.json_at("deferred") == "true"
  for i in 0..2 { expect sink.json_at("markups.{i}.drafters") == "[]" }
}

fn issue_the_door(clinic: Office, ids: Ids) {
  expect clinic.on_sheet(clinic.drafter, "hand-in", "A-3").status() == 200
  accept_on(clinic, ids["Lamp"], ["A-2", "A-3"])
  expect issue_list(clinic, "A-1") == "Door and Lamp: A-1 at 1, A-2 at 1, A-3 at 1"
  expect has_no_cut_off(clinic) and deferred(clinic).is_empty()
  expect group_list(clinic) == ["Vent, cut_off false", "Tile, cut_off false", "Sink, cut_off false"]
  expect refusal(clinic.cut_off(changes: [ids["Door"]])) == (409, "not_open")
}

fn back_out_of_a_cut_off(clinic: Office, edit ids: Ids) {
  made = clinic.cut_off(["A-3"])
  expect titles(made, "changes") == ["Sink"] and made.json_at("sheets") == `["A-3","A-4"]`
  expect submit_new(clinic, edit ids, "Rail", ["A-4", "A-5"])
  expect submit_new(clinic, edit ids, "Sign", ["A-3"])

  clinic.draft(clinic.drafter, "A-3")
  expect standing(clinic.withdraw(ids["Sink"])) == "open, back_out true"
  expect clinic.get("cut-off").json_at("sheets") == `["A-3"]` and deferred(clinic) == ["Sign"]
  expect group_list(clinic).has("Vent and Rail, cut_off false")

  clinic.draft(clinic.drafter, "A-3")
  expect clinic.accept(clinic.checker, ids["Sink"], "A-3", round: 1).status() == 200
  expect standing(clinic.get("changes/{ids["Sink"]}")) == "withdrawn, back_out true"
  expect has_no_cut_off(clinic) and deferred(clinic).is_empty()
  expect clinic.get("sheets/A-3").int_at("revision") == 1
}

fn lift_a_cut_off(clinic: Office, ids: Ids) {
  expect titles(clinic.cut_off(changes: [ids["Vent"]]), "deferred") == ["Rail"]
  expect refusal(clinic.issue(["A-4"])) == (409, "nothing_to_issue")
  expect clinic.on_sheet(clinic.drafter, "claim", "A-5").status() == 200
  expect clinic.get("cut-off").json_at("outstanding")
    == `[{"number":"A-5","held_by":"dee","to_draft":0,"being_drafted":1,"to_check":0}]`

  expect clinic.drafter.delete("{clinic.path}/cut-off").status() == 403
  expect clinic.lift().status() == 204
  expect refusal(clinic.lift()) == (404, "no_cut_off")
  expect group_list(clinic).has("Vent and Rail, cut_off false")
  sheet = clinic.get("sheets/A-5")
  expect sheet.text_at("held_by") == "dee"
  expect column(sheet, "markups", "change_title") == ["Vent", "Rail"]
  expect column(sheet, "markups", "stage") == ["drafting", "pending"]
}

fn issue_a_group_at_a_time(clinic: Office, edit ids: Ids) {
  expect titles(clinic.cut_off(["A-1"], [ids["Sign"]]), "changes") == ["Tile", "Sign"]
  expect submit_new(clinic, edit ids, "Beam", ["A-1", "A-3"])
  expect group_list(clinic)
    == ["Tile, cut_off true", "Sign, cut_off true", "Vent and Rail, cut_off false"]

  clinic.draft(clinic.drafter, "A-1")
  accept_on(clinic, ids["Tile"], ["A-1"])
  expect issue_list(clinic, "A-1") == "Tile: A-1 at 2"
  left = clinic.get("cut-off")
  expect titles(left, "changes") == ["Sign"] and left.json_at("sheets") == `["A-3"]`
  expect deferred(clinic) == ["Beam"]

  clinic.draft(clinic.drafter, "A-3")
  accept_on(clinic, ids["Sign"], ["A-3"])
  expect issue_list(clinic, "A-3") == "Sign: A-3 at 2"
  expect has_no_cut_off(clinic)
  expect column(clinic.get("queue"), "sheets", "number") == ["A-1", "A-3", "A-4"]
}

test "Clinic gets finished work out by cut-offs, while new changes keep coming" with scenarios {
  with_server(() => {
    clinic = open_clinic()
    clinic.add_sheets(["A-4", "A-5"])
    var ids = Map<Text, Text>()
    get_held_up(clinic, edit ids)
    cut_off_the_door(clinic, ids)
    work_beside_it(clinic, edit ids)
    issue_the_door(clinic, ids)
    back_out_of_a_cut_off(clinic, edit ids)
    lift_a_cut_off(clinic, ids)
    issue_a_group_at_a_time(clinic, edit ids)
  })
}

// ## Added sheets

// Each of a reply's markups, as in "Door on A-1, pending, added by eve".
fn markups_in(reply: Reply) -> List<Text> {
  List.filled_by(reply.int_at("markups.size"), i => {
    markup = json.parse(reply.json_at("markups.{i}"))
    (title, sheet) = (markup.at("change_title").text(), markup.at("sheet").text())
    line: Text = "{title} on {sheet}, {markup.at("stage").text()}"
    if not reply.json_at("markups.{i}").contains("added_by") { return line }
    "{line}, added by {markup.at("added_by").text()}"
  })
}

// Returns the id of Door.
fn miss_a_sheet(clinic: Office, as_eve: Office) -> Text {
  door = submit_as(clinic, "Door", ["A-2"]).text_at("id")
  clinic.finish("A-2")
  expect clinic.get("groups").json_at("groups.0.ready") == "true"

  (eve, path) = (as_eve.engineer, "{clinic.path}/changes/{door}/markups")
  added = eve.post(path, markup_body("A-1", "Move the switch"))
  expect added.status() == 201 and added.text_at("submitted_by") == "ann"
  expect markups_in(added) == ["Door on A-2, accepted", "Door on A-1, pending, added by eve"]
  expect added.text_at("markups.1.instruction") == "Move the switch"
  expect refusal(clinic.issue(["A-2"])) == (409, "not_ready")
  expect column(clinic.get("queue"), "sheets", "number") == ["A-1"]

  expect clinic.drafter.post(path, markup_body("A-3")).status() == 403
  expect refusal(as_eve.add_markup(door, "A-9")) == (400, "unknown_sheet")
  expect refusal(as_eve.add_markup(door, "A-2")) == (400, "repeated_sheet")
  expect eve.post(path, markup_body("A-3", " ")).status() == 400
  expect as_eve.add_markup("nothing", "A-3").status() == 404
  expect clinic.get("changes/{door}").body == added.body
  door
}

// Returns the id of Lamp.
fn add_a_held_sheet(clinic: Office, door: Str) -> Text {
  lamp = submit_as(clinic, "Lamp", ["A-3"]).text_at("id")
  expect clinic.on_sheet(clinic.drafter, "claim", "A-3").status() == 200
  keyed = Office { ..clinic, engineer: clinic.engineer.with_header("idempotency-key", "k1") }
  first = keyed.add_markup(door, "A-3")
  kill()
  start([])
  again = keyed.add_markup(door, "A-3")
  expect (first.status(), again.status()) == (201, 201) and again.body == first.body
  expect column(clinic.get("changes/{door}"), "markups", "sheet") == ["A-2", "A-1", "A-3"]

  expect group_list(clinic) == ["Door and Lamp, cut_off false"]
  expect clinic.get("groups").json_at("groups.0.sheets") == `["A-1","A-2","A-3"]`
  sheet = clinic.get("sheets/A-3")
  expect sheet.text_at("held_by") == "dee"
  expect markups_in(sheet) == ["Door on A-3, pending, added by ann", "Lamp on A-3, drafting"]
  expect markups_in(clinic.on_sheet(clinic.drafter, "hand-in", "A-3"))
    == ["Door on A-3, pending, added by ann", "Lamp on A-3, drafted"]
  lamp
}

fn issue_the_added_sheets(clinic: Office, door: Str, lamp: Str) {
  for sheet in ["A-1", "A-3"] { clinic.draft(clinic.drafter, sheet) }
  expect markups_in(clinic.get("checks", clinic.checker)) == [
    "Door on A-1, drafted, added by eve",
    "Door on A-3, drafted, added by ann",
    "Lamp on A-3, drafted",
  ]

  accept_on(clinic, door, ["A-1", "A-3"])
  accept_on(clinic, lamp, ["A-3"])
  expect issue_list(clinic, "A-2") == "Door and Lamp: A-1 at 1, A-2 at 1, A-3 at 1"
  before = clinic.get("issues/1").body
  expect refusal(clinic.add_markup(door, "A-4")) == (409, "not_open")
  expect clinic.get("issues/1").body == before
}

fn back_out_an_added_sheet(clinic: Office, as_eve: Office) {
  sink = submit_as(clinic, "Sink", ["A-4"]).text_at("id")
  for sheet in ["A-1", "A-2"] { expect as_eve.add_markup(sink, sheet).status() == 201 }
  clinic.draft(clinic.drafter, "A-1")
  shown = clinic.withdraw(sink)
  expect standing(shown) == "open, back_out true"
  expect markups_in(shown) == ["Sink on A-1, pending, added by eve"]
  expect refusal(as_eve.add_markup(sink, "A-4")) == (409, "backing_out")

  clinic.finish("A-1")
  expect standing(clinic.get("changes/{sink}")) == "withdrawn, back_out true"
  expect refusal(as_eve.add_markup(sink, "A-4")) == (409, "not_open")
}

fn add_up_to_the_limits(clinic: Office) {
  school = new_office(clinic.manager, "School")
  school.set_roles("ann", ["manager", "engineer"])
  numbers = List.filled_by(501, n => Text("B-{n + 1}"))
  sheets = numbers.map(number => number[..])
  school.add_sheets(sheets)

  grid = submit_as(school, "Grid", sheets[..499]).text_at("id")
  expect school.add_markup(grid, "B-500").status() == 201
  expect school.add_markup(grid, "B-501").status() == 409

  pile = List.filled_by(500, _ => school.submit(["B-501"]))
  stair = submit_as(school, "Stair", ["B-1"]).text_at("id")
  expect school.add_markup(stair, "B-501").status() == 409
  expect school.get("changes/{stair}").int_at("markups.size") == 1
  expect school.withdraw(pile[0]).status() == 200
  expect school.add_markup(stair, "B-501").status() == 201
}

test "Clinic's engineers add the sheets that they missed" with scenarios {
  set_time_limit(120s)
  with_server(() => {
    clinic = open_clinic()
    clinic.add_sheets(["A-4"])
    as_eve = Office { ..clinic, engineer: clinic.hire("eve", ["engineer"]) }
    door = miss_a_sheet(clinic, as_eve)
    lamp = add_a_held_sheet(clinic, door)
    issue_the_added_sheets(clinic, door, lamp)
    back_out_an_added_sheet(clinic, as_eve)
    add_up_to_the_limits(clinic)
  })
}

// ## Rounds, and slips in the register
// test/split_sheet.stet and test/blocked_queue.stet have the rest of this ticket's cases.

fn stage_and_round(markup: Reply, at: Str = "") -> Text {
  "{markup.text_at("{at}stage")} at {markup.int_at("{at}round")}"
}

fn accept_too_late(clinic: Office, col: TestClient) {
  (dee, cy) = (clinic.drafter, clinic.checker)
  door = submit_as(clinic, "Door", ["A-1"]).text_at("id")
  clinic.draft(dee, "A-1")
  expect stage_and_round(clinic.get("checks", cy), "markups.0.") == "drafted at 0"
  expect stage_and_round(clinic.send_back(col, door, "A-1")) == "returned at 1"
  expect refusal(clinic.accept(cy, door, "A-1")) == (409, "not_drafted")
  clinic.draft(dee, "A-1")
  kill()
  start([])

  for round in [none, some(0), some(2)] {
    expect refusal(clinic.accept(cy, door, "A-1", round)) == (409, "wrong_round")
  }

  for round in ["-1", "x"] {
    expect cy.post("{clinic.path}/changes/{door}/markups/A-1/accept?round={round}", "").status()
      == 400
  }

  expect refusal(clinic.send_back(cy, door, "A-1")) == (409, "wrong_round")
  expect clinic.get("changes/{door}").text_at("markups.0.last_return.by") == "col"
  expect refusal(clinic.issue(["A-1"])) == (409, "not_ready")
  expect clinic.accept(cy, door, "A-1", round: 1).status() == 200
  expect issue_list(clinic, "A-1") == "Door: A-1 at 1"
}

fn check_a_back_out(clinic: Office) {
  (dee, cy) = (clinic.drafter, clinic.checker)
  sink = submit_as(clinic, "Sink", ["A-1", "A-2"]).text_at("id")
  clinic.draft(dee, "A-1")
  shown = clinic.withdraw(sink)
  expect column(shown, "markups", "sheet") == ["A-1"]
  expect stage_and_round(shown, "markups.0.") == "pending at 1"

  clinic.draft(dee, "A-1")
  expect refusal(clinic.accept(cy, sink, "A-1")) == (409, "wrong_round")
  expect clinic.get("changes/{sink}").text_at("status") == "open"
  expect stage_and_round(clinic.send_back(cy, sink, "A-1", round: 1)) == "returned at 2"
  clinic.draft(dee, "A-1")
  expect clinic.accept(cy, sink, "A-1", round: 2).status() == 200
  expect clinic.get("changes/{sink}").text_at("status") == "withdrawn"
}

fn register_a3(clinic: Office, revision: Int) {
  body = json.object().put("number", "A-3").put("title", "Roof").put("revision", revision).finish()
  expect clinic.manager.post("{clinic.path}/sheets", body).status() == 201
}

fn correct_the_register(clinic: Office) {
  register_a3(clinic, 30)
  expect clinic.drafter.delete("{clinic.path}/sheets/A-3").status() == 403
  for status in [204, 404] { expect clinic.remove_sheet("A-3").status() == status }
  kill()
  start([])
  expect column(clinic.get("sheets"), "sheets", "number") == ["A-1", "A-2"]
  expect refusal(submit_as(clinic, "Lamp", ["A-3"])) == (400, "unknown_sheet")

  register_a3(clinic, 3)
  lamp = submit_as(clinic, "Lamp", ["A-3"]).text_at("id")
  for sheet in ["A-1", "A-2", "A-3"] {
    expect refusal(clinic.remove_sheet(sheet)) == (409, "sheet_in_use")
  }

  clinic.draft(clinic.drafter, "A-3")
  accept_on(clinic, lamp, ["A-3"])
  expect issue_list(clinic, "A-3") == "Lamp: A-3 at 4"
}

test "Clinic's checkers pass only what they saw, and a slip in its register is put right"
    with scenarios {
  with_server(() => {
    clinic = open_clinic(["A-1", "A-2"])
    accept_too_late(clinic, clinic.hire("col", ["checker"]))
    check_a_back_out(clinic)
    correct_the_register(clinic)
  })
}
