import tasks
import server/scenarios { kill, start, wait }
import /src/office {
  Office, change_body, column, office_ready_to_issue, open_office, refusal, with_server,
}
import /src/clinic { accept_on, group_list, issue_list, open_clinic, standing, submit_as, titles }

with scenarios

fn shown(office: Office) -> scenarios.Reply { office.get("cut-off", office.checker) }

test "a cut-off shows its changes, its sheets and what's left on each, even after a restart" {
  with_server(() => {
    office = open_office()
    office.add_sheets(["A", "B", "C", "D", "E"])
    (door, duct) = (office.submit(["C", "B", "A"]), office.submit(["B", "D"]))
    office.finish("A")
    office.draft(office.drafter, "B")
    expect office.send_back(office.checker, duct, "B").status() == 200
    expect office.on_sheet(office.pat, "claim", "C").status() == 200
    _ = office.submit(["D", "E"])

    made = office.cut_off(changes: [door, door])
    expect made.status() == 201 and made.text_at("cut_by") == "mia"
    expect made.text_at("cut_at").starts_with("2027-03-01T09:0")
    expect column(made, "changes", "id") == [door, duct]
    expect made.json_at("changes.0") == shown_in_group(office)
    expect made.json_at("sheets") == `["A","B","C","D"]`
    expect column(made, "outstanding", "number") == ["B", "C", "D"]
    expect made.json_at("outstanding.0")
      == `{"number":"B","to_draft":1,"being_drafted":0,"to_check":1}`
    expect made.json_at("outstanding.1")
      == `{"number":"C","held_by":"pat","to_draft":0,"being_drafted":1,"to_check":0}`

    wait(1h)
    kill()
    start([])
    expect shown(office).body == made.body
  })
}

fn shown_in_group(office: Office) -> Text {
  office.get("groups", office.checker).json_at("groups.0.changes.0")
}

test "a refused cut-off changes nothing" {
  with_server(() => {
    (office, other) = (open_office(), open_office("x"))
    for one in [office, other] { one.add_sheets(["A", "B"]) }
    (door, dropped, theirs) = (office.submit(["A"]), office.submit(["B"]), other.submit(["A"]))
    expect office.withdraw(dropped).status() == 200

    for body in [`{}`, `{"sheets":[],"changes":[]}`, `{"sheets":["a"]}`] {
      expect office.manager.post("{office.path}/cut-off", body).status() == 400
    }

    for sheet in ["B", "Z"] {
      refused = office.cut_off(["A", sheet], [dropped])
      expect refusal(refused) == (409, "nothing_to_issue")
      expect refused.text_at("field") == "sheets[1]"
    }

    for id in [dropped, theirs, "", "x".repeat(50_000)] {
      refused = office.cut_off(["A"], [door, id])
      expect refusal(refused) == (409, "not_open")
      expect refused.text_at("field") == "changes[1]"
    }

    for reply in [shown(office), office.lift()] { expect refusal(reply) == (404, "no_cut_off") }

    // Each project has one at a time.
    made = office.cut_off(["A"])
    expect refusal(office.cut_off(["Z"])) == (409, "cut_off_running")
    expect other.cut_off(["A"]).status() == 201 and other.lift().status() == 204
    expect shown(office).body == made.body
  })
}

test "a cut-off outlasts its manager, and another can lift it without undoing any work" {
  with_server(() => {
    office = open_office()
    max = office.hire("max", ["manager"])
    office.add_sheets(["A", "B"])
    _ = office.submit(["A", "B"])
    expect office.cut_off(["A"]).status() == 201
    office.finish("A")
    expect office.on_sheet(office.drafter, "claim", "B").status() == 200
    expect office.manager.delete("{office.path}/people/mia").status() == 204
    expect shown(office).text_at("cut_by") == "mia"

    next = Office { ..office, manager: max }
    expect next.lift().status() == 204 and shown(office).status() == 404
    expect next.stages("A") == ["accepted"] and next.stages("B") == ["drafting"]
    expect next.cut_off(["A"]).text_at("cut_by") == "max"
    expect shown(office).text_at("outstanding.0.held_by") == "dan"
  })
}

test "a cut-off ends when its last change is closed" {
  with_server(() => {
    office = open_office()
    office.add_sheets(["A", "B"])
    (_, lamp) = (office.submit(["A"]), office.submit(["B"]))
    expect office.cut_off(["A", "B"]).status() == 201
    office.finish("A")
    expect office.issue(["A"]).status() == 201
    expect column(shown(office), "changes", "id") == [lamp]
    expect shown(office).json_at("sheets") == `["B"]`

    expect office.withdraw(lamp).status() == 200
    expect shown(office).status() == 404 and office.lift().status() == 404
    expect office.cut_off(changes: [office.submit(["A"])]).int_at("changes.size") == 1
  })
}

test "a deferred change waits on all of its sheets, and holds up none" {
  with_server(() => {
    office = open_office()
    office.add_sheets(["A", "B", "C"])
    (door, early, fan) = (office.submit(["A"]), office.submit(["A", "B"]), office.submit(["B"]))
    expect office.cut_off(changes: [door]).status() == 201
    late = office.submit(["C", "A"])
    expect column(shown(office), "deferred", "id") == [early, late]
    listed = office.get("changes", office.drafter)
    expect List.filled_by(4, i => listed.json_at("changes.{i}.deferred"))
      == ["false", "true", "false", "true"]

    expect office.stages("C").is_empty()
    expect refusal(office.on_sheet(office.drafter, "claim", "C")) == (409, "nothing_to_draft")
    expect refusal(office.accept(office.checker, late, "C")) == (409, "not_drafted")
    for sheet in ["B", "A"] { office.finish(sheet) }
    refused = office.issue(["A", "C"])
    expect refusal(refused) == (409, "nothing_to_issue") and refused.text_at("field") == "sheets[1]"
    expect column(office.issue(["B"]), "changes", "id") == [fan]
    issued = office.issue(["A"])
    expect column(issued, "changes", "id") == [door] and not issued.contains("deferred")

    expect office.revisions() == [1, 1, 0] and office.stages("A") == ["pending", "pending"]
    expect office.get("changes/{early}", office.drafter).json_at("markups.1.drafters") == "[]"
  })
}

test "a change that's being backed out is taken in, though nothing in it is claimed now" {
  with_server(() => {
    office = open_office()
    office.add_sheets(["A"])
    dropped = office.submit(["A"])
    office.finish("A")
    expect office.withdraw(dropped).status() == 200
    door = office.submit(["A"])
    expect column(office.cut_off(changes: [door]), "changes", "id") == [dropped, door]
  })
}

test "a deferred change counts toward its sheet's limit" {
  with_server(() => {
    office = open_office()
    office.add_sheets(["A"])
    expect office.cut_off(changes: [office.submit(["A"])]).status() == 201
    for _ in 0..499 { _ = office.submit(["A"]) }
    expect office.engineer.post("{office.path}/changes", change_body(["A"])).status() == 409
  })
}

test "a cut-off's change can gain a sheet that's closed, and no other" {
  with_server(() => {
    office = open_office()
    office.add_sheets(["A", "B", "C", "D"])
    (door, duct, _) = (office.submit(["A"]), office.submit(["B"]), office.submit(["D"]))
    if each(false, true) { office.finish("A") }
    expect office.cut_off(["A", "B", "D"]).status() == 201

    // D is no longer closed once it has gone out.
    office.finish("D")
    expect office.issue(["D"]).status() == 201
    before = shown(office).body
    for sheet in ["C", "D"] {
      refused = office.add_markup(door, sheet)
      expect refusal(refused) == (409, "in_cut_off")
    }

    expect refusal(office.add_markup(door, "Z")) == (400, "unknown_sheet")
    expect shown(office).body == before

    expect office.add_markup(door, "B").json_at("deferred") == "false"
    expect shown(office).json_at("sheets") == `["A","B"]`
    expect column(office.get("groups", office.checker), "groups.0.changes", "id") == [door, duct]
    expect office.lift().status() == 204 and office.add_markup(door, "C").status() == 201
  })
}

test "a closed sheet defers a change that gains it, and is refused to one that has been begun" {
  with_server(() => {
    office = open_office()
    office.add_sheets(["A", "B", "C", "D"])
    (door, lamp, vent) = (office.submit(["A"]), office.submit(["B"]), office.submit(["C"]))
    office.finish("A")
    for verb in ["claim", "release"] {
      expect office.on_sheet(office.pat, verb, "C").status() == 200
    }

    expect office.cut_off(["A"]).status() == 201

    expect office.add_markup(lamp, "A").json_at("deferred") == "true"
    expect office.add_markup(lamp, "D").json_at("deferred") == "true"
    expect office.stages("B").is_empty() and office.stages("D").is_empty()

    refused = office.add_markup(vent, "A")
    expect refusal(refused) == (409, "sheet_closed")
    expect office.add_markup(vent, "B").json_at("deferred") == "false"

    expect column(office.issue(["A"]), "changes", "id") == [door]
    expect office.add_markup(vent, "A").status() == 201
    expect office.stages("A") == ["pending", "pending"]
  })
}

// ## Races and faults

test "a change whose first claim races a cut-off is either taken in, or deferred and unclaimed" {
  with_server(() => {
    office = open_office()
    office.add_sheets(["A", "B"])
    (door, duct) = (office.submit(["A"]), office.submit(["A", "B"]))
    (claimed, made) = simulate(only: [], () => {
      tasks.all(
        () => office.on_sheet(office.drafter, "claim", "B"),
        () => office.cut_off(changes: [door]),
      )
    })

    expect (claimed.status(), made.int_at("changes.size")) is (200, 2) | (409, 1)
    shown = office.get("changes/{duct}", office.drafter)
    expect (shown.json_at("deferred"), shown.json_at("markups.1.drafters"))
      == if claimed.status() == 200 { ("false", `["dan"]`) } else { ("true", "[]") }
  })
}

test "of two cut-offs that race, just one is made" {
  with_server(() => {
    office = open_office()
    office.add_sheets(["A", "B"])
    changes = [office.submit(["A"]), office.submit(["B"])]
    statuses = simulate(only: [], () => {
      tasks.map_index(2, i => office.cut_off(changes: [changes[i]]).status())
    })

    expect statuses.sorted() == [201, 409]
    expect office.get("cut-off", office.drafter).int_at("changes.size") == 1
  })
}

test "an issue that races the lifting of its cut-off either goes out or is held up" {
  with_server(() => {
    office = office_ready_to_issue()
    expect office.cut_off(["A"]).status() == 201
    _ = office.submit(["C", "D"])
    (issued, lifted) =
      simulate(only: [], () => { tasks.all(() => office.issue(["A"]), () => office.lift()) })

    expect (issued.status(), lifted.status()) is (201, 404) | (409, 204)
    expect office.revisions() == if issued.status() == 201 { [1, 1, 1, 0] } else { [0, 0, 0, 0] }
  })
}

test "a change can't both gain a closed sheet and get its first claim" {
  with_server(() => {
    office = open_office()
    office.add_sheets(["A", "B"])
    expect office.cut_off(changes: [office.submit(["A"])]).status() == 201
    lamp = office.submit(["B"])
    (claimed, added) = simulate(only: [], () => {
      tasks.all(
        () => office.on_sheet(office.drafter, "claim", "B"),
        () => office.add_markup(lamp, "A"),
      )
    })

    expect (claimed.status(), added.status()) is (200, 409) | (409, 201)
  })
}

test "whatever fails, a cut-off is made whole or not at all" {
  with_server(() => {
    office = office_ready_to_issue()
    keyed = Office { ..office, manager: office.manager.with_header("idempotency-key", "cut") }
    first = simulate(() => keyed.cut_off(["A"]))

    shown = office.get("cut-off", office.drafter)
    if shown.status() == 404 {
      expect first.end is not :status(201)
    } else {
      expect shown.int_at("changes.size") == 2
    }

    expect keyed.cut_off(["A"]).status() == 201
  })
}

// ## The owner's worked case

// Every change so far, by its title.
type Ids = Map<Text, Text>

// Returns whether the new change is deferred.
fn submit_new(clinic: Office, edit ids: Ids, title: Str, sheets: [Str]) -> Bool {
  reply = submit_as(clinic, title, sheets)
  expect reply.status() == 201
  ids[title] = reply.text_at("id")
  reply.json_at("deferred") == "true"
}

// The titles of the open changes that say that they're deferred.
fn deferred(clinic: Office) -> List<Text> {
  open = clinic.get("changes")
  var found = List<Text>()
  for i, title in titles(open, "changes") {
    if open.json_at("changes.{i}.deferred") == "true" { found.push(title) }
  }

  found
}

fn has_no_cut_off(clinic: Office) -> Bool { refusal(clinic.get("cut-off")) == (404, "no_cut_off") }

fn get_held_up(clinic: Office, edit ids: Ids) {
  _ = submit_new(clinic, edit ids, "Door", ["A-1", "A-2"])
  _ = submit_new(clinic, edit ids, "Lamp", ["A-2", "A-3"])
  for sheet in ["A-1", "A-2"] { clinic.draft(clinic.drafter, sheet) }
  accept_on(clinic, ids["Door"], ["A-1", "A-2"])
  _ = submit_new(clinic, edit ids, "Sink", ["A-3", "A-4"])
  _ = submit_new(clinic, edit ids, "Vent", ["A-5"])
  expect refusal(clinic.issue(["A-1"])) == (409, "not_ready")

  expect clinic.drafter.post("{clinic.path}/cut-off", `{"sheets":["A-1"]}`).status() == 403
  expect clinic.manager.post("{clinic.path}/cut-off", `{}`).status() == 400
  expect refusal(clinic.cut_off(["A-1", "A-9"])) == (409, "nothing_to_issue")
  expect has_no_cut_off(clinic)
}

fn cut_off_the_door(clinic: Office, ids: Ids) {
  made = clinic.cut_off(changes: [ids["Door"]])
  expect made.status() == 201 and made.text_at("cut_by") == "ann"
  expect titles(made, "changes") == ["Door", "Lamp"] and titles(made, "deferred") == ["Sink"]
  expect made.json_at("sheets") == `["A-1","A-2","A-3"]`
  expect made.int_at("outstanding.size") == 2
  expect made.json_at("outstanding.0")
    == `{"number":"A-2","to_draft":0,"being_drafted":0,"to_check":1}`
  expect made.json_at("outstanding.1")
    == `{"number":"A-3","to_draft":1,"being_drafted":0,"to_check":0}`
  expect refusal(clinic.cut_off(changes: [ids["Vent"]])) == (409, "cut_off_running")

  expect group_list(clinic) == ["Door and Lamp, cut_off true", "Vent, cut_off false"]
  queue = clinic.get("queue")
  expect column(queue, "sheets", "number") == ["A-3", "A-5"]
  expect queue.int_at("sheets.0.markups") == 1
  expect refusal(clinic.on_sheet(clinic.drafter, "claim", "A-4")) == (409, "nothing_to_draft")
}

fn work_beside_it(clinic: Office, edit ids: Ids) {
  expect submit_new(clinic, edit ids, "Tile", ["A-1"])
  _ = submit_new(clinic, edit ids, "Tag", ["A-2"])
  tag = clinic.withdraw(ids["Tag"])
  expect tag.text_at("status") == "withdrawn" and tag.json_at("deferred") == "false"
  expect not submit_new(clinic, edit ids, "Fan", ["A-4"])
  kill()
  start([])

  claimed = clinic.drafter.post("{clinic.path}/queue/claim", "")
  expect claimed.text_at("number") == "A-3"
  expect column(claimed, "markups", "change_title") == ["Lamp"]
  clinic.draft(clinic.drafter, "A-4")
  accept_on(clinic, ids["Fan"], ["A-4"])
  expect issue_list(clinic, "A-4") == "Fan: A-4 at 1"

  sink = clinic.get("changes/{ids["Sink"]}")
  expect sink.json_at("deferred") == "true"
  for i in 0..2 { expect sink.json_at("markups.{i}.drafters") == "[]" }
}

fn issue_the_door(clinic: Office, ids: Ids) {
  expect clinic.on_sheet(clinic.drafter, "hand-in", "A-3").status() == 200
  accept_on(clinic, ids["Lamp"], ["A-2", "A-3"])
  expect issue_list(clinic, "A-1") == "Door and Lamp: A-1 at 1, A-2 at 1, A-3 at 1"
  expect has_no_cut_off(clinic) and deferred(clinic).is_empty()
  expect group_list(clinic) == ["Vent, cut_off false", "Tile, cut_off false", "Sink, cut_off false"]
  expect refusal(clinic.cut_off(changes: [ids["Door"]])) == (409, "not_open")
}

fn back_out_of_a_cut_off(clinic: Office, edit ids: Ids) {
  made = clinic.cut_off(["A-3"])
  expect titles(made, "changes") == ["Sink"] and made.json_at("sheets") == `["A-3","A-4"]`
  expect submit_new(clinic, edit ids, "Rail", ["A-4", "A-5"])
  expect submit_new(clinic, edit ids, "Sign", ["A-3"])

  clinic.draft(clinic.drafter, "A-3")
  expect standing(clinic.withdraw(ids["Sink"])) == "open, back_out true"
  expect clinic.get("cut-off").json_at("sheets") == `["A-3"]` and deferred(clinic) == ["Sign"]
  expect group_list(clinic).has("Vent and Rail, cut_off false")

  clinic.draft(clinic.drafter, "A-3")
  expect clinic.accept(clinic.checker, ids["Sink"], "A-3", round: 1).status() == 200
  expect standing(clinic.get("changes/{ids["Sink"]}")) == "withdrawn, back_out true"
  expect has_no_cut_off(clinic) and deferred(clinic).is_empty()
  expect clinic.get("sheets/A-3").int_at("revision") == 1
}

fn lift_a_cut_off(clinic: Office, ids: Ids) {
  expect titles(clinic.cut_off(changes: [ids["Vent"]]), "deferred") == ["Rail"]
  expect refusal(clinic.issue(["A-4"])) == (409, "nothing_to_issue")
  expect clinic.on_sheet(clinic.drafter, "claim", "A-5").status() == 200
  expect clinic.get("cut-off").json_at("outstanding")
    == `[{"number":"A-5","held_by":"dee","to_draft":0,"being_drafted":1,"to_check":0}]`

  expect clinic.drafter.delete("{clinic.path}/cut-off").status() == 403
  expect clinic.lift().status() == 204
  expect refusal(clinic.lift()) == (404, "no_cut_off")
  expect group_list(clinic).has("Vent and Rail, cut_off false")
  sheet = clinic.get("sheets/A-5")
  expect sheet.text_at("held_by") == "dee"
  expect column(sheet, "markups", "change_title") == ["Vent", "Rail"]
  expect column(sheet, "markups", "stage") == ["drafting", "pending"]
}

fn issue_a_group_at_a_time(clinic: Office, edit ids: Ids) {
  expect titles(clinic.cut_off(["A-1"], [ids["Sign"]]), "changes") == ["Tile", "Sign"]
  expect submit_new(clinic, edit ids, "Beam", ["A-1", "A-3"])
  expect group_list(clinic)
    == ["Tile, cut_off true", "Sign, cut_off true", "Vent and Rail, cut_off false"]

  clinic.draft(clinic.drafter, "A-1")
  accept_on(clinic, ids["Tile"], ["A-1"])
  expect issue_list(clinic, "A-1") == "Tile: A-1 at 2"
  left = clinic.get("cut-off")
  expect titles(left, "changes") == ["Sign"] and left.json_at("sheets") == `["A-3"]`
  expect deferred(clinic) == ["Beam"]

  clinic.draft(clinic.drafter, "A-3")
  accept_on(clinic, ids["Sign"], ["A-3"])
  expect issue_list(clinic, "A-3") == "Sign: A-3 at 2"
  expect has_no_cut_off(clinic)
  expect column(clinic.get("queue"), "sheets", "number") == ["A-1", "A-3", "A-4"]
}

test "Clinic gets finished work out by cut-offs, while new changes keep coming" {
  with_server(() => {
    clinic = open_clinic()
    clinic.add_sheets(["A-4", "A-5"])
    var ids = Map<Text, Text>()
    get_held_up(clinic, edit ids)
    cut_off_the_door(clinic, ids)
    work_beside_it(clinic, edit ids)
    issue_the_door(clinic, ids)
    back_out_of_a_cut_off(clinic, edit ids)
    lift_a_cut_off(clinic, ids)
    issue_a_group_at_a_time(clinic, edit ids)
  })
}
