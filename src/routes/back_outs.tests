// Withdrawing a change, at once or by backing it out.
import tasks
import server/scenarios { kill, start }
import /src/office { Office, office_ready_to_issue, open_office, refusal, with_server }
import /src/clinic { open_clinic, standing, submit_as, titles }

with scenarios

test "withdrawing a change frees the sheets that it linked" {
  with_server(() => {
    office = open_office()
    office.add_sheets(["A", "B"])
    _ = office.submit(["A"])
    office.finish("A")
    link = office.submit(["A", "B"])
    expect refusal(office.issue(["A"])) == (409, "not_ready")

    expect office.drafter.post("{office.path}/changes/{link}/withdraw", "").status() == 403
    expect office.withdraw(link).text_at("status") == "withdrawn"
    expect refusal(office.withdraw(link)) == (409, "not_open")
    expect office.issue(["A"]).status() == 201
    expect office.revisions() == [1, 0]
  })
}

test "a change is backed out once one of its sheets has been claimed, even if it's released" {
  with_server(() => {
    office = open_office()
    office.add_sheets(["A", "B"])
    door = office.submit(["A", "B"])
    expect office.on_sheet(office.drafter, "claim", "B").status() == 200
    expect refusal(office.withdraw(door)) == (409, "sheet_held")
    expect office.on_sheet(office.drafter, "release", "B").status() == 200

    shown = office.withdraw(door)
    expect shown.text_at("status") == "open" and shown.json_at("back_out") == "true"
    expect shown.int_at("markups.size") == 1 and shown.text_at("markups.0.sheet") == "B"
    expect office.stages("A").is_empty() and office.stages("B") == ["pending"]
    expect office.accept(office.checker, door, "A").status() == 404

    expect office.on_sheet(office.drafter, "claim", "B").status() == 200
    expect refusal(office.withdraw(door)) == (409, "backing_out")
  })
}

test "a back-out starts each claimed markup over, and keeps its words" {
  with_server(() => {
    office = open_office()
    office.add_sheets(["A", "B", "C"])
    door = office.submit(["A", "B", "C"])
    for sheet in ["A", "B", "C"] { office.draft(office.drafter, sheet) }
    expect office.send_back(office.checker, door, "A").status() == 200
    expect office.accept(office.checker, door, "B").status() == 200

    shown = office.withdraw(door)
    for i, sheet in ["A", "B", "C"] {
      expect shown.text_at("markups.{i}.stage") == "pending"
      expect shown.text_at("markups.{i}.instruction") == "Redraw {sheet}"
      expect shown.json_at("markups.{i}.drafters") == `["dan"]`
      expect refusal(office.accept(office.checker, door, sheet)) == (409, "not_drafted")
    }

    expect shown.text_at("markups.0.last_return.reason") == "Wrong swing"
    expect not shown.contains("accepted_by")
  })
}

test "none of a back-out's sheets is issued until all of them are accepted" {
  with_server(() => {
    office = open_office()
    office.add_sheets(["A", "B"])
    (door, lamp) = (office.submit(["A", "B"]), office.submit(["A"]))
    for sheet in ["A", "B"] { office.finish(sheet) }
    expect office.withdraw(door).status() == 200

    for sheet in ["A", "B"] { office.draft(office.drafter, sheet) }
    expect office.accept(office.checker, door, "A", round: 1).status() == 200
    expect refusal(office.issue(["A"])) == (409, "not_ready")
    expect office.accept(office.checker, door, "B", round: 1).status() == 200
    expect refusal(office.send_back(office.checker, door, "B")) == (409, "not_open")
    expect refusal(office.withdraw(door)) == (409, "not_open")

    expect refusal(office.issue(["B"])) == (409, "nothing_to_issue")
    issued = office.issue(["A"])
    expect issued.int_at("changes.size") == 1 and issued.text_at("changes.0.id") == lamp
    expect issued.json_at("changes.0.back_out") == "false"
    expect office.revisions() == [1, 0]
  })
}

// ## Races and faults

test "a change whose withdrawal races an issue either goes out or is backed out" {
  with_server(() => {
    office = office_ready_to_issue()
    change = office.get("sheets/C", office.checker).text_at("markups.0.change")
    (issued, withdrawn) = simulate(only: [], () => {
      tasks.all(() => office.issue(["A"]), () => office.withdraw(change))
    })

    expect (issued.status(), withdrawn.status()) is (201, 409) | (409, 200)
    expect office.revisions() == if issued.status() == 201 { [1, 1, 1, 0] } else { [0, 0, 0, 0] }
  })
}

test "of a first claim and a withdrawal that race, just one succeeds" {
  with_server(() => {
    office = open_office()
    office.add_sheets(["A"])
    change = office.submit(["A"])
    (claimed, withdrawn) = simulate(only: [], () => {
      tasks.all(() => office.on_sheet(office.drafter, "claim", "A"), () => office.withdraw(change))
    })

    expect (claimed.status(), withdrawn.status()) is (200, 409) | (409, 200)
  })
}

// ## The owner's worked case

// Returns the id of Lamp.
fn begin_backing_out(clinic: Office, door: Str) -> Text {
  lamp = submit_as(clinic, "Lamp", ["A-2"]).text_at("id")
  sink = submit_as(clinic, "Sink", ["A-1"]).text_at("id")
  expect clinic.on_sheet(clinic.drafter, "claim", "A-1").status() == 200
  expect refusal(clinic.withdraw(door)) == (409, "sheet_held")
  clinic.finish("A-1")

  shown = clinic.withdraw(door)
  expect standing(shown) == "open, back_out true" and shown.int_at("markups.size") == 1
  expect shown.text_at("markups.0.sheet") == "A-1" and shown.text_at("markups.0.stage") == "pending"
  expect shown.json_at("markups.0.drafters") == `["dee"]` and not shown.contains("accepted_by")
  expect clinic.get("changes/{sink}").text_at("markups.0.stage") == "accepted"
  expect refusal(clinic.withdraw(door)) == (409, "backing_out")

  groups = clinic.get("groups")
  expect groups.int_at("groups.size") == 2
  expect groups.json_at("groups.0.sheets") == `["A-1"]`
    and titles(groups, "groups.0.changes") == ["Door", "Sink"]
  expect groups.json_at("groups.1.sheets") == `["A-2"]`
    and titles(groups, "groups.1.changes") == ["Lamp"]
  sheet = clinic.get("sheets/A-2")
  expect sheet.int_at("markups.size") == 1 and sheet.text_at("markups.0.change") == lamp
  lamp
}

fn finish_backing_out(clinic: Office, door: Str) {
  (dee, cy) = (clinic.drafter, clinic.checker)
  expect refusal(clinic.issue(["A-1"])) == (409, "not_ready")
  clinic.set_roles("dee", ["drafter", "checker"])
  clinic.draft(dee, "A-1")
  expect refusal(clinic.accept(dee, door, "A-1")) == (403, "own_drafting")
  expect clinic.send_back(cy, door, "A-1", round: 1).status() == 200
  clinic.draft(dee, "A-1")
  expect clinic.accept(cy, door, "A-1", round: 2).status() == 200
  expect standing(clinic.get("changes/{door}")) == "withdrawn, back_out true"
  expect clinic.revisions() == [0, 0, 0]

  issued = clinic.issue(["A-1"])
  expect issued.status() == 201 and titles(issued, "changes") == ["Sink"]
  expect issued.int_at("sheets.0.revision") == 1 and clinic.revisions() == [1, 0, 0]
}

fn leave_holding_a_sheet(clinic: Office, lamp: Str) {
  dee = clinic.drafter.with_header("idempotency-key", "k2")
  expect clinic.on_sheet(dee, "claim", "A-2").status() == 200
  expect clinic.drafter.delete("{clinic.path}/people/dee").status() == 204
  expect not clinic.get("sheets/A-2").contains("held_by") and clinic.stages("A-2") == ["pending"]

  again = clinic.on_sheet(dee, "claim", "A-2")
  expect refusal(again) == (409, "already_done") and not again.contains("A-2")
  expect standing(clinic.withdraw(lamp)) == "open, back_out true"
}

test "Clinic backs out a change that was drafted, and one whose drafter has left" {
  with_server(() => {
    clinic = open_clinic()
    door = submit_as(clinic, "Door", ["A-1", "A-2"])
    expect door.status() == 201 and standing(door) == "open, back_out false"
    lamp = begin_backing_out(clinic, door.text_at("id"))
    kill()
    start([])
    finish_backing_out(clinic, door.text_at("id"))
    leave_holding_a_sheet(clinic, lamp)

    vent = submit_as(clinic, "Vent", ["A-3"]).text_at("id")
    expect standing(clinic.withdraw(vent)) == "withdrawn, back_out false"
  })
}
