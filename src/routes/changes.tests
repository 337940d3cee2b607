import server/scenarios
import /src/office { change_body, open_office, refusal, with_server }

with scenarios

test "a change has a pending markup on each of its sheets" {
  with_server(() => {
    office = open_office()
    office.add_sheets(["A", "B", "C"])
    door = office.submit(["B", "A"])
    shown = office.get("changes/{door}", office.drafter)
    expect shown.text_at("status") == "open" and shown.text_at("submitted_by") == "eve"
    expect shown.int_at("markups.size") == 2
    expect shown.text_at("markups.0.instruction") == "Redraw B"
    expect shown.text_at("markups.1.stage") == "pending"
    expect office.get("changes", office.drafter).json_at("changes.0") == shown.body
  })
}

test "a sheet shows its markups from every change, oldest first" {
  with_server(() => {
    office = open_office()
    office.add_sheets(["A", "B"])
    (door, _, duct) = (office.submit(["A", "B"]), office.submit(["B"]), office.submit(["A"]))
    shown = office.get("sheets/A", office.drafter)
    expect shown.int_at("markups.size") == 2
    expect shown.text_at("markups.0.change") == door and shown.text_at("markups.1.change") == duct
    expect office.get("sheets/Z", office.drafter).status() == 404
  })
}

test "a change that's refused leaves nothing on any sheet" {
  with_server(() => {
    office = open_office()
    office.add_sheets(["A"])
    path = "{office.path}/changes"
    unknown = office.engineer.post(path, change_body(["A", "Z"]))
    expect refusal(unknown) == (400, "unknown_sheet")
    expect unknown.text_at("field") == "markups[1].sheet"
    expect refusal(office.engineer.post(path, change_body(["A", "A"]))) == (400, "repeated_sheet")
    expect office.engineer.post(path, change_body([])).status() == 400
    expect office.drafter.post(path, change_body(["A"])).status() == 403
    expect office.get("sheets/A", office.drafter).int_at("markups.size") == 0
  })
}
