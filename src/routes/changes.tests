import server/scenarios
import /src/office { change_body, open_office, with_server }

with scenarios

test "a change has a pending markup on each of its sheets" {
  with_server(() => {
    office = open_office()
    office.add_sheets(["A", "B", "C"])
    door = office.submit(["B", "A"])
    shown = office.drafter.get("{office.path}/changes/{door}")
    expect shown.text_at("status") == "open" and shown.text_at("submitted_by") == "eve"
    expect shown.int_at("markups.size") == 2
    expect shown.text_at("markups.0.instruction") == "Redraw B"
    expect shown.text_at("markups.1.stage") == "pending"
    expect office.drafter.get("{office.path}/changes").json_at("changes.0") == shown.body
  })
}

test "a sheet shows its markups from every change, oldest first" {
  with_server(() => {
    office = open_office()
    office.add_sheets(["A", "B"])
    (door, _, duct) = (office.submit(["A", "B"]), office.submit(["B"]), office.submit(["A"]))
    shown = office.drafter.get("{office.path}/sheets/A")
    expect shown.int_at("markups.size") == 2
    expect shown.text_at("markups.0.change") == door and shown.text_at("markups.1.change") == duct
    expect office.drafter.get("{office.path}/sheets/Z").status() == 404
  })
}

test "a change that's refused leaves nothing on any sheet" {
  with_server(() => {
    office = open_office()
    office.add_sheets(["A"])
    path = "{office.path}/changes"
    unknown = office.engineer.post(path, change_body(["A", "Z"]))
    expect unknown.text_at("error") == "unknown_sheet"
    expect unknown.text_at("field") == "markups[1].sheet"
    expect office.engineer.post(path, change_body(["A", "A"])).text_at("error") == "repeated_sheet"
    expect office.engineer.post(path, change_body([])).status() == 400
    expect office.drafter.post(path, change_body(["A"])).status() == 403
    expect office.drafter.get("{office.path}/sheets/A").int_at("markups.size") == 0
  })
}

test "withdrawing a change frees the sheets that it linked" {
  with_server(() => {
    office = open_office()
    office.add_sheets(["A", "B"])
    _ = office.submit(["A"])
    office.finish("A")
    link = office.submit(["A", "B"])
    expect office.issue(["A"]).text_at("error") == "not_ready"

    expect office.drafter.post("{office.path}/changes/{link}/withdraw", "").status() == 403
    expect office.withdraw(link).text_at("status") == "withdrawn"
    expect office.withdraw(link).text_at("error") == "not_open"
    expect office.issue(["A"]).status() == 201
    expect office.revisions() == [1, 0]
  })
}

test "a change is backed out once one of its sheets has been claimed, even if it's released" {
  with_server(() => {
    office = open_office()
    office.add_sheets(["A", "B"])
    door = office.submit(["A", "B"])
    expect office.on_sheet(office.drafter, "claim", "B").status() == 200
    expect office.withdraw(door).text_at("error") == "sheet_held"
    expect office.on_sheet(office.drafter, "release", "B").status() == 200

    shown = office.withdraw(door)
    expect shown.text_at("status") == "open" and shown.json_at("back_out") == "true"
    expect shown.int_at("markups.size") == 1 and shown.text_at("markups.0.sheet") == "B"
    expect office.stages("A").is_empty() and office.stages("B") == ["pending"]
    expect office.accept(office.checker, door, "A").status() == 404

    expect office.on_sheet(office.drafter, "claim", "B").status() == 200
    expect office.withdraw(door).text_at("error") == "backing_out"
  })
}

test "a back-out starts each claimed markup over, and keeps its words" {
  with_server(() => {
    office = open_office()
    office.add_sheets(["A", "B", "C"])
    door = office.submit(["A", "B", "C"])
    for sheet in ["A", "B", "C"] { office.draft(office.drafter, sheet) }
    expect office.send_back(office.checker, door, "A").status() == 200
    expect office.accept(office.checker, door, "B").status() == 200

    shown = office.withdraw(door)
    for i, sheet in ["A", "B", "C"] {
      expect shown.text_at("markups.{i}.stage") == "pending"
      expect shown.text_at("markups.{i}.instruction") == "Redraw {sheet}"
      expect shown.json_at("markups.{i}.drafters") == `["dan"]`
      expect office.accept(office.checker, door, sheet).text_at("error") == "not_drafted"
    }

    expect shown.text_at("markups.0.last_return.reason") == "Wrong swing"
    expect not shown.contains("accepted_by")
  })
}

test "none of a back-out's sheets is issued until all of them are accepted" {
  with_server(() => {
    office = open_office()
    office.add_sheets(["A", "B"])
    (door, lamp) = (office.submit(["A", "B"]), office.submit(["A"]))
    for sheet in ["A", "B"] { office.finish(sheet) }
    expect office.withdraw(door).status() == 200

    for sheet in ["A", "B"] { office.draft(office.drafter, sheet) }
    expect office.accept(office.checker, door, "A").status() == 200
    expect office.issue(["A"]).text_at("error") == "not_ready"
    expect office.accept(office.checker, door, "B").status() == 200
    expect office.send_back(office.checker, door, "B").text_at("error") == "not_open"
    expect office.withdraw(door).text_at("error") == "not_open"

    expect office.issue(["B"]).text_at("error") == "nothing_to_issue"
    issued = office.issue(["A"])
    expect issued.int_at("changes.size") == 1 and issued.text_at("changes.0.id") == lamp
    expect issued.json_at("changes.0.back_out") == "false"
    expect office.revisions() == [1, 0]
  })
}

test "changes are listed by status, in pages, oldest first" {
  with_server(() => {
    office = open_office()
    office.add_sheets(["A", "B"])
    issued = [office.submit(["A"]), office.submit(["A"])]
    withdrawn = [office.submit(["B"]), office.submit(["B"])]
    open = [office.submit(["B"]), office.submit(["B"])]
    office.finish("A")
    expect office.issue(["A"]).status() == 201
    for id in withdrawn { expect office.withdraw(id).status() == 200 }

    for (status, ids) in [("open", open), ("issued", issued), ("withdrawn", withdrawn)] {
      path = "{office.path}/changes?status={status}&limit=1"
      first = office.drafter.get(path)
      last = office.drafter.get("{path}&from={first.text_at("next")}")
      expect [first.text_at("changes.0.id"), last.text_at("changes.0.id")] == ids
      expect first.int_at("changes.size") == 1 and not last.contains(`"next"`)
    }
  })
}
