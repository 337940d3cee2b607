import server/scenarios
import /src/office { Office, change_body, column, markup_body, open_office, refusal, with_server }

with scenarios

test "a change has a pending markup on each of its sheets" {
  with_server(() => {
    office = open_office()
    office.add_sheets(["A", "B", "C"])
    door = office.submit(["B", "A"])
    shown = office.get("changes/{door}", office.drafter)
    expect shown.text_at("status") == "open" and shown.text_at("submitted_by") == "eve"
    expect shown.int_at("markups.size") == 2
    expect shown.text_at("markups.0.instruction") == "Redraw B"
    expect shown.text_at("markups.1.stage") == "pending"
    expect office.get("changes", office.drafter).json_at("changes.0") == shown.body
  })
}

test "a sheet shows its markups from every change, oldest first" {
  with_server(() => {
    office = open_office()
    office.add_sheets(["A", "B"])
    (door, _, duct) = (office.submit(["A", "B"]), office.submit(["B"]), office.submit(["A"]))
    shown = office.get("sheets/A", office.drafter)
    expect shown.int_at("markups.size") == 2
    expect shown.text_at("markups.0.change") == door and shown.text_at("markups.1.change") == duct
    expect office.get("sheets/Z", office.drafter).status() == 404
  })
}

test "a change that's refused leaves nothing on any sheet" {
  with_server(() => {
    office = open_office()
    office.add_sheets(["A"])
    path = "{office.path}/changes"
    unknown = office.engineer.post(path, change_body(["A", "Z"]))
    expect refusal(unknown) == (400, "unknown_sheet")
    expect unknown.text_at("field") == "markups[1].sheet"
    expect refusal(office.engineer.post(path, change_body(["A", "A"]))) == (400, "repeated_sheet")
    expect office.engineer.post(path, change_body([])).status() == 400
    expect office.drafter.post(path, change_body(["A"])).status() == 403
    expect office.get("sheets/A", office.drafter).int_at("markups.size") == 0
  })
}

test "an added markup comes last, and the rest of its change and its sheet's claim are as they were" {
  with_server(() => {
    office = open_office()
    office.add_sheets(["A", "B", "C", "D"])
    (door, _) = (office.submit(["D", "C", "B"]), office.submit(["A"]))
    for sheet in ["B", "C"] { office.finish(sheet) }
    expect office.send_back(office.checker, door, "C").status() == 200
    for sheet in ["A", "D"] {
      expect office.on_sheet(office.drafter, "claim", sheet).status() == 200
    }

    before = office.get("changes/{door}", office.drafter)

    scenarios.wait(1h)
    added = Office { ..office, engineer: office.pat }.add_markup(door, "A")
    expect added.status() == 201 and column(added, "markups", "sheet") == ["D", "C", "B", "A"]
    expect added.body.replace(",{added.json_at("markups.3")}", "") == before.body
    expect added.text_at("markups.3.instruction") == "Redraw this too"
    expect added.json_at("markups.3.drafters") == "[]"
    expect office.get("changes/{door}", office.drafter).body == added.body

    expect office.on_sheet(office.drafter, "hand-in", "A").status() == 200
    expect office.stages("A") == ["pending", "drafted"]
  })
}

test "an added markup has its engineer's name wherever it's shown, even once they have left" {
  with_server(() => {
    office = open_office()
    office.add_sheets(["A", "B"])
    door = office.submit(["A"])
    expect office.add_markup(door, "B").text_at("markups.1.added_by") == "eve"
    expect office.engineer.delete("{office.path}/people/eve").status() == 204

    for verb in ["claim", "release", "claim", "hand-in"] {
      expect office.on_sheet(office.drafter, verb, "B").text_at("markups.0.added_by") == "eve"
    }

    expect office.get("checks", office.checker).text_at("markups.0.added_by") == "eve"
    expect office.accept(office.checker, door, "B").text_at("added_by") == "eve"
    expect office.send_back(office.checker, door, "B").text_at("added_by") == "eve"
    expect not office.get("sheets/A", office.checker).contains("added_by")

    for sheet in ["A", "B"] { office.finish(sheet) }
    expect office.issue(["A"]).status() == 201
    listed = office.get("changes?status=issued", office.checker)
    expect listed.text_at("changes.0.markups.1.added_by") == "eve"
  })
}

test "a refused addition changes nothing" {
  with_server(() => {
    (office, other) = (open_office(), open_office("x"))
    office.add_sheets(["A", "B"])
    other.add_sheets(["A", "Z"])
    (door, dropped, undone) =
      (office.submit(["A"]), office.submit(["A"]), office.submit(["A", "B"]))
    office.draft(office.drafter, "B")
    for id in [dropped, undone] { expect office.withdraw(id).status() == 200 }
    before = office.get("changes", office.drafter).body

    path = "{office.path}/changes/{door}/markups"
    for person in [office.manager, office.drafter, office.checker] {
      expect person.post(path, markup_body("B")).status() == 403
    }

    too_long = markup_body("B", "é".repeat(2_001))
    for body in [`{"sheet":"B"}`, markup_body("b"), markup_body("B", " "), too_long] {
      expect office.engineer.post(path, body).status() == 400
    }

    for (sheet, code) in [("Z", "unknown_sheet"), ("A", "repeated_sheet")] {
      refused = office.add_markup(door, sheet)
      expect refusal(refused) == (400, code)
      expect refused.text_at("field") == "sheet"
    }

    // What's wrong with the change comes before what's wrong with the sheet.
    for sheet in ["A", "B", "Z"] {
      expect office.add_markup(other.submit(["A"]), sheet).status() == 404
      for (id, code) in [(dropped, "not_open"), (undone, "backing_out")] {
        refused = office.add_markup(id, sheet)
        expect refusal(refused) == (409, code)
      }
    }

    expect office.get("changes", office.drafter).body == before
    expect office.engineer.post(path, markup_body("B", "é".repeat(2_000))).status() == 201
  })
}

test "withdrawing a change frees the sheets that it linked" {
  with_server(() => {
    office = open_office()
    office.add_sheets(["A", "B"])
    _ = office.submit(["A"])
    office.finish("A")
    link = office.submit(["A", "B"])
    expect refusal(office.issue(["A"])) == (409, "not_ready")

    expect office.drafter.post("{office.path}/changes/{link}/withdraw", "").status() == 403
    expect office.withdraw(link).text_at("status") == "withdrawn"
    expect refusal(office.withdraw(link)) == (409, "not_open")
    expect office.issue(["A"]).status() == 201
    expect office.revisions() == [1, 0]
  })
}

test "a change is backed out once one of its sheets has been claimed, even if it's released" {
  with_server(() => {
    office = open_office()
    office.add_sheets(["A", "B"])
    door = office.submit(["A", "B"])
    expect office.on_sheet(office.drafter, "claim", "B").status() == 200
    expect refusal(office.withdraw(door)) == (409, "sheet_held")
    expect office.on_sheet(office.drafter, "release", "B").status() == 200

    shown = office.withdraw(door)
    expect shown.text_at("status") == "open" and shown.json_at("back_out") == "true"
    expect shown.int_at("markups.size") == 1 and shown.text_at("markups.0.sheet") == "B"
    expect office.stages("A").is_empty() and office.stages("B") == ["pending"]
    expect office.accept(office.checker, door, "A").status() == 404

    expect office.on_sheet(office.drafter, "claim", "B").status() == 200
    expect refusal(office.withdraw(door)) == (409, "backing_out")
  })
}

test "a back-out starts each claimed markup over, and keeps its words" {
  with_server(() => {
    office = open_office()
    office.add_sheets(["A", "B", "C"])
    door = office.submit(["A", "B", "C"])
    for sheet in ["A", "B", "C"] { office.draft(office.drafter, sheet) }
    expect office.send_back(office.checker, door, "A").status() == 200
    expect office.accept(office.checker, door, "B").status() == 200

    shown = office.withdraw(door)
    for i, sheet in ["A", "B", "C"] {
      expect shown.text_at("markups.{i}.stage") == "pending"
      expect shown.text_at("markups.{i}.instruction") == "Redraw {sheet}"
      expect shown.json_at("markups.{i}.drafters") == `["dan"]`
      expect refusal(office.accept(office.checker, door, sheet)) == (409, "not_drafted")
    }

    expect shown.text_at("markups.0.last_return.reason") == "Wrong swing"
    expect not shown.contains("accepted_by")
  })
}

test "none of a back-out's sheets is issued until all of them are accepted" {
  with_server(() => {
    office = open_office()
    office.add_sheets(["A", "B"])
    (door, lamp) = (office.submit(["A", "B"]), office.submit(["A"]))
    for sheet in ["A", "B"] { office.finish(sheet) }
    expect office.withdraw(door).status() == 200

    for sheet in ["A", "B"] { office.draft(office.drafter, sheet) }
    expect office.accept(office.checker, door, "A", round: 1).status() == 200
    expect refusal(office.issue(["A"])) == (409, "not_ready")
    expect office.accept(office.checker, door, "B", round: 1).status() == 200
    expect refusal(office.send_back(office.checker, door, "B")) == (409, "not_open")
    expect refusal(office.withdraw(door)) == (409, "not_open")

    expect refusal(office.issue(["B"])) == (409, "nothing_to_issue")
    issued = office.issue(["A"])
    expect issued.int_at("changes.size") == 1 and issued.text_at("changes.0.id") == lamp
    expect issued.json_at("changes.0.back_out") == "false"
    expect office.revisions() == [1, 0]
  })
}

test "changes are listed by status, in pages, oldest first" {
  with_server(() => {
    office = open_office()
    office.add_sheets(["A", "B"])
    issued = [office.submit(["A"]), office.submit(["A"])]
    withdrawn = [office.submit(["B"]), office.submit(["B"])]
    open = [office.submit(["B"]), office.submit(["B"])]
    office.finish("A")
    expect office.issue(["A"]).status() == 201
    for id in withdrawn { expect office.withdraw(id).status() == 200 }

    for (status, ids) in [("open", open), ("issued", issued), ("withdrawn", withdrawn)] {
      route = "changes?status={status}&limit=1"
      first = office.get(route, office.drafter)
      last = office.get("{route}&from={first.text_at("next")}", office.drafter)
      expect [first.text_at("changes.0.id"), last.text_at("changes.0.id")] == ids
      expect first.int_at("changes.size") == 1 and not last.contains(`"next"`)
    }
  })
}
