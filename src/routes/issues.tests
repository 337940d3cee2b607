import tasks
import server/scenarios
import /src/office { office_ready_to_issue, open_office, refusal, with_server }

with scenarios

test "a finished sheet waits for its whole group, and then each sheet rises by one" {
  with_server(() => {
    office = open_office()
    office.add_sheets(["A", "B", "C", "D"])
    (door, duct) = (office.submit(["B", "A"]), office.submit(["B", "C"]))
    _ = office.submit(["D"])
    for sheet in ["A", "B"] { office.finish(sheet) }
    expect office.issue(["A"]).text_at("message") == "markups that are not yet accepted: 1"

    office.finish("C")
    expect office.pat.post("{office.path}/issues", `{"sheets":["A"]}`).status() == 403
    issued = office.issue(["A"])
    expect issued.status() == 201 and issued.int_at("number") == 1
    expect issued.int_at("sheets.size") == 3 and issued.text_at("sheets.1.number") == "B"
    expect issued.int_at("sheets.1.revision") == 1
    expect issued.json_at("sheets.1.changes") == json.encode([door, duct])
    expect office.revisions() == [1, 1, 1, 0]
    expect office.get("changes/{duct}", office.drafter).int_at("issue") == 1
    expect office.get("changes?status=issued", office.drafter).int_at("changes.size") == 2
    expect refusal(office.issue(["A"])) == (409, "nothing_to_issue")
    expect refusal(office.send_back(office.checker, door, "A")) == (409, "not_open")
  })
}

test "several groups go out in one issue, or none does" {
  with_server(() => {
    office = open_office()
    office.add_sheets(["A", "B", "C"])
    for sheet in ["A", "B", "C"] { _ = office.submit([sheet]) }
    for sheet in ["A", "B"] { office.finish(sheet) }
    expect refusal(office.issue(["A", "C"])) == (409, "not_ready")
    expect office.issue(["A", "Z"]).text_at("field") == "sheets[1]"
    expect office.issue([]).status() == 400
    expect office.revisions() == [0, 0, 0]
    expect office.issue(["A", "B", "A"]).int_at("sheets.size") == 2
    expect office.revisions() == [1, 1, 0]
  })
}

test "an issue list keeps its revisions after the sheet is issued again" {
  with_server(() => {
    office = open_office()
    old_sheet = `{"number":"A","title":"Plan","revision":4}`
    expect office.manager.post("{office.path}/sheets", old_sheet).status() == 201
    var lists = List<Text>()
    for revision in [5, 6] {
      _ = office.submit(["A"])
      office.finish("A")
      issued = office.issue(["A"])
      expect issued.int_at("sheets.0.revision") == revision
      lists.push(issued.body)
    }

    expect office.get("issues/1", office.drafter).body == lists[0]
    expect office.get("issues", office.drafter).json_at("issues.0") == lists[1]
    expect office.get("issues/3", office.drafter).status() == 404
  })
}

// ## Races and faults

test "whatever fails, a group is issued whole or not at all, and a retry doesn't issue it twice" {
  with_server(() => {
    office = office_ready_to_issue()
    manager = office.manager.with_header("idempotency-key", "issue")
    first = simulate(() => manager.post("{office.path}/issues", `{"sheets":["A"]}`))

    issues = office.get("issues").int_at("issues.size")
    expect issues == 1 or (issues == 0 and first.end is not :status(201))
    expect office.revisions() == [issues, issues, issues, 0]
    expect office.stages("B").size == if issues == 1 { 0 } else { 2 }

    expect manager.post("{office.path}/issues", `{"sheets":["A"]}`).int_at("number") == 1
    expect office.revisions() == [1, 1, 1, 0]
  })
}

test "when two requests issue the same group at once, it goes out once" {
  with_server(() => {
    office = office_ready_to_issue()
    sheets: List<Text> = ["A", "C"]
    statuses = simulate(only: [], () => tasks.map_index(2, i => office.issue([sheets[i]]).status()))
    expect statuses.sorted() == [201, 409]
    expect office.revisions() == [1, 1, 1, 0]
  })
}

test "a change that races an issue either holds up the whole group, or waits for the next one" {
  with_server(() => {
    office = office_ready_to_issue()
    (issued, _) = simulate(only: [], () => {
      tasks.all(() => office.issue(["A"]), () => office.submit(["C", "D"]))
    })

    if issued.status() == 201 {
      expect office.revisions() == [1, 1, 1, 0] and office.stages("C") == ["pending"]
    } else {
      expect refusal(issued) == (409, "not_ready")
      expect office.revisions() == [0, 0, 0, 0] and office.stages("C") == ["accepted", "pending"]
    }
  })
}

test "of a return and an issue that race, just one succeeds" {
  with_server(() => {
    office = office_ready_to_issue()
    change = office.get("sheets/C", office.checker).text_at("markups.0.change")
    (issued, returned) = simulate(only: [], () => {
      tasks.all(() => office.issue(["A"]), () => office.send_back(office.checker, change, "C"))
    })

    expect (issued.status(), returned.status()) is (201, 409) | (409, 200)
  })
}
