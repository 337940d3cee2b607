import tasks
import server/scenarios
import /src/office { Office, column, open_office, refusal, with_server }
import /src/clinic { accept_on, issue_list, open_clinic, submit_as }

with scenarios

test "sheets are grouped by following the overlaps" {
  with_server(() => {
    office = open_office()
    office.add_sheets(["A", "B", "C", "D", "E"])
    _ = (office.submit(["A", "B"]), office.submit(["C", "D"]))
    expect office.get("groups", office.drafter).int_at("groups.size") == 2

    _ = office.submit(["B", "C"])
    joined = office.get("groups", office.drafter)
    expect joined.int_at("groups.size") == 1 and joined.int_at("groups.0.changes.size") == 3
    expect joined.json_at("groups.0.sheets") == `["A","B","C","D"]`
  })
}

fn queued(office: Office) -> List<Text> {
  column(office.get("queue", office.drafter), "sheets", "number")
}

test "drafters are steered to the group with the least left to do" {
  with_server(() => {
    office = open_office()
    office.add_sheets(["A", "B", "C", "D", "E", "F", "G"])
    for sheets in [["C", "B", "A"][..], ["F", "G"], ["D", "E"]] { _ = office.submit(sheets) }
    expect queued(office) == ["F", "G", "D", "E", "A", "B", "C"]  // A tie goes to the older.

    office.draft(office.drafter, "D")
    expect queued(office) == ["E", "F", "G", "A", "B", "C"]

    for sheet in ["A", "B"] { office.finish(sheet) }
    expect queued(office) == ["C", "E", "F", "G"]
    top = office.get("queue?limit=1", office.drafter)
    expect top.body
      == `{"sheets":[{"number":"C","title":"Sheet C","markups":1,"left_in_group":1}],"total":4}`

    office.finish("C")
    groups = office.get("groups", office.drafter)
    expect groups.json_at("groups.0.ready") == "true"
      and groups.json_at("groups.1.ready") == "false"
    expect groups.json_at("groups.1.markups")
      == `{"to_draft":1,"being_drafted":0,"to_check":1,"accepted":0}`
  })
}

test "a held sheet isn't offered, even once it has a new markup" {
  with_server(() => {
    office = open_office()
    office.add_sheets(["A"])
    _ = office.submit(["A"])
    expect office.drafter.post("{office.path}/queue/claim", "").text_at("number") == "A"
    _ = office.submit(["A"])
    expect queued(office).is_empty()
    expect refusal(office.pat.post("{office.path}/queue/claim", "")) == (409, "nothing_to_draft")
  })
}

test "two drafters who take the next sheet at once get different ones" {
  with_server(() => {
    office = open_office()
    office.add_sheets(["A", "B"])
    _ = office.submit(["A", "B"])
    drafters = [office.drafter, office.pat]
    taken = simulate(only: [], () => {
      tasks.map_index(2, i => drafters[i].post("{office.path}/queue/claim", "").text_at("number"))
    })

    expect taken.sorted() == ["A", "B"]
  })
}

test "a checker is offered others' drafting, with the nearly finished group first" {
  with_server(() => {
    office = open_office()
    office.add_sheets(["A", "B", "C"])
    _ = (office.submit(["A", "B"]), office.submit(["C"]))
    office.draft(office.drafter, "A")
    office.draft(office.pat, "C")

    for_cy = office.get("checks?limit=1", office.checker)
    expect for_cy.int_at("total") == 2 and for_cy.int_at("markups.size") == 1
    expect for_cy.text_at("markups.0.sheet") == "C"

    for_pat = office.get("checks", office.pat)
    expect for_pat.int_at("total") == 1 and for_pat.text_at("markups.0.sheet") == "A"
    expect office.get("checks", office.drafter).status() == 403
  })
}

test "a cut-off's groups come first, in their usual order" {
  with_server(() => {
    office = open_office()
    office.add_sheets(["A", "B", "C", "D", "E", "F", "G", "H", "I"])
    for sheets in [["A", "B"][..], ["C", "D", "E", "F"], ["G", "H", "I"]] {
      _ = office.submit(sheets)
    }

    for sheet in ["A", "C", "G"] { office.draft(office.drafter, sheet) }
    expect office.cut_off(["C", "G"]).status() == 201

    groups = office.get("groups", office.drafter)
    expect List.filled_by(3, i => groups.json_at("groups.{i}.cut_off")) == ["true", "true", "false"]
    expect queued(office) == ["H", "I", "D", "E", "F", "B"]
    expect column(office.get("checks", office.checker), "markups", "sheet") == ["G", "C", "A"]

    expect office.lift().status() == 204
    expect queued(office) == ["B", "H", "I", "D", "E", "F"]
  })
}

test "sheets go in the order of their text, and the checks in the order of their change" {
  with_server(() => {
    clinic = open_clinic(["A-2", "A-10", "A-1"])
    clinic.set_roles("cy", ["engineer", "checker"])
    cy = clinic.checker
    door = submit_as(Office { ..clinic, engineer: cy }, "Door", ["A-2", "A-10", "A-1"])
    for list in ["sheets", "queue"] {
      expect column(clinic.get(list), "sheets", "number") == ["A-1", "A-10", "A-2"]
    }

    expect clinic.get("groups").json_at("groups.0.sheets") == `["A-1","A-10","A-2"]`

    for sheet in ["A-1", "A-10", "A-2"] { clinic.draft(clinic.drafter, sheet) }
    for reply in [door, clinic.get("checks", cy)] {
      expect column(reply, "markups", "sheet") == ["A-2", "A-10", "A-1"]
    }

    // Cy may accept them, though she submitted the change.
    accept_on(clinic, door.text_at("id"), ["A-2", "A-10", "A-1"])
    expect issue_list(clinic, "A-2") == "Door: A-1 at 1, A-10 at 1, A-2 at 1"
  })
}
