import tasks
import server/scenarios
import /src/office { change_body, open_office, refusal, with_server }

with scenarios

test "a sheet is registered once, at revision 0 unless it has been issued before" {
  with_server(() => {
    office = open_office()
    path = "{office.path}/sheets"
    plan = `{"number":"A-101","title":"Plan"}`
    expect office.drafter.post(path, plan).status() == 403
    expect office.engineer.post(path, plan).int_at("revision") == 0
    expect refusal(office.manager.post(path, plan)) == (409, "sheet_exists")
    expect office.manager.post(path, `{"number":"a-101","title":"Plan"}`).status() == 400
    expect office.manager.post(path, `{"number":"B","title":"Plan","revision":-1}`).status() == 400
    expect office.manager.post(path, `{"number":"B","title":"Plan","revision":4}`)
        .int_at("revision")
      == 4
  })
}

test "sheets are listed in pages, by number" {
  with_server(() => {
    office = open_office()
    office.add_sheets(["C", "A", "B"])
    first = office.get("sheets?limit=2", office.drafter)
    expect first.int_at("sheets.size") == 2 and first.text_at("sheets.0.number") == "A"

    rest = office.get("sheets?from={first.text_at("next")}", office.drafter)
    expect rest.body == `{"sheets":[{"number":"C","title":"Sheet C","revision":0}]}`
  })
}

test "a sheet that was registered wrongly can be removed, and registered again" {
  with_server(() => {
    office = open_office()
    path = "{office.path}/sheets"
    expect office.engineer.post(path, `{"number":"A","title":"Plan","revision":30}`).status() == 201
    expect each(office.manager, office.engineer).delete("{path}/A").status() == 204
    expect office.engineer.post(path, `{"number":"A","title":"Plan","revision":3}`).status() == 201

    _ = office.submit(["A"])
    office.finish("A")
    expect office.issue(["A"]).int_at("sheets.0.revision") == 4
  })
}

test "of a sheet's removal and a change that names it at the same time, just one succeeds" {
  with_server(() => {
    office = open_office()
    office.add_sheets(["A", "B"])
    (door, is_added) = (office.submit(["B"]), each(false, true))
    (removed, named) = simulate(
      only: [],
      () => tasks.all(
        () => office.remove_sheet("A"),
        () => if is_added {
          office.add_markup(door, "A")
        } else {
          office.engineer.post("{office.path}/changes", change_body(["A"]))
        },
      ),
    )

    expect (removed.status(), named.status()) is (204, 400) | (409, 201)
  })
}
