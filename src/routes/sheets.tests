import json
import tasks
import server/scenarios { kill, start }
import /src/office { Office, change_body, column, open_office, refusal, with_server }
import /src/clinic { accept_on, issue_list, open_clinic, submit_as }

with scenarios

test "a sheet is registered once, at revision 0 unless it has been issued before" {
  with_server(() => {
    office = open_office()
    path = "{office.path}/sheets"
    plan = `{"number":"A-101","title":"Plan"}`
    expect office.drafter.post(path, plan).status() == 403
    expect office.engineer.post(path, plan).int_at("revision") == 0
    expect refusal(office.manager.post(path, plan)) == (409, "sheet_exists")
    expect office.manager.post(path, `{"number":"a-101","title":"Plan"}`).status() == 400
    expect office.manager.post(path, `{"number":"B","title":"Plan","revision":-1}`).status() == 400
    expect office.manager.post(path, `{"number":"B","title":"Plan","revision":4}`)
        .int_at("revision")
      == 4
  })
}

test "a sheet can have the longest title and the highest revision, and a refusal names its field" {
  with_server(() => {
    clinic = open_clinic()
    (ann, path, longest) = (clinic.manager, "{clinic.path}/sheets", "é".repeat(200))
    sheet = json.object().put("number", "B-1")
    for (body, field) in [
      (sheet.put("title", "{longest}é"), "title"),
      (sheet.put("title", longest).put("revision", 1_000_001), "revision"),
      (sheet.put("title", longest).put("revison", 1), "revison"),
    ] {
      refused = ann.post(path, body.finish())
      expect refused.status() == 400 and refused.text_at("field") == field
    }

    largest = sheet.put("title", longest).put("revision", 1_000_000)
    expect ann.post(path, largest.finish()).status() == 201
    expect submit_as(clinic, "Lamp", ["B-1"]).status() == 201
    clinic.finish("B-1")
    expect issue_list(clinic, "B-1") == "Lamp: B-1 at 1000001"
  })
}

test "a sheet that was registered wrongly can be removed, and registered again" {
  with_server(() => {
    office = open_office()
    path = "{office.path}/sheets"
    expect office.engineer.post(path, `{"number":"A","title":"Plan","revision":30}`).status() == 201
    expect each(office.manager, office.engineer).delete("{path}/A").status() == 204
    expect office.engineer.post(path, `{"number":"A","title":"Plan","revision":3}`).status() == 201

    _ = office.submit(["A"])
    office.finish("A")
    expect office.issue(["A"]).int_at("sheets.0.revision") == 4
  })
}

test "of a sheet's removal and a change that names it at the same time, just one succeeds" {
  with_server(() => {
    office = open_office()
    office.add_sheets(["A", "B"])
    (door, is_added) = (office.submit(["B"]), each(false, true))
    (removed, named) = simulate(
      only: [],
      () => tasks.all(
        () => office.remove_sheet("A"),
        () => if is_added {
          office.add_markup(door, "A")
        } else {
          office.engineer.post("{office.path}/changes", change_body(["A"]))
        },
      ),
    )

    expect (removed.status(), named.status()) is (204, 400) | (409, 201)
  })
}

// ## The owner's worked case

fn register_a3(clinic: Office, revision: Int) {
  body = json.object().put("number", "A-3").put("title", "Roof").put("revision", revision).finish()
  expect clinic.manager.post("{clinic.path}/sheets", body).status() == 201
}

fn correct_the_register(clinic: Office) {
  register_a3(clinic, 30)
  expect clinic.drafter.delete("{clinic.path}/sheets/A-3").status() == 403
  for status in [204, 404] { expect clinic.remove_sheet("A-3").status() == status }
  kill()
  start([])
  expect column(clinic.get("sheets"), "sheets", "number") == ["A-1", "A-2"]
  expect refusal(submit_as(clinic, "Lamp", ["A-3"])) == (400, "unknown_sheet")

  register_a3(clinic, 3)
  lamp = submit_as(clinic, "Lamp", ["A-3"]).text_at("id")
  for sheet in ["A-1", "A-2", "A-3"] {
    expect refusal(clinic.remove_sheet(sheet)) == (409, "sheet_in_use")
  }

  clinic.draft(clinic.drafter, "A-3")
  accept_on(clinic, lamp, ["A-3"])
  expect issue_list(clinic, "A-3") == "Lamp: A-3 at 4"
}

test "Clinic puts right a slip in its register, and keeps each sheet that a change has named" {
  with_server(() => {
    // A-1 has been issued, and A-2 was only named by a change whose back-out dropped it.
    clinic = open_clinic(["A-1", "A-2"])
    _ = clinic.submit(["A-1"])
    clinic.finish("A-1")
    expect clinic.issue(["A-1"]).status() == 201
    sink = clinic.submit(["A-1", "A-2"])
    clinic.draft(clinic.drafter, "A-1")
    expect column(clinic.withdraw(sink), "markups", "sheet") == ["A-1"]
    clinic.finish("A-1")

    correct_the_register(clinic)
  })
}
