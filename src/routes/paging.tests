import server/scenarios
import /src/office { column, open_office, with_server }
import /src/clinic { open_clinic }

with scenarios

test "sheets are listed in pages, by number" {
  with_server(() => {
    office = open_office()
    office.add_sheets(["C", "A", "B"])
    first = office.get("sheets?limit=2", office.drafter)
    expect first.int_at("sheets.size") == 2 and first.text_at("sheets.0.number") == "A"

    rest = office.get("sheets?from={first.text_at("next")}", office.drafter)
    expect rest.body == `{"sheets":[{"number":"C","title":"Sheet C","revision":0}]}`
  })
}

test "changes are listed by status, in pages, oldest first" {
  with_server(() => {
    office = open_office()
    office.add_sheets(["A", "B"])
    issued = [office.submit(["A"]), office.submit(["A"])]
    withdrawn = [office.submit(["B"]), office.submit(["B"])]
    open = [office.submit(["B"]), office.submit(["B"])]
    office.finish("A")
    expect office.issue(["A"]).status() == 201
    for id in withdrawn { expect office.withdraw(id).status() == 200 }

    for (status, ids) in [("open", open), ("issued", issued), ("withdrawn", withdrawn)] {
      route = "changes?status={status}&limit=1"
      first = office.get(route, office.drafter)
      last = office.get("{route}&from={first.text_at("next")}", office.drafter)
      expect [first.text_at("changes.0.id"), last.text_at("changes.0.id")] == ids
      expect first.int_at("changes.size") == 1 and not last.contains(`"next"`)
    }
  })
}

test "issues are listed in pages, newest first" {
  with_server(() => {
    clinic = open_clinic()
    for number in [1, 2] {
      _ = clinic.submit(["A-1"])
      clinic.finish("A-1")
      expect clinic.issue(["A-1"]).int_at("number") == number
    }

    first = clinic.get("issues?limit=1")
    last = clinic.get("issues?limit=1&from={first.text_at("next")}")
    expect column(first, "issues", "number") == ["2"]
    expect column(last, "issues", "number") == ["1"] and not last.contains(`"next"`)
  })
}

test "a list's limit is from 1 to 200" {
  with_server(() => {
    clinic = open_clinic()
    for list in ["sheets", "changes", "issues", "queue", "checks"] {
      statuses = [0, 201, 200].map(n => clinic.get("{list}?limit={n}", clinic.checker).status())
      expect (list, statuses) == (list, [400, 400, 200])
    }
  })
}
