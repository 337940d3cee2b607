import server/scenarios
import /src/office { open_office, with_server }

with scenarios

test "sheets are grouped by following the overlaps" {
  with_server(() => {
    office = open_office()
    office.add_sheets(["A", "B", "C", "D", "E"])
    _ = (office.submit(["A", "B"]), office.submit(["C", "D"]))
    expect office.drafter.get("{office.path}/groups").int_at("groups.size") == 2

    _ = office.submit(["B", "C"])
    joined = office.drafter.get("{office.path}/groups")
    expect joined.int_at("groups.size") == 1 and joined.int_at("groups.0.changes.size") == 3
    expect joined.json_at("groups.0.sheets") == `["A","B","C","D"]`
  })
}
