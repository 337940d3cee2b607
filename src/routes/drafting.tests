import tasks
import server/scenarios
import /src/office { open_office, refusal, with_server }

with scenarios

test "a claim takes all of a sheet's pending markups, and keeps other drafters off it" {
  with_server(() => {
    office = open_office()
    office.add_sheets(["A", "B", "C"])
    _ = (office.submit(["A", "B"]), office.submit(["A"]))
    expect office.on_sheet(office.checker, "claim", "A").status() == 403
    expect refusal(office.on_sheet(office.drafter, "claim", "C")) == (409, "nothing_to_draft")
    expect office.on_sheet(office.drafter, "claim", "A").text_at("held_by") == "dan"
    expect office.stages("A") == ["drafting", "drafting"] and office.stages("B") == ["pending"]

    expect refusal(office.on_sheet(office.pat, "claim", "A")) == (409, "sheet_held")
    expect refusal(office.on_sheet(office.pat, "hand-in", "A")) == (409, "not_held")
    expect office.on_sheet(office.pat, "release", "A").status() == 403
    expect office.on_sheet(office.drafter, "hand-in", "A").status() == 200
    expect office.stages("A") == ["drafted", "drafted"]
  })
}

test "a markup that arrives during a claim isn't handed in unless it's claimed too" {
  with_server(() => {
    office = open_office()
    office.add_sheets(["A"])
    for _ in 0..2 {
      _ = office.submit(["A"])
      expect office.on_sheet(office.drafter, "claim", "A").status() == 200
    }

    _ = office.submit(["A"])
    expect office.on_sheet(office.drafter, "hand-in", "A").status() == 200
    expect office.stages("A") == ["drafted", "drafted", "pending"]
  })
}

test "a sheet goes back in the queue if it's released, or its holder stops being a drafter" {
  with_server(() => {
    office = open_office()
    office.add_sheets(["A", "B"])
    _ = office.submit(["A", "B"])
    expect office.on_sheet(office.pat, "claim", "B").status() == 200
    expect office.on_sheet(office.drafter, "claim", "A").status() == 200
    reply = match each(0..4) {
      0 => office.on_sheet(office.drafter, "release", "A")
      1 => office.on_sheet(office.manager, "release", "A")
      2 => office.manager.put("{office.path}/people/dan", `{"roles":["checker"]}`)
      else => office.manager.delete("{office.path}/people/dan")
    }

    expect reply.status() < 300
    expect office.stages("A") == ["pending"] and office.stages("B") == ["drafting"]
    expect office.on_sheet(office.pat, "claim", "A").json_at("markups.0.drafters")
      == `["dan","pat"]`
  })
}

test "when two drafters claim a sheet at once, only one gets it" {
  with_server(() => {
    office = open_office()
    office.add_sheets(["A"])
    _ = office.submit(["A"])
    drafters = [office.drafter, office.pat]
    statuses = simulate(only: [], () => {
      tasks.map_index(2, i => office.on_sheet(drafters[i], "claim", "A").status())
    })

    expect statuses.sorted() == [200, 409]
  })
}
