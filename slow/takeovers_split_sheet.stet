// The owner's case of a sheet whose markups have different drafters, at the limit on takeovers. It
// takes about a minute and a half.
import tasks
import /test/support/built { call, column, timed, with_server }
import /test/support/takeovers { expect_limit, new_team }

fn main() {
  with_server(_ => {
    team = new_team(["X"])
    project = team.project
    cy = project.hire("cy", ["checker"])
    [d1, d2, d3, ..] = team.drafters else panic("a team has twelve drafters")

    every_sheet = team.shared_sheets + ["X"]
    var changes = List<Text>()
    for drafter in [d1, d2] {
      changes.append(team.submit(250, every_sheet))
      project.draft(drafter, "X")
    }

    reason = `{"reason":"Wrong swing"}`
    _ = tasks.map(changes, 32, change => {
      _ = call(cy, "POST", "{project.path}/changes/{change}/markups/X/return", reason)
    })

    team.reach_limit()
    for sheet in team.shared_sheets {
      project.draft(d1, sheet)
      _ = tasks.map(changes, 32, change => project.accept(cy, change, sheet))
    }

    expect_limit(d3, "{project.path}/sheets/X/claim")
    claimed = timed("claim half", () => project.on_sheet(d1, "claim", "X"))
    if column(claimed, "markups", "stage")
        != List.filled(250, Text(`"drafting"`)) + List.filled(250, Text(`"returned"`)) {
      panic("d1 didn't get just their own markups")
    }

    _ = project.on_sheet(d1, "hand-in", "X")
    project.draft(d2, "X")
    _ = tasks.map(changes, 32, change => project.accept(cy, change, "X", round: 1))

    issued = project.issue(["X"])
    if column(issued, "changes", "id").size != 500
        or column(issued, "sheets", "revision") != List.filled(20, Text("1")) {
      panic("the group didn't all go out at revision 1")
    }
  })
}
