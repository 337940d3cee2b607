// The owner's case of a sheet whose markups have different drafters, at the limit on takeovers.
import tasks
import ./support/built { call, timed, with_server }
import ./support/limit { column, expect_limit, new_team }

fn main() {
  with_server(_ => {
    team = new_team(["X"])
    (project, cy) = (team.project, team.hire("cy", "checker"))
    [d1, d2, d3, ..] = team.drafters else panic("a team has twelve drafters")

    every_sheet = team.shared_sheets + ["X"]
    var changes = List<Text>()
    for drafter in [d1, d2] {
      changes.append(team.submit(250, every_sheet))
      team.claim_and(drafter, "hand-in", "X")
    }

    _ = tasks.map(changes, 32, change => {
      _ = call(
        cy,
        "POST",
        "{project}/changes/{change}/markups/X/return",
        `{"reason":"Wrong swing"}`,
      )
    })

    team.reach_limit()
    for sheet in team.shared_sheets {
      team.claim_and(d1, "hand-in", sheet)
      _ = tasks.map(changes, 32, change => {
        _ = call(cy, "POST", "{project}/changes/{change}/markups/{sheet}/accept")
      })
    }

    expect_limit(d3, "{project}/sheets/X/claim")
    claimed = timed("claim half", () => call(d1, "POST", "{project}/sheets/X/claim"))
    if column(claimed, "markups", "stage")
        != List.filled(250, Text(`"drafting"`)) + List.filled(250, Text(`"returned"`)) {
      panic("d1 didn't get just their own markups")
    }

    _ = call(d1, "POST", "{project}/sheets/X/hand-in")
    team.claim_and(d2, "hand-in", "X")
    _ = tasks.map(changes, 32, change => {
      _ = call(cy, "POST", "{project}/changes/{change}/markups/X/accept?round=1")
    })

    issued = call(team.ann, "POST", "{project}/issues", `{"sheets":["X"]}`, 201)
    if column(issued, "changes", "id").size != 500
        or column(issued, "sheets", "revision") != List.filled(20, Text("1")) {
      panic("the group didn't all go out at revision 1")
    }
  })
}
