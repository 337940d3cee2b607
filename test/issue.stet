// Issues the largest backlogs of narrow changes. slow/issue_wide.stet has the one of wide changes.
import ./support/backlog { Shape, with_each }

fn main() {
  shapes = [
    Shape { name: "a pile on a few sheets", changes: 500, width: 20, stride: 0 },
    Shape { name: "a group for each sheet", changes: 10_000, width: 1, stride: 1 },
  ]

  with_each(shapes, work => {
    work.get_ready()
    work.issue_everything()
  })
}
