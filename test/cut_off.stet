// Cuts off the largest backlogs: all at once, then the last change by itself, and then the rest.
import ./support/backlog { Backlog, Outcome, Shape, with_each }
import ./support/built { call, column, timed }

fn count_in(reply: [u8], list: Str) -> Int { column(reply, list, "id").size }

fn cut_off_everything_and_lift(work: Backlog) {
  if count_in(work.cut_off(work.sheets, work.changes), "changes") != work.changes.size {
    panic("a change was left out")
  }

  _ = (work.read("cut-off"), work.read("groups"), work.read("queue"))
  work.lift()
}

// Issues the last change past those that it defers. It's the last so that their closed sheets come
// late in their lists.
fn issue_last(work: Backlog) {
  (shape, project, last) = (work.shape, work.project, work.changes.size - 1)
  made = work.cut_off(changes: work.changes[last..])
  overlaps = List.filled_by(last, n => (last - n) * shape.stride < shape.width)
  if count_in(made, "deferred") != overlaps.count(does => does) {
    panic("the wrong changes were deferred")
  }

  _ = (work.read("cut-off"), work.read("groups"), work.read("queue"), work.read("changes"))
  work.claim_next()
  sheets = shape.sheets_of(last)
  timed("draft and accept", () => {
    for sheet in sheets {
      project.draft(project.owner, sheet)
      project.accept(work.checker, work.changes[last], sheet)
    }
  })

  issued = timed("issue", () => project.issue(sheets))
  if count_in(issued, "changes") != 1 { panic("the change didn't go out by itself") }
  _ = call(project.owner, "GET", "{project.path}/cut-off", status: 404)
}

fn main() {
  shapes = [
    Shape { name: "a pile on a few sheets", changes: 500, width: 20, stride: 0 },
    Shape { name: "a pile of wide changes", changes: 20, width: 500, stride: 0 },
    Shape { name: "a group for each sheet", changes: 10_000, width: 1, stride: 1 },
  ]

  with_each(shapes, work => {
    cut_off_everything_and_lift(work)
    issue_last(work)
    the_rest = work.cut_off(changes: work.changes[..work.changes.size - 1])
    Outcome { path: "{work.project.path}/cut-off", reply: the_rest }
  })
}
