// Backs out the largest backlogs, once they have been accepted. It takes about three minutes.
import json
import tasks
import /test/support/backlog { Backlog, Outcome, Shape, with_each }
import /test/support/built { call, timed }

fn back_out(work: Backlog) -> Outcome {
  project = work.project
  _ = timed("withdraw", () => tasks.map(work.changes, 8, change => project.withdraw(change)))
  work.draft_and_accept(round: 1)
  if json.parse(work.read("groups")).at("groups").json() != "[]" {
    panic("the changes weren't all backed out")
  }

  last: Url = "{project.path}/changes/{work.changes[work.changes.size - 1]}"
  Outcome { path: last, reply: call(project.owner, "GET", last) }
}

fn main() {
  shapes = [
    Shape { name: "a pile on a few sheets", changes: 500, width: 20, stride: 0 },
    Shape { name: "wide changes", changes: 20, width: 500, stride: 499 },
  ]

  with_each(shapes, work => {
    work.get_ready()
    back_out(work)
  })
}
