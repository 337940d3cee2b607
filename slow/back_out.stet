// Backs out the largest backlogs. It takes about three minutes.
import /test/support/backlog { Shape }

fn main() {
  backlog.run([
    Shape { name: "a pile on a few sheets", changes: 500, width: 20, stride: 0, is_dropped: true },
    Shape { name: "wide changes", changes: 20, width: 500, stride: 499, is_dropped: true },
  ])
}
