// Cuts off the largest backlogs.
import ./support/backlog { Shape }

fn main() {
  backlog.run([
    Shape { name: "a pile on a few sheets", changes: 500, width: 20, stride: 0, is_cut_off: true },
    Shape { name: "a pile of wide changes", changes: 20, width: 500, stride: 0, is_cut_off: true },
    Shape {
      name: "a group for each sheet",
      changes: 10_000,
      width: 1,
      stride: 1,
      is_cut_off: true,
    },
  ])
}
