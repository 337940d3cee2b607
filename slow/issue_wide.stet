// Issues the largest backlog of wide changes, which are all one group. It takes about two minutes.
import /test/support/backlog { Shape, with_each }

fn main() {
  chain = Shape { name: "a chain of wide changes", changes: 20, width: 500, stride: 499 }
  with_each([chain], work => {
    work.get_ready()
    work.issue_everything()
  })
}
