// The largest backlog of wide changes, which are all one group. It takes about two minutes.
import /test/support/backlog { Shape }

fn main() {
  backlog.run([Shape { name: "a chain of wide changes", changes: 20, width: 500, stride: 499 }])
}
