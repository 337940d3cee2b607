// Takes a backlog of 10,000 markups, the most that a project may have, through the built server
// from submission to issue, and prints how long each step took.
import exec
import json { Json }
import settings
import tasks
import web
import ./built { add_sheets, call, change_body, new_project, sign_up, start, text_in, timed }

// Change number n is on `width` sheets in a row, beginning with number `n * stride`.
pub data Shape { name: Text, changes: Int, width: Int, stride: Int }

fn Shape.sheet_count(self) -> Int { (@changes - 1) * @stride + @width }
fn Shape.sheet(self, change: Int, markup: Int) -> Text { sheet_number(change * @stride + markup) }
fn sheet_number(n: Int) -> Text { "A-{n.zero_pad(30)}" }

data IssuedSheet { revision: Int }
data IssueList is Json { sheets: List<IssuedSheet> }

// Ann does everything but the checking. Returns the issue list's path and text.
fn work_through(shape: Shape, ann: web.Client, cy: web.Client) -> (Url, List<u8>) {
  Console.print(shape.name)
  project = new_project(ann, "ann")
  _ = call(ann, "PUT", "{project}/people/cy", `{"roles":["checker"]}`)

  sheets = List.filled_by(shape.sheet_count(), n => sheet_number(n))
  timed("register", () => add_sheets(ann, project, sheets))

  changes = timed("submit", () => tasks.map_index(shape.changes, 8, change => {
    body = change_body(List.filled_by(shape.width, markup => shape.sheet(change, markup)))
    text_in(call(ann, "POST", "{project}/changes", body, 201), "id")
  }))

  _ = call(ann, "POST", "{project}/changes", change_body(sheets[..1]), 409)
  _ = timed("list the changes", () => call(ann, "GET", "{project}/changes?limit=200"))
  _ = timed("list the groups", () => call(ann, "GET", "{project}/groups"))
  _ = timed("list the queue", () => call(ann, "GET", "{project}/queue?limit=200"))
  _ = timed("claim the next sheet", () => call(ann, "POST", "{project}/queue/claim"))
  _ = tasks.map(sheets, 32, sheet => { _ = call(ann, "POST", "{project}/sheets/{sheet}/claim") })
  _ = timed(
    "release every claim",
    () => call(ann, "PUT", "{project}/people/ann", `{"roles":["manager"]}`),
  )
  _ = call(ann, "PUT", "{project}/people/ann", `{"roles":["manager","drafter"]}`)
  _ = timed("draft", () => tasks.map(sheets, 32, sheet => {
    _ = call(ann, "POST", "{project}/sheets/{sheet}/claim")
    _ = call(ann, "POST", "{project}/sheets/{sheet}/hand-in")
  }))

  _ = timed("list the checks", () => call(cy, "GET", "{project}/checks?limit=200"))
  _ = timed("accept", () => tasks.map_index(shape.changes * shape.width, 32, n => {
    sheet = shape.sheet(n / shape.width, n % shape.width)
    _ = call(cy, "POST", "{project}/changes/{changes[n / shape.width]}/markups/{sheet}/accept")
  }))

  everything = json.object().put("sheets", sheets).finish()
  issued = timed("issue", () => call(ann, "POST", "{project}/issues", everything, 201))
  if json.decode<IssueList>(issued).sheets
      != List.filled(sheets.size, IssuedSheet { revision: 1 }) {
    panic("the sheets didn't all go out at revision 1")
  }

  _ = timed("list the issues", () => call(ann, "GET", "{project}/issues"))
  ("{project}/issues/1", issued)
}

pub fn run(shapes: [Shape]) {
  url = settings.url("URL") else panic("URL isn't set")
  var server = start()
  (ann, cy) = (sign_up(url, "ann"), sign_up(url, "cy"))
  issues = shapes.map(shape => work_through(shape, ann, cy))

  // The issues are really on the disk.
  _ = exec.stop(server, :kill, 0s)
  server = timed("restart", start)
  for (path, issued) in issues {
    if call(cy, "GET", path) != issued { panic("an issue list has changed") }
  }

  if exec.stop(server, :term, 10s) is not :exited(0) { panic("the server didn't stop cleanly") }
}
