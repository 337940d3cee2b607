// Takes a backlog of 10,000 markups, the most that a project may have, through the built server
// from submission to issue or back-out, and prints how long each step took.
import json { Json }
import tasks
import web
import ./built { add_sheets, call, change_body, new_project, sign_up, text_in, timed, with_server }

// Change number n is on `width` sheets in a row, beginning with number `n * stride`. If the
// backlog `is_dropped`, every change is backed out once it has been accepted. If it `is_cut_off`,
// its last change goes out by itself, and then a cut-off of the rest has to outlast a restart.
pub data Shape {
  name: Text,
  changes: Int,
  width: Int,
  stride: Int,
  is_dropped: Bool = false,
  is_cut_off: Bool = false,
}

fn Shape.sheet_count(self) -> Int { (@changes - 1) * @stride + @width }
fn Shape.sheets(self) -> List<Text> { List.filled_by(@sheet_count(), n => sheet_number(n)) }
fn Shape.sheet(self, change: Int, markup: Int) -> Text { sheet_number(change * @stride + markup) }
fn sheet_number(n: Int) -> Text { "A-{n.zero_pad(30)}" }

data IssuedSheet { revision: Int }
data IssueList is Json { sheets: List<IssuedSheet> }

fn draft_and_accept(
  shape: Shape,
  ann: web.Client,
  cy: web.Client,
  project: Url,
  changes: [Text],
  round: Int,
) {
  sheets = shape.sheets()
  _ = timed("draft", () => tasks.map(sheets, 32, sheet => {
    _ = call(ann, "POST", "{project}/sheets/{sheet}/claim")
    _ = call(ann, "POST", "{project}/sheets/{sheet}/hand-in")
  }))

  _ = timed("list the checks", () => call(cy, "GET", "{project}/checks?limit=200"))
  _ = timed("accept", () => tasks.map_index(shape.changes * shape.width, 32, n => {
    sheet = shape.sheet(n / shape.width, n % shape.width)
    change = changes[n / shape.width]
    _ = call(cy, "POST", "{project}/changes/{change}/markups/{sheet}/accept?round={round}")
  }))
}

fn back_out(
  shape: Shape,
  ann: web.Client,
  cy: web.Client,
  project: Url,
  changes: [Text],
) -> (Url, List<u8>) {
  _ = timed("withdraw", () => tasks.map(changes, 8, change => {
    _ = call(ann, "POST", "{project}/changes/{change}/withdraw")
  }))

  draft_and_accept(shape, ann, cy, project, changes, round: 1)
  if json.parse(call(ann, "GET", "{project}/groups")).at("groups").json() != "[]" {
    panic("the changes weren't all backed out")
  }

  last: Url = "{project}/changes/{changes[changes.size - 1]}"
  (last, call(ann, "GET", last))
}

fn count_in(reply: [u8], list: Str) -> Int { json.parse(reply).at(list).items().count() }

fn cut_off(ann: web.Client, project: Url, sheets: [Text], changes: [Text]) -> List<u8> {
  body = json.object().put("sheets", sheets).put("changes", changes).finish()
  timed("cut off", () => call(ann, "POST", "{project}/cut-off", body, 201))
}

// Issues the last change past those that it defers. It's the last so that their closed sheets come
// late in their lists.
fn issue_last(shape: Shape, ann: web.Client, cy: web.Client, project: Url, changes: [Text]) {
  last = changes.size - 1
  made = cut_off(ann, project, [], changes[last..])
  overlaps = List.filled_by(last, n => (last - n) * shape.stride < shape.width)
  if count_in(made, "deferred") != overlaps.count(does => does) {
    panic("the wrong changes were deferred")
  }

  for list in ["cut-off", "groups", "queue", "changes"] {
    _ = timed("read {list}", () => call(ann, "GET", "{project}/{list}"))
  }

  _ = timed("claim the next sheet", () => call(ann, "POST", "{project}/queue/claim"))
  sheets = List.filled_by(shape.width, markup => shape.sheet(last, markup))
  timed(
    "draft and accept",
    () => for sheet in sheets {
      _ = call(ann, "POST", "{project}/sheets/{sheet}/claim")
      _ = call(ann, "POST", "{project}/sheets/{sheet}/hand-in")
      _ = call(cy, "POST", "{project}/changes/{changes[last]}/markups/{sheet}/accept")
    },
  )

  body = json.object().put("sheets", sheets).finish()
  issued = timed("issue", () => call(ann, "POST", "{project}/issues", body, 201))
  if count_in(issued, "changes") != 1 { panic("the change didn't go out by itself") }
  _ = call(ann, "GET", "{project}/cut-off", status: 404)
}

fn cut_off_in_turns(
  shape: Shape,
  ann: web.Client,
  cy: web.Client,
  project: Url,
  changes: [Text],
) -> (Url, List<u8>) {
  if count_in(cut_off(ann, project, shape.sheets(), changes), "changes") != changes.size {
    panic("a change was left out")
  }

  for list in ["cut-off", "groups", "queue"] {
    _ = timed("read {list}", () => call(ann, "GET", "{project}/{list}"))
  }

  _ = timed("lift", () => call(ann, "DELETE", "{project}/cut-off", status: 204))
  issue_last(shape, ann, cy, project, changes)
  ("{project}/cut-off", cut_off(ann, project, [], changes[..changes.size - 1]))
}

// Ann does everything but the checking. Returns the path and text of something that has to last.
fn work_through(shape: Shape, ann: web.Client, cy: web.Client) -> (Url, List<u8>) {
  Console.print(shape.name)
  project = new_project(ann, "ann")
  _ = call(ann, "PUT", "{project}/people/cy", `{"roles":["checker"]}`)

  sheets = shape.sheets()
  timed("register", () => add_sheets(ann, project, sheets))

  changes = timed("submit", () => tasks.map_index(shape.changes, 8, change => {
    body = change_body(List.filled_by(shape.width, markup => shape.sheet(change, markup)))
    text_in(call(ann, "POST", "{project}/changes", body, 201), "id")
  }))

  _ = call(ann, "POST", "{project}/changes", change_body(sheets[..1]), 409)
  if shape.is_cut_off { return cut_off_in_turns(shape, ann, cy, project, changes) }

  _ = timed("list the changes", () => call(ann, "GET", "{project}/changes?limit=200"))
  _ = timed("list the groups", () => call(ann, "GET", "{project}/groups"))
  _ = timed("list the queue", () => call(ann, "GET", "{project}/queue?limit=200"))
  _ = timed("claim the next sheet", () => call(ann, "POST", "{project}/queue/claim"))
  _ = tasks.map(sheets, 32, sheet => { _ = call(ann, "POST", "{project}/sheets/{sheet}/claim") })
  _ = timed(
    "release every claim",
    () => call(ann, "PUT", "{project}/people/ann", `{"roles":["manager"]}`),
  )
  _ = call(ann, "PUT", "{project}/people/ann", `{"roles":["manager","drafter"]}`)
  draft_and_accept(shape, ann, cy, project, changes, round: 0)

  // Every change has been begun, so the first brings its whole group.
  _ = cut_off(ann, project, [], changes[..1])
  _ = timed("lift", () => call(ann, "DELETE", "{project}/cut-off", status: 204))
  if shape.is_dropped { return back_out(shape, ann, cy, project, changes) }

  everything = json.object().put("sheets", sheets).finish()
  issued = timed("issue", () => call(ann, "POST", "{project}/issues", everything, 201))
  if json.decode<IssueList>(issued).sheets
      != List.filled(sheets.size, IssuedSheet { revision: 1 }) {
    panic("the sheets didn't all go out at revision 1")
  }

  _ = timed("list the issues", () => call(ann, "GET", "{project}/issues"))
  ("{project}/issues/1", issued)
}

pub fn run(shapes: [Shape]) {
  with_server(server => {
    (ann, cy) = (sign_up("ann"), sign_up("cy"))
    results = shapes.map(shape => work_through(shape, ann, cy))

    server.kill_and_restart()
    for (path, text) in results {
      if call(cy, "GET", path) != text { panic("{path} has changed") }
    }
  })
}
