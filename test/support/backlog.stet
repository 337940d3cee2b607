// Takes a backlog of 10,000 markups, the most that a project may have, through the built server
// from submission to issue, and prints how long each step took. It's run in an empty folder, with
// the program's path in PROGRAM, a free port in PORT, and its address in URL.
import exec
import json { Json }
import settings
import tasks
import web

// Change number n is on `width` sheets in a row, beginning with number `n * stride`.
pub data Shape { name: Text, changes: Int, width: Int, stride: Int }

fn Shape.sheet_count(self) -> Int { (@changes - 1) * @stride + @width }
fn Shape.sheet(self, change: Int, markup: Int) -> Text { sheet_number(change * @stride + markup) }
fn sheet_number(n: Int) -> Text { "A-{n.zero_pad(30)}" }

data NewMarkup { sheet: Text, instruction: Text }
data NewChange is Json { title: Text, markups: List<NewMarkup> }

fn change_body(sheets: [Text]) -> Text {
  markups = sheets.map(sheet => NewMarkup { sheet, instruction: "i".repeat(2_000) })
  json.encode(NewChange { title: "t".repeat(200), markups })
}

// Starts the server, and waits until it says that it's ready.
fn start() -> exec.Child {
  program = settings.program("PROGRAM") else panic("PROGRAM isn't set")
  options = exec.Start { output: :pipe, overrides: exec.any_environment() }
  :started(server) = exec.start(program, options) else panic("the server didn't start")
  if Exec.stream(server, :output)?.next() is none { panic("the server didn't start") }
  server
}

// Panics unless the reply has this status.
fn call(api: web.Client, method: Str, path: Url, body: Str = "", status: u16 = 200) -> List<u8> {
  request = web.Request {
    method,
    body: if body.is_empty() { :empty } else { :bytes("application/json", body) },
  }

  :response(reply) = api.send(path, request) else panic("no reply to {method} {path}")
  if reply.status != status {
    panic("{method} {path} got {reply.status}: {reply.body.utf8_lossy()}")
  }

  reply.body
}

fn text_in(reply: [u8], field: Str) -> Text { json.parse(reply).at(field).text() }

fn sign_up(url: Url, name: Str) -> web.Client {
  var api = web.Client { site: web.site(url) }
  login = json.object().put("name", name).put("password", "a long password").finish()
  api.auth = web.bearer_from_secret(text_in(call(api, "POST", "/join", login), "token"), url)
  api
}

fn timed<T, E>(step: Str, work: fn() -> T fails E) -> T fails E {
  began = Clock.monotonic()
  done = work()
  Console.print("  {step}: {(Clock.monotonic() - began).ms()} ms")
  done
}

data IssuedSheet { revision: Int }
data IssueList is Json { sheets: List<IssuedSheet> }

// Ann does everything but the checking. Returns the issue list's path and text.
fn work_through(shape: Shape, ann: web.Client, cy: web.Client) -> (Url, List<u8>) {
  Console.print(shape.name)
  id = text_in(call(ann, "POST", "/projects", `{"name":"Clinic"}`, 201), "id")
  project: Url = "/projects/{id}"
  _ = call(ann, "PUT", "{project}/people/ann", `{"roles":["manager","engineer","drafter"]}`)
  _ = call(ann, "PUT", "{project}/people/cy", `{"roles":["checker"]}`)

  sheets = List.filled_by(shape.sheet_count(), n => sheet_number(n))
  _ = timed("register", () => tasks.map(sheets, 32, sheet => {
    body = json.object().put("number", sheet).put("title", "t".repeat(200)).finish()
    _ = call(ann, "POST", "{project}/sheets", body, 201)
  }))

  changes = timed("submit", () => tasks.map_index(shape.changes, 8, change => {
    body = change_body(List.filled_by(shape.width, markup => shape.sheet(change, markup)))
    text_in(call(ann, "POST", "{project}/changes", body, 201), "id")
  }))

  _ = call(ann, "POST", "{project}/changes", change_body(sheets[..1]), 409)
  _ = timed("list the changes", () => call(ann, "GET", "{project}/changes?limit=200"))
  _ = timed("list the groups", () => call(ann, "GET", "{project}/groups"))
  _ = timed("list the queue", () => call(ann, "GET", "{project}/queue?limit=200"))
  _ = timed("claim the next sheet", () => call(ann, "POST", "{project}/queue/claim"))
  _ = tasks.map(sheets, 32, sheet => { _ = call(ann, "POST", "{project}/sheets/{sheet}/claim") })
  _ = timed(
    "release every claim",
    () => call(ann, "PUT", "{project}/people/ann", `{"roles":["manager"]}`),
  )
  _ = call(ann, "PUT", "{project}/people/ann", `{"roles":["manager","drafter"]}`)
  _ = timed("draft", () => tasks.map(sheets, 32, sheet => {
    _ = call(ann, "POST", "{project}/sheets/{sheet}/claim")
    _ = call(ann, "POST", "{project}/sheets/{sheet}/hand-in")
  }))

  _ = timed("list the checks", () => call(cy, "GET", "{project}/checks?limit=200"))
  _ = timed("accept", () => tasks.map_index(shape.changes * shape.width, 32, n => {
    sheet = shape.sheet(n / shape.width, n % shape.width)
    _ = call(cy, "POST", "{project}/changes/{changes[n / shape.width]}/markups/{sheet}/accept")
  }))

  everything = json.object().put("sheets", sheets).finish()
  issued = timed("issue", () => call(ann, "POST", "{project}/issues", everything, 201))
  if json.decode<IssueList>(issued).sheets
      != List.filled(sheets.size, IssuedSheet { revision: 1 }) {
    panic("the sheets didn't all go out at revision 1")
  }

  _ = timed("list the issues", () => call(ann, "GET", "{project}/issues"))
  ("{project}/issues/1", issued)
}

pub fn run(shapes: [Shape]) {
  url = settings.url("URL") else panic("URL isn't set")
  var server = start()
  (ann, cy) = (sign_up(url, "ann"), sign_up(url, "cy"))
  issues = shapes.map(shape => work_through(shape, ann, cy))

  // The issues are really on the disk.
  _ = exec.stop(server, :kill, 0s)
  server = timed("restart", start)
  for (path, issued) in issues {
    if call(cy, "GET", path) != issued { panic("an issue list has changed") }
  }

  if exec.stop(server, :term, 10s) is not :exited(0) { panic("the server didn't stop cleanly") }
}
