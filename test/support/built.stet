// Helpers for the scripts that call the built server. A script is run in an empty folder, with the
// program's path in PROGRAM, a free port in PORT, and its address in URL.
import exec
import json { Json }
import settings
import tasks
import web

data NewMarkup { sheet: Text, instruction: Text }
data NewChange is Json { title: Text, markups: List<NewMarkup> }

pub fn change_body(sheets: [Text], instruction_size: Size = 2_000) -> Text {
  markups = sheets.map(sheet => NewMarkup { sheet, instruction: "i".repeat(instruction_size) })
  json.encode(NewChange { title: "t".repeat(200), markups })
}

// Starts the server, and waits until it says that it's ready.
pub fn start(variables: List<exec.EnvVar> = []) -> exec.Child {
  program = settings.program("PROGRAM") else panic("PROGRAM isn't set")
  options = exec.Start { output: :pipe, settings: variables, overrides: exec.any_environment() }
  :started(server) = exec.start(program, options) else panic("the server didn't start")
  if Exec.stream(server, :output)?.next() is none { panic("the server didn't start") }
  server
}

pub fn send(api: web.Client, method: Str, path: Url, body: Str = "") -> web.Response {
  request = web.Request {
    method,
    body: if body.is_empty() { :empty } else { :bytes("application/json", body) },
  }

  :response(reply) = api.send(path, request) else panic("no reply to {method} {path}")
  reply
}

// Panics unless the reply has this status.
pub fn call(
  api: web.Client,
  method: Str,
  path: Url,
  body: Str = "",
  status: u16 = 200,
) -> List<u8> {
  reply = send(api, method, path, body)
  if reply.status != status {
    panic("{method} {path} got {reply.status}: {reply.body.utf8_lossy()}")
  }

  reply.body
}

pub fn text_in(reply: [u8], field: Str) -> Text { json.parse(reply).at(field).text() }

// A client that sends the token in this reply.
pub fn signed_in(url: Url, reply: [u8]) -> web.Client {
  web.Client { site: web.site(url), auth: web.bearer_from_secret(text_in(reply, "token"), url) }
}

pub fn sign_up(url: Url, name: Str) -> web.Client {
  login = json.object().put("name", name).put("password", "a long password").finish()
  signed_in(url, call(web.Client { site: web.site(url) }, "POST", "/join", login))
}

// Returns the path of a new project, in which its creator does everything but the checking.
pub fn new_project(creator: web.Client, name: Str) -> Url {
  id = text_in(call(creator, "POST", "/projects", `{"name":"Clinic"}`, 201), "id")
  project: Url = "/projects/{id}"
  _ = call(creator, "PUT", "{project}/people/{name}", `{"roles":["manager","engineer","drafter"]}`)
  project
}

pub fn add_sheets(manager: web.Client, project: Url, sheets: [Text]) {
  _ = tasks.map(sheets, 32, sheet => {
    body = json.object().put("number", sheet).put("title", "t".repeat(200)).finish()
    _ = call(manager, "POST", "{project}/sheets", body, 201)
  })
}

pub fn timed<T, E>(step: Str, work: fn() -> T fails E) -> T fails E {
  began = Clock.monotonic()
  done = work()
  Console.print("  {step}: {(Clock.monotonic() - began).ms()} ms")
  done
}
