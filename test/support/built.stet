// Helpers for the scripts that call the built server. A script is run in an empty folder, with the
// program's path in PROGRAM, a free port in PORT, and its address in URL.
import exec
import json { Json }
import settings
import web

data NewMarkup { sheet: Text, instruction: Text }
data NewChange is Json { title: Text, markups: List<NewMarkup> }

pub fn change_body(sheets: [Text], instruction_size: Size = 2_000) -> Text {
  markups = sheets.map(sheet => NewMarkup { sheet, instruction: "i".repeat(instruction_size) })
  json.encode(NewChange { title: "t".repeat(200), markups })
}

pub type Server { child: exec.Child, variables: List<exec.EnvVar> }

// Starts the server, runs the script, and then requires the server to stop cleanly.
pub fn with_server<E>(variables: List<exec.EnvVar> = [], script: fn(edit Server) fails E) {
  var server = Server { child: start(variables), variables }
  script(edit server)
  server.stop()
}

// Waits until the server says that it's ready.
fn start(variables: List<exec.EnvVar>) -> exec.Child {
  program = settings.program("PROGRAM") else panic("PROGRAM isn't set")
  options = exec.Start { output: :pipe, settings: variables, overrides: exec.any_environment() }
  :started(child) = exec.start(program, options) else panic("the server didn't start")
  if Exec.stream(child, :output)?.next() is none { panic("the server didn't start") }
  child
}

fn Server.stop(self) {
  if exec.stop(@child, :term, 10s) is not :exited(0) { panic("the server didn't stop cleanly") }
}

pub fn Server.restart(edit self) {
  @stop()
  @child = start(@variables)
}

// What's read after this was really on the disk.
pub fn Server.kill_and_restart(edit self) {
  _ = exec.stop(@child, :kill, 0s)
  @child = timed("restart", () => start(@variables))
}

fn server_url() -> Url { settings.url("URL") else panic("URL isn't set") }

pub fn stranger() -> web.Client { web.Client { site: web.site(server_url()) } }

pub fn send(api: web.Client, method: Str, path: Url, body: Str = "") -> web.Response {
  request = web.Request {
    method,
    body: if body.is_empty() { :empty } else { :bytes("application/json", body) },
  }

  :response(reply) = api.send(path, request) else panic("no reply to {method} {path}")
  reply
}

// Panics unless the reply has this status.
pub fn call(
  api: web.Client,
  method: Str,
  path: Url,
  body: Str = "",
  status: u16 = 200,
) -> List<u8> {
  reply = send(api, method, path, body)
  if reply.status != status {
    panic("{method} {path} got {reply.status}: {reply.body.utf8_lossy()}")
  }

  reply.body
}

pub fn text_in(reply: [u8], field: Str) -> Text { json.parse(reply).at(field).text() }

// One field of each item in a reply's list, as JSON.
pub fn column(reply: [u8], list: Str, field: Str) -> List<Text> {
  json.parse(reply).at(list).items().map(item => item.at(field).json())
}

// A client that sends the token in this reply.
pub fn signed_in(reply: [u8]) -> web.Client {
  web.Client { ..stranger(), auth: web.bearer_from_secret(text_in(reply, "token"), server_url()) }
}

pub const first_password = "a long password"

// `path` is "/join" or "/login".
pub fn send_login(path: Url, name: Str, password: Str, status: u16 = 200) -> List<u8> {
  body = json.object().put("name", name).put("password", password).finish()
  call(stranger(), "POST", path, body, status)
}

pub fn sign_up(name: Str) -> web.Client { signed_in(send_login("/join", name, first_password)) }

pub fn change_password(person: web.Client, from: Str, to: Str, status: u16 = 200) -> List<u8> {
  body = json.object().put("old_password", from).put("new_password", to).finish()
  call(person, "POST", "/password", body, status)
}

pub fn timed<T, E>(step: Str, work: fn() -> T fails E) -> T fails E {
  began = Clock.monotonic()
  done = work()
  Console.print("  {step}: {(Clock.monotonic() - began).ms()} ms")
  done
}
