// People can leave or change their password, and a manager can take their access away, while the
// server's memory is full. Scenes have no memory limit, so this needs the built server.
import exec
import web
import ./support/built {
  add_sheets, call, change_body, change_password, first_password, new_project, send, sign_up,
  with_server,
}

// Submits changes on these sheets until one is refused, and returns whether that was for memory.
fn submit_until_refused(engineer: web.Client, project: Url, sheets: [Text]) -> Bool {
  loop {
    reply = send(engineer, "POST", "{project}/changes", change_body(sheets))
    match reply.status {
      201 => {}
      409 => return false
      503 | 507 => return true  // The library sends 503 if a large body finds memory low.
      else => panic("a change got {reply.status}: {reply.body.utf8_lossy()}")
    }
  }
}

// Uses smaller and smaller changes, so that no room is left over.
fn fill_memory(stranger: web.Client, name: Str) {
  sheets = List.filled_by(100, n => Text("A-{n}"))
  projects = List.filled_by(10, _ => new_project(stranger, name))
  for project in projects { add_sheets(stranger, project, sheets) }
  for width in [100, 10, 1] {
    var is_full = false
    for project in projects {
      for some_sheets in sheets.chunks(width) {
        is_full = is_full or submit_until_refused(stranger, project, some_sheets)
      }
    }

    if not is_full { panic("memory didn't fill") }
  }
}

// A write with a key has its reply stored, so it adds data even if it shrinks a row.
fn with_key(api: web.Client, key: Str) -> web.Client {
  web.Client { ..api, headers: [("idempotency-key", key)] }
}

fn main() {
  with_server([exec.EnvVar { name: "STET_MEMORY", value: "200M" }], _ => {
    (ann, bo, cy) = (sign_up("ann"), sign_up("bo"), sign_up("cy"))
    project = new_project(ann, "ann")
    _ = call(ann, "PUT", "{project}/people/bo", `{"roles":["drafter","checker"]}`)
    _ = call(ann, "PUT", "{project}/people/cy", `{"roles":["checker"]}`)
    add_sheets(ann, project, ["A"])
    _ = call(ann, "POST", "{project}/changes", change_body(["A"]), 201)
    _ = call(bo, "POST", "{project}/sheets/A/claim")

    fill_memory(sign_up("zed"), "zed")
    _ = call(with_key(ann, "demote"), "PUT", "{project}/people/bo", `{"roles":["drafter"]}`)
    _ = call(bo, "GET", "{project}/checks", status: 403)
    _ = call(with_key(ann, "remove"), "DELETE", "{project}/people/bo", status: 204)
    _ = call(bo, "GET", "{project}/sheets", status: 404)
    _ = call(with_key(cy, "leave"), "DELETE", "{project}/people/cy", status: 204)
    _ = call(cy, "GET", "{project}/sheets", status: 404)

    _ = change_password(ann, first_password, "a fresh secret")
    _ = call(ann, "GET", "/projects", status: 401)
  })
}
