// People can leave or change their password, and a manager can take their access away, while the
// server's memory is full. Scenes have no memory limit, so this needs the built server.
import exec
import web
import ./support/built {
  call, change_body, change_password, first_password, send, sign_up, with_server,
}
import ./support/project { Project, new_project }

// Submits changes on these sheets until one is refused, and returns whether that was for memory.
fn submit_until_refused(project: Project, sheets: [Text]) -> Bool {
  loop {
    reply = send(project.owner, "POST", "{project.path}/changes", change_body(sheets))
    match reply.status {
      201 => {}
      409 => return false
      503 | 507 => return true  // The library sends 503 if a large body finds memory low.
      else => panic("a change got {reply.status}: {reply.body.utf8_lossy()}")
    }
  }
}

// Uses smaller and smaller changes, so that no room is left over.
fn fill_memory(stranger: web.Client, name: Str) {
  sheets = List.filled_by(100, n => Text("A-{n}"))
  projects = List.filled_by(10, _ => new_project(stranger, name))
  for project in projects { project.add_sheets(sheets) }
  for width in [100, 10, 1] {
    var is_full = false
    for project in projects {
      for some_sheets in sheets.chunks(width) {
        is_full = is_full or submit_until_refused(project, some_sheets)
      }
    }

    if not is_full { panic("memory didn't fill") }
  }
}

// A write with a key has its reply stored, so it adds data even if it shrinks a row.
fn with_key(api: web.Client, key: Str) -> web.Client {
  web.Client { ..api, headers: [("idempotency-key", key)] }
}

fn main() {
  with_server([exec.EnvVar { name: "STET_MEMORY", value: "200M" }], _ => {
    ann = sign_up("ann")
    project = new_project(ann, "ann")
    (bo, cy) = (project.hire("bo", ["drafter", "checker"]), project.hire("cy", ["checker"]))
    project.add_sheets(["A"])
    _ = project.submit(["A"])
    _ = project.on_sheet(bo, "claim", "A")

    fill_memory(sign_up("zed"), "zed")
    _ = call(with_key(ann, "demote"), "PUT", "{project.path}/people/bo", `{"roles":["drafter"]}`)
    _ = call(bo, "GET", "{project.path}/checks", status: 403)
    _ = call(with_key(ann, "remove"), "DELETE", "{project.path}/people/bo", status: 204)
    _ = call(bo, "GET", "{project.path}/sheets", status: 404)
    _ = call(with_key(cy, "leave"), "DELETE", "{project.path}/people/cy", status: 204)
    _ = call(cy, "GET", "{project.path}/sheets", status: 404)

    _ = change_password(ann, first_password, "a fresh secret")
    _ = call(ann, "GET", "/projects", status: 401)
  })
}
