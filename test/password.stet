// The owner's case of changing a password while holding a sheet.
import ./support/built {
  call, change_password, first_password, send_login, sign_up, signed_in, stranger, text_in,
  with_server,
}
import ./support/project { new_project }

fn main() {
  with_server(server => {
    project = new_project(sign_up("ann"), "ann")
    dee = project.hire("dee", ["drafter"])
    project.add_sheets(["Z"])
    _ = project.submit(["Z"])
    _ = project.claim_next(dee)

    (first, second) = (first_password, "a fresh secret")
    earlier = [dee, signed_in(send_login("/login", "dee", first))]
    _ = change_password(stranger(), first, second, 401)
    if text_in(change_password(earlier[0], "a wrong password", second, 403), "error")
        != "bad_password" {
      panic("a wrong password got another refusal")
    }

    _ = change_password(earlier[0], first, "short", 400)
    for session in earlier { _ = call(session, "GET", "/projects") }
    renewed = signed_in(change_password(earlier[0], first, second))

    server.kill_and_restart()
    for session in earlier { _ = call(session, "GET", "/projects", status: 401) }
    _ = send_login("/login", "dee", first, 401)
    for session in [renewed, signed_in(send_login("/login", "dee", second))] {
      if text_in(call(session, "GET", "{project.path}/sheets/Z"), "held_by") != "dee" {
        panic("dee no longer holds Z")
      }
    }
  })
}
