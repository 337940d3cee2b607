// Grows a change to 500 markups, one at a time, in a project that then has the largest backlog. Its
// instructions are the longest that there are in JSON, so it ends up larger than any submission.
import json
import ./support/built { call, sign_up, text_in, timed, with_server }
import ./support/project { Project, new_project }

fn add_markup(project: Project, change: Str, sheet: Str, status: u16 = 201) -> List<u8> {
  body = json.object().put("sheet", sheet).put("instruction", "\u{1}".repeat(2_000)).finish()
  call(project.owner, "POST", "{project.path}/changes/{change}/markups", body, status)
}

fn expect_refusal(project: Project, change: Str, sheet: Str, message: Str) {
  given = text_in(add_markup(project, change, sheet, 409), "message")
  if given != message { panic("the addition was refused with: {given}") }
}

fn main() {
  with_server(server => {
    ann = sign_up("ann")
    project = new_project(ann, "ann")
    sheets = List.filled_by(501, n => Text("A-{n.zero_pad(30)}"))
    project.add_sheets(sheets)

    // These leave room for 500 more markups.
    grid = project.submit(sheets[..1])
    for _ in 0..18 { _ = project.submit(sheets[..500]) }
    stair = project.submit(sheets[..499])

    // Under a cut-off of them all, each addition has the most to check.
    _ = project.cut_off(sheets[..1])
    timed("add 498", () => for sheet in sheets[1..499] { _ = add_markup(project, grid, sheet) })
    full = timed("add the last", () => add_markup(project, grid, sheets[499]))
    project.lift()

    expect_refusal(project, grid, sheets[500], "This change has too many markups.")
    _ = project.submit(sheets[500..])
    expect_refusal(project, stair, sheets[500], "This project has too many open markups.")
    _ = timed("list the changes", () => call(ann, "GET", "{project.path}/changes?limit=200"))

    server.kill_and_restart()
    if call(ann, "GET", "{project.path}/changes/{grid}") != full {
      panic("the change isn't as it was")
    }

    timed("withdraw", () => project.withdraw(grid))
  })
}
