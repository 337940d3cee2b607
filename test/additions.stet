// Grows a change to 500 markups, one at a time, in a project that then has the largest backlog. Its
// instructions are the longest that there are in JSON, so it ends up larger than any submission.
import json
import web
import ./support/built {
  add_sheets, call, change_body, new_project, sign_up, text_in, timed, with_server,
}

fn add_markup(engineer: web.Client, change: Url, sheet: Str, status: u16) -> List<u8> {
  body = json.object().put("sheet", sheet).put("instruction", "\u{1}".repeat(2_000)).finish()
  call(engineer, "POST", "{change}/markups", body, status)
}

fn submit(engineer: web.Client, project: Url, sheets: [Text]) -> Url {
  id = text_in(call(engineer, "POST", "{project}/changes", change_body(sheets), 201), "id")
  "{project}/changes/{id}"
}

fn expect_refusal(engineer: web.Client, change: Url, sheet: Str, message: Str) {
  given = text_in(add_markup(engineer, change, sheet, 409), "message")
  if given != message { panic("the addition was refused with: {given}") }
}

fn main() {
  with_server(server => {
    ann = sign_up("ann")
    project = new_project(ann, "ann")
    sheets = List.filled_by(501, n => Text("A-{n.zero_pad(30)}"))
    add_sheets(ann, project, sheets)

    // These leave room for 500 more markups.
    grid = submit(ann, project, sheets[..1])
    for _ in 0..18 { _ = submit(ann, project, sheets[..500]) }
    stair = submit(ann, project, sheets[..499])

    // Under a cut-off of them all, each addition has the most to check.
    _ = call(
      ann,
      "POST",
      "{project}/cut-off",
      json.object().put("sheets", sheets[..1]).finish(),
      201,
    )
    timed("add 498", () => for sheet in sheets[1..499] { _ = add_markup(ann, grid, sheet, 201) })
    full = timed("add the last", () => add_markup(ann, grid, sheets[499], 201))
    _ = call(ann, "DELETE", "{project}/cut-off", status: 204)

    expect_refusal(ann, grid, sheets[500], "This change has too many markups.")
    _ = submit(ann, project, sheets[500..])
    expect_refusal(ann, stair, sheets[500], "This project has too many open markups.")
    _ = timed("list the changes", () => call(ann, "GET", "{project}/changes?limit=200"))

    server.kill_and_restart()
    if call(ann, "GET", grid) != full { panic("the change isn't as it was") }
    _ = timed("withdraw", () => call(ann, "POST", "{grid}/withdraw"))
  })
}
