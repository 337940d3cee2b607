// Passes sheets from drafter to drafter until the server refuses, or a whole project's people have
// had a turn. Each is recorded on every markup that they claim, and the work still has to go out.
// It takes about four minutes.
import json
import tasks
import web
import /test/support/built {
  add_sheets, call, change_body, new_project, send, sign_up, text_in, timed, with_server,
}

// Every change is on every sheet. `turns` is how many drafters get to claim them all.
data Pile { changes: Int, sheets: Int, turns: Int }

data Crowd { manager: web.Client, checker: web.Client, drafters: List<web.Client> }

// Returns how many drafters claimed every sheet.
fn pass_around(crowd: Crowd, project: Url, sheets: [Text]) -> Int {
  for turn, drafter in crowd.drafters {
    _ = call(crowd.manager, "PUT", "{project}/people/d{turn}", `{"roles":["drafter"]}`)
    for sheet in sheets {
      reply = send(drafter, "POST", "{project}/sheets/{sheet}/claim")
      if reply.status == 409 { return turn }
      if reply.status != 200 {
        panic("turn {turn} got {reply.status}: {reply.body.utf8_lossy()}")
      }

      _ = call(drafter, "POST", "{project}/sheets/{sheet}/release")
    }
  }

  crowd.drafters.size
}

fn work_through(pile: Pile, crowd: Crowd) {
  Console.print("{pile.changes} changes on {pile.sheets.with_noun("sheet", "sheets")}")
  project = new_project(crowd.manager, "ann")
  _ = call(crowd.manager, "PUT", "{project}/people/cy", `{"roles":["checker"]}`)
  sheets = List.filled_by(pile.sheets, n => Text("A-{n}"))
  add_sheets(crowd.manager, project, sheets)
  changes = List.filled_by(pile.changes, _ => {
    text_in(call(crowd.manager, "POST", "{project}/changes", change_body(sheets), 201), "id")
  })

  turns = timed("pass them around", () => pass_around(crowd, project, sheets))
  if turns != pile.turns { panic("{turns} drafters had a turn, and not {pile.turns}") }

  first = json.object().put("changes", changes[..1]).finish()
  _ = timed("cut off", () => call(crowd.manager, "POST", "{project}/cut-off", first, 201))
  _ = timed("lift", () => call(crowd.manager, "DELETE", "{project}/cut-off", status: 204))

  timed(
    "draft",
    () => for sheet in sheets {
      _ = call(crowd.drafters[0], "POST", "{project}/sheets/{sheet}/claim")
      _ = call(crowd.drafters[0], "POST", "{project}/sheets/{sheet}/hand-in")
    },
  )

  _ = timed(
    "accept",
    () => tasks.map(
      changes,
      8,
      change => for sheet in sheets {
        _ = call(crowd.checker, "POST", "{project}/changes/{change}/markups/{sheet}/accept")
      },
    ),
  )

  everything = json.object().put("sheets", sheets).finish()
  _ = timed("issue", () => call(crowd.manager, "POST", "{project}/issues", everything, 201))
}

fn main() {
  with_server(server => {
    var drafters = List<web.Client>()
    for n in 0..998 {
      // One address can sign up 600 accounts at a time, and a restart begins that count again.
      if n == 500 { server.restart() }
      drafters.push(sign_up("d{n}"))
    }

    crowd = Crowd { manager: sign_up("ann"), checker: sign_up("cy"), drafters }
    work_through(Pile { changes: 500, sheets: 1, turns: 201 }, crowd)
    work_through(Pile { changes: 500, sheets: 20, turns: 11 }, crowd)
    work_through(Pile { changes: 100, sheets: 1, turns: 998 }, crowd)
  })
}
