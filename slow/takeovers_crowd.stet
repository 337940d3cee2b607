// Passes sheets from drafter to drafter until the server refuses, or a whole project's people have
// had a turn. Each is recorded on every markup that they claim, and the work still has to go out.
// It takes about four minutes.
import tasks
import web
import /test/support/built { send, sign_up, timed, with_server }
import /test/support/project { Project, new_project }

// Every change is on every sheet. `turns` is how many drafters get to claim them all.
data Pile { changes: Int, sheets: Int, turns: Int }

data Crowd { manager: web.Client, checker: web.Client, drafters: List<web.Client> }

// Returns how many drafters claimed every sheet.
fn pass_around(crowd: Crowd, project: Project, sheets: [Text]) -> Int {
  for turn, drafter in crowd.drafters {
    project.set_roles("d{turn}", ["drafter"])
    for sheet in sheets {
      reply = send(drafter, "POST", "{project.path}/sheets/{sheet}/claim")
      if reply.status == 409 { return turn }
      if reply.status != 200 {
        panic("turn {turn} got {reply.status}: {reply.body.utf8_lossy()}")
      }

      _ = project.on_sheet(drafter, "release", sheet)
    }
  }

  crowd.drafters.size
}

fn work_through(pile: Pile, crowd: Crowd) {
  Console.print("{pile.changes} changes on {pile.sheets.with_noun("sheet", "sheets")}")
  project = new_project(crowd.manager, "ann")
  project.set_roles("cy", ["checker"])
  sheets = List.filled_by(pile.sheets, n => Text("A-{n}"))
  project.add_sheets(sheets)
  changes = List.filled_by(pile.changes, _ => project.submit(sheets))

  turns = timed("pass them around", () => pass_around(crowd, project, sheets))
  if turns != pile.turns { panic("{turns} drafters had a turn, and not {pile.turns}") }

  _ = timed("cut off", () => project.cut_off(changes: changes[..1]))
  timed("lift", () => project.lift())
  timed("draft", () => for sheet in sheets { project.draft(crowd.drafters[0], sheet) })
  _ = timed("accept", () => tasks.map(changes, 8, change => {
    for sheet in sheets { project.accept(crowd.checker, change, sheet) }
  }))

  _ = timed("issue", () => project.issue(sheets))
}

fn main() {
  with_server(server => {
    var drafters = List<web.Client>()
    for n in 0..998 {
      // One address can sign up 600 accounts at a time, and a restart begins that count again.
      if n == 500 { server.restart() }
      drafters.push(sign_up("d{n}"))
    }

    crowd = Crowd { manager: sign_up("ann"), checker: sign_up("cy"), drafters }
    work_through(Pile { changes: 500, sheets: 1, turns: 201 }, crowd)
    work_through(Pile { changes: 500, sheets: 20, turns: 11 }, crowd)
    work_through(Pile { changes: 100, sheets: 1, turns: 998 }, crowd)
  })
}
