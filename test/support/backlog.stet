// A backlog of 10,000 markups, the most that a project may have, on the built server. Each script
// says what's done with it, and each step prints how long it took.
import tasks
import web
import ./built { call, change_body, column, sign_up, timed, with_server }
import ./project { Project, new_project }

// Change number n is on `width` sheets in a row, beginning with number `n * stride`.
pub data Shape { name: Text, changes: Int, width: Int, stride: Int }

fn sheet_number(n: Int) -> Text { "A-{n.zero_pad(30)}" }

fn Shape.sheet(self, change: Int, markup: Int) -> Text { sheet_number(change * @stride + markup) }

pub fn Shape.sheets_of(self, change: Int) -> List<Text> {
  List.filled_by(@width, markup => @sheet(change, markup))
}

// The project's owner does everything but the checking. `changes` has the changes' ids, in order.
pub data Backlog {
  shape: Shape,
  project: Project,
  checker: web.Client,
  sheets: List<Text>,
  changes: List<Text>,
}

// A reply that has to read the same once the server has been killed.
pub data Outcome { path: Url, reply: List<u8> }

// Submits a backlog of each shape in a project of its own, and passes it to `work`.
pub fn with_each<E>(shapes: [Shape], work: fn(Backlog) -> Outcome fails E) {
  with_server(server => {
    (ann, cy) = (sign_up("ann"), sign_up("cy"))
    outcomes = shapes.map(shape => work(submit(shape, ann, cy)))

    server.kill_and_restart()
    for Outcome { path, reply } in outcomes {
      if call(cy, "GET", path) != reply { panic("{path} has changed") }
    }
  })
}

fn submit(shape: Shape, ann: web.Client, cy: web.Client) -> Backlog {
  Console.print(shape.name)
  project = new_project(ann, "ann")
  project.set_roles("cy", ["checker"])

  sheets = List.filled_by((shape.changes - 1) * shape.stride + shape.width, n => sheet_number(n))
  timed("register", () => project.add_sheets(sheets))
  changes = timed("submit", () => {
    tasks.map_index(shape.changes, 8, change => project.submit(shape.sheets_of(change)))
  })

  // There's no room for another markup.
  _ = call(ann, "POST", "{project.path}/changes", change_body(sheets[..1]), 409)
  Backlog { shape, project, checker: cy, sheets, changes }
}

pub fn Backlog.read(self, route: Str, limit: Int? = none) -> List<u8> {
  path: Url = "{@project.path}/{route}"
  url: Url = if limit is some(most) { "{path}?limit={most}" } else { path }
  timed("read {route}", () => call(@project.owner, "GET", url))
}

pub fn Backlog.claim_next(self) {
  _ = timed("claim the next sheet", () => @project.claim_next(@project.owner))
}

pub fn Backlog.cut_off(self, sheets: [Text] = [], changes: [Text]) -> List<u8> {
  timed("cut off", () => @project.cut_off(sheets, changes))
}

pub fn Backlog.lift(self) { timed("lift", () => @project.lift()) }

// Gets every markup accepted, and tries the heaviest reads, release and cut-off on the way.
pub fn Backlog.get_ready(self) {
  _ = (@read("changes", limit: 200), @read("groups"), @read("queue", limit: 200))
  @claim_next()
  _ = tasks.map(@sheets, 32, sheet => { _ = @project.on_sheet(@project.owner, "claim", sheet) })
  timed("release every claim", () => @project.set_roles("ann", ["manager"]))
  @project.set_roles("ann", ["manager", "drafter"])
  @draft_and_accept(round: 0)

  // Every change has been begun, so the first brings its whole group.
  _ = @cut_off(changes: @changes[..1])
  @lift()
}

pub fn Backlog.draft_and_accept(self, round: Int) {
  _ = timed("draft", () => tasks.map(@sheets, 32, sheet => @project.draft(@project.owner, sheet)))
  _ = timed("read checks", () => call(@checker, "GET", "{@project.path}/checks?limit=200"))
  _ = timed("accept", () => tasks.map_index(@shape.changes * @shape.width, 32, n => {
    (change, markup) = (n / @shape.width, n % @shape.width)
    @project.accept(@checker, @changes[change], @shape.sheet(change, markup), round)
  }))
}

pub fn Backlog.issue_everything(self) -> Outcome {
  issued = timed("issue", () => @project.issue(@sheets))
  if column(issued, "sheets", "revision") != List.filled(@sheets.size, Text("1")) {
    panic("the sheets didn't all go out at revision 1")
  }

  _ = @read("issues")
  Outcome { path: "{@project.path}/issues/1", reply: issued }
}
