// Brings a project on the built server to its limit of 100,000 takeovers.
import tasks
import web
import ./built { call, sign_up, timed }
import ./project { Project, new_project }

// The `drafters` are d1 to d12, and the `shared_sheets` are S1 to S19.
pub data Team { project: Project, drafters: List<web.Client>, shared_sheets: List<Text> }

pub fn new_team(other_sheets: List<Text>) -> Team {
  project = new_project(sign_up("ann"), "ann")
  shared_sheets = List.filled_by(19, n => Text("S{n + 1}"))
  project.add_sheets(shared_sheets + other_sheets)
  drafters = List.filled_by(12, n => project.hire("d{n + 1}", ["drafter"]))
  Team { project, drafters, shared_sheets }
}

// Submits the same short change this many times, and returns the ids.
pub fn Team.submit(self, count: Size, sheets: [Text]) -> List<Text> {
  List.filled_by(count, _ => @project.submit(sheets, instruction_size: 20))
}

pub fn Team.claim_and_release(self, drafter: web.Client, sheet: Str) {
  for verb in ["claim", "release"] { _ = @project.on_sheet(drafter, verb, sheet) }
}

// Each of the shared sheets has to have 500 markups that nobody has claimed.
pub fn Team.reach_limit(self) {
  timed(
    "reach the limit",
    () => for n, drafter in @drafters {
      sheets = @shared_sheets.first_items(if n < 11 { 19 } else { 10 })
      _ = tasks.map(sheets, 4, sheet => @claim_and_release(drafter, sheet))
    },
  )
}

pub fn expect_limit(drafter: web.Client, path: Url) {
  refusal = timed("refuse a claim", () => call(drafter, "POST", path, status: 409))
  if refusal.utf8_lossy()
      != `{"error":"conflict","message":"This project's open markups have changed hands too many times."}` {
    panic("the claim was refused with {refusal.utf8_lossy()}")
  }
}
