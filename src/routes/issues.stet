// A manager issues finished groups, and everyone can read the issue lists.
import error
import json { Json }
import server/http { Created, Reply, Request, Response, SignedIn }
import server/verbs { Verbs }
import /src/core/issue { Issue, NotAccepted, NothingToIssue }
import /src/core/sheet { SheetNumber }
import /src/state { State, Viewer, database }
import ./paging { Paging }
import ./repeats { write_in }
import ./views { ChangeName, name_change }

pub fn add_routes(edit router: http.Router<Text>) {
  // These are enough to issue every sheet of a project at once.
  router.with(http.Options { max_body: 500_000, cpu: 10s }, group => {
    group.write("POST /projects/:project/issues", create)
  })

  router.read("GET /projects/:project/issues", list)
  router.read("GET /projects/:project/issues/:number", show)
}

type SheetNumbers = List<SheetNumber> where not it.is_empty(), "must name at least one sheet"

// Each sheet brings its whole group.
data NewIssue is Json { sheets: SheetNumbers }

fn create(caller: SignedIn<Text>, request: Request, project: Str, new: NewIssue) -> Response {
  write_in(project, request, caller, (state, tx) => {
    manager = state.actor(tx, project, :issue)
    sheets = new.sheets.map(sheet => Text(sheet))
    (number, issue) = state.issue_groups(manager, sheets, tx.now) catch refusal {
      fail match refusal {
        NothingToIssue(idle) => {
          problem = if state.has_open_changes_on(manager, sheets[idle.position]) {
            error.conflict("every change on that sheet is deferred", code: "nothing_to_issue")
          } else {
            error.conflict("no open change affects that sheet", code: "nothing_to_issue")
          }

          error.with_field(problem, "sheets[{idle.position}]")
        }
        NotAccepted(waiting) =>
          error.conflict("markups that are not yet accepted: {waiting.markups}", code: "not_ready")
      }
    }

    Created(show_issue(state, manager, number, issue)).respond()
  })
}

// `changes` has the ids of those that are new in this revision.
data IssuedSheet { number: Text, title: Text, revision: Int, changes: List<Text> }

data IssueView is Json {
  number: Int,
  issued_by: Text,
  issued_at: Moment,
  sheets: List<IssuedSheet>,
  changes: List<ChangeName>,
}

fn show_issue(state: State, viewer: Viewer, number: Int, issue: Issue) -> IssueView {
  var changes = List<ChangeName>(), ids_by_sheet = Map<Text, List<Text>>()
  for id in issue.changes {
    change = state.change(viewer, id) else panic("changes are never removed")
    changes.push(name_change(id, change))
    for sheet, _ in change.markups { ids_by_sheet.get_or_insert(sheet, []).push(id) }
  }

  var sheets = List<IssuedSheet>()
  for sheet, revision in issue.revisions {
    sheets.push(IssuedSheet {
      number: sheet,
      title: state.known_sheet(viewer, sheet).title,
      revision,
      changes: ids_by_sheet.get(sheet) else panic("a sheet is only issued for a change"),
    })
  }

  issued_by = state.name_of(viewer, issue.issued_by)
  IssueView { number, issued_by, issued_at: issue.issued_at, sheets, changes }
}

data IssueList is Json { issues: List<IssueView>, next: Text? }

fn list(caller: SignedIn<Text>, request: Request, project: Str, paging: Paging) -> IssueList {
  database.read(request, state => {
    viewer = state.viewer(caller, project)
    newest_first = state.issues_of(viewer).reversed()
    page = newest_first.page(paging.from, paging.limit, ((_, number), issue) => {
      show_issue(state, viewer, number, issue)
    })

    IssueList { issues: page.items, next: page.next }
  })
}

fn show(caller: SignedIn<Text>, request: Request, project: Str, number: Int) -> IssueView {
  database.read(request, state => {
    viewer = state.viewer(caller, project)
    show_issue(state, viewer, number, error.found(state.issue(viewer, number)))
  })
}
