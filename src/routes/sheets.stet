// The register of a project's sheets. A change can only name sheets that are in it, since a
// misspelled number would hide an overlap.
import error
import json { Json }
import server/http { Created, Reply, Request, Response, SignedIn }
import server/verbs { Verbs }
import /src/core/sheet { Sheet, SheetNumber }
import /src/core/words { Title }
import /src/state { State, Viewer, database }
import ./paging { Paging }
import ./repeats { write_in }
import ./views { SheetView, holder_name, show_sheet }

pub fn add_routes(edit router: http.Router<Text>) {
  router.write("POST /projects/:project/sheets", add)
  router.read("GET /projects/:project/sheets", list)
  router.read("GET /projects/:project/sheets/:number", show)
  router.write("DELETE /projects/:project/sheets/:number", remove)
}

// A sheet that was issued before it came here begins at the revision that it had reached.
type FirstRevision = Int where 0 <= it <= 1_000_000

data NewSheet is Json { number: SheetNumber, title: Title, revision: FirstRevision = 0 }
data SheetSummary is Json { number: Text, title: Text, revision: Int, held_by: Text? }
data SheetList is Json { sheets: List<SheetSummary>, next: Text? }

fn summarize(state: State, viewer: Viewer, number: Str, sheet: Sheet) -> SheetSummary {
  held_by = holder_name(state, viewer, sheet)
  SheetSummary { number, title: sheet.title, revision: sheet.revision, held_by }
}

fn add(caller: SignedIn<Text>, request: Request, project: Str, new: NewSheet) -> Response {
  write_in(project, request, caller, (state, tx) => {
    viewer = state.actor(tx, project, :add_sheet)
    if state.sheet(viewer, new.number) is not none {
      fail error.conflict("there's already a sheet with that number", code: "sheet_exists")
    }

    sheet = Sheet { title: new.title, revision: new.revision }
    state.put_sheet(viewer, new.number, sheet)
    Created(summarize(state, viewer, new.number, sheet)).respond()
  })
}

fn list(caller: SignedIn<Text>, request: Request, project: Str, paging: Paging) -> SheetList {
  database.read(request, state => {
    viewer = state.viewer(caller, project)
    rows = state.sheets_of(viewer)
    page = rows.page(paging.from, paging.limit, ((_, number), sheet) => {
      summarize(state, viewer, number, sheet)
    })

    SheetList { sheets: page.items, next: page.next }
  })
}

fn show(caller: SignedIn<Text>, request: Request, project: Str, number: Str) -> SheetView {
  database.read(request, state => {
    viewer = state.viewer(caller, project)
    show_sheet(state, viewer, number, error.found(state.sheet(viewer, number)))
  })
}

fn remove(caller: SignedIn<Text>, request: Request, project: Str, number: Str) -> Response {
  write_in(project, request, caller, (state, tx) => {
    viewer = state.actor(tx, project, :remove_sheet)
    sheet = error.found(state.sheet(viewer, number))
    if state.was_named(viewer, number) {
      fail error.conflict("a change has named this sheet", code: "sheet_in_use")
    }

    if sheet.holder is not none { panic("only a sheet with markups can be claimed") }
    state.remove_sheet(viewer, number)
    http.empty(204)
  })
}
