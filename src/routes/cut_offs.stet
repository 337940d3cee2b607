// A manager cuts off some changes, so that they go out next while the others on their sheets wait.
import error
import json { Json }
import server/http { Created, Reply, Request, Response, SignedIn }
import server/verbs { Verbs }
import /src/core/sheet { SheetNumber }
import /src/core/steering { Progress, progress_by_sheet }
import /src/state { State, Viewer, database }
import ./repeats { write_in }
import ./views { ChangeName, holder_name, name_change }

pub fn add_routes(edit router: http.Router<Text>) {
  // These are enough to name every sheet and every open change of a project at once.
  router.with(http.Options { max_body: 1_000_000, cpu: 10s }, group => {
    group.write("POST /projects/:project/cut-off", create)
    group.write("DELETE /projects/:project/cut-off", lift)
  })

  router.read("GET /projects/:project/cut-off", show)
}

data NewCutOff is Json { sheets: List<SheetNumber> = [], changes: List<Text> = [] }
  where not (sheets.is_empty() and changes.is_empty()), "must name a sheet or a change"

fn create(caller: SignedIn<Text>, request: Request, project: Str, new: NewCutOff) -> Response {
  write_in(project, request, caller, (state, tx) => {
    manager = state.actor(tx, project, :cut_off)
    if state.has_cut_off(manager) {
      fail error.conflict("this project already has a cut-off", code: "cut_off_running")
    }

    sheets = new.sheets.map(sheet => Text(sheet))
    if sheets.find_where(sheet => not state.has_open_changes_on(manager, sheet)) is some(position) {
      problem = error.conflict("no open change affects that sheet", code: "nothing_to_issue")
      fail error.with_field(problem, "sheets[{position}]")
    }

    if new.changes.find_where(id => not state.is_open(manager, id)) is some(position) {
      problem = error.conflict("that isn't an open change", code: "not_open")
      fail error.with_field(problem, "changes[{position}]")
    }

    state.start_cut_off(manager, sheets, new.changes, tx.now)
    Created(show_cut_off(state, manager)).respond()
  })
}

fn no_cut_off() -> error.Error { error.new(404, "no cut-off is running", code: "no_cut_off") }

fn lift(caller: SignedIn<Text>, request: Request, project: Str) -> Response {
  write_in(project, request, caller, (state, tx) => {
    manager = state.actor(tx, project, :cut_off)
    if not state.has_cut_off(manager) { fail no_cut_off() }

    state.lift_cut_off(manager)
    http.empty(204)
  })
}

fn show(caller: SignedIn<Text>, request: Request, project: Str) -> CutOffView {
  database.read(request, state => show_cut_off(state, state.viewer(caller, project)))
}

data Outstanding { number: Text, held_by: Text?, to_draft: Int, being_drafted: Int, to_check: Int }

data CutOffView is Json {
  cut_by: Text,
  cut_at: Moment,
  changes: List<ChangeName>,
  deferred: List<ChangeName>,
  sheets: List<Text>,
  outstanding: List<Outstanding>,
}

fn show_cut_off(state: State, viewer: Viewer) -> CutOffView {
  open = state.open_changes(viewer)
  own = open.filter(entry => entry.change.is_in_cut_off())
  cut_off = own.first()?.change.cut_off else fail no_cut_off()

  deferred = open.filter(entry => state.is_deferred(viewer, entry.change))
  progress = progress_by_sheet(own)
  sheets = progress.keys().sorted()
  var outstanding = List<Outstanding>()
  for number in sheets {
    if progress[number].is_ready() { continue }

    Progress { to_draft, being_drafted, to_check, .. } = progress[number]
    held_by = holder_name(state, viewer, state.known_sheet(viewer, number))
    outstanding.push(Outstanding { number, held_by, to_draft, being_drafted, to_check })
  }

  CutOffView {
    cut_by: state.name_of(viewer, cut_off.cut_by),
    cut_at: cut_off.cut_at,
    changes: own.map(entry => name_change(entry.id, entry.change)),
    deferred: deferred.map(entry => name_change(entry.id, entry.change)),
    sheets,
    outstanding,
  }
}
