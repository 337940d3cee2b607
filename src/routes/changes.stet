// Engineers submit changes, naming the sheets that each affects, and add any that they missed.
import error
import json { Json }
import server/http { Created, Reply, Request, Response, SignedIn }
import server/verbs { Verbs }
import /src/core/change { Change, Status }
import /src/core/markup { Markup }
import /src/core/sheet { SheetNumber }
import /src/core/words { Remark, Title }
import /src/state { database }
import ./paging { PageSize }
import ./repeats { write_in }
import ./views { ChangeView, show_change }

pub fn add_routes(edit router: http.Router<Text>) {
  router.with(http.Options { max_body: 2_000_000 }, group => {
    group.write("POST /projects/:project/changes", submit)
  })

  router.read("GET /projects/:project/changes", list)
  router.read("GET /projects/:project/changes/:id", show)
  router.write("POST /projects/:project/changes/:id/markups", add_markup)
  router.write("POST /projects/:project/changes/:id/withdraw", withdraw)
}

data NewMarkup is Json { sheet: SheetNumber, instruction: Remark }
type NewMarkups = List<NewMarkup> where 1 <= it.size <= 500, "must have 1 to 500 markups"
data NewChange is Json { title: Title, markups: NewMarkups }

fn unknown_sheet() -> error.Error {
  error.bad_request("that sheet isn't in the register", "unknown_sheet")
}

fn submit(caller: SignedIn<Text>, request: Request, project: Str, new: NewChange) -> Response {
  write_in(project, request, caller, (state, tx) => {
    engineer = state.actor(tx, project, :submit_change)
    id = tx.new_id()
    var markups = Map<Text, Markup>()
    for position, NewMarkup { sheet, instruction } in new.markups {
      invariant every _, markup in markups { markup.drafters.is_empty() }

      if state.sheet(engineer, sheet) is none {
        fail error.with_field(unknown_sheet(), "markups[{position}].sheet")
      }

      if markups.has(sheet) {
        problem = error.bad_request("that sheet is named twice", "repeated_sheet")
        fail error.with_field(problem, "markups[{position}].sheet")
      }

      markups[sheet] = Markup()
      state.add_wording(engineer, id, sheet, instruction)
    }

    change = Change { title: new.title, submitted_by: engineer.id, submitted_at: tx.now, markups }
    prove not change.was_claimed()
    state.add_change(engineer, id, change)
    Created(show_change(state, engineer, id, change)).respond()
  })
}

data Wanted is http.Query { status: Status = :open, from: Text = "", limit: PageSize = 50 }
data ChangeList is Json { changes: List<ChangeView>, next: Text? }

fn list(caller: SignedIn<Text>, request: Request, project: Str, wanted: Wanted) -> ChangeList {
  database.read(request, state => {
    viewer = state.viewer(caller, project)
    rows = state.changes_with(viewer, wanted.status)
    page = rows.page(wanted.from, wanted.limit, ((_, id), change) => {
      show_change(state, viewer, id, change)
    })

    ChangeList { changes: page.items, next: page.next }
  })
}

fn show(caller: SignedIn<Text>, request: Request, project: Str, id: Str) -> ChangeView {
  database.read(request, state => {
    viewer = state.viewer(caller, project)
    show_change(state, viewer, id, error.found(state.change(viewer, id)))
  })
}

fn backing_out() -> error.Error {
  error.conflict("this change is being backed out", code: "backing_out")
}

fn add_markup(
  caller: SignedIn<Text>,
  request: Request,
  project: Str,
  id: Str,
  new: NewMarkup,
) -> Response {
  write_in(project, request, caller, (state, tx) => {
    engineer = state.actor(tx, project, :add_markup)
    open = state.open_change(engineer, id)
    if open.back_out { fail backing_out() }

    if state.sheet(engineer, new.sheet) is none { fail error.with_field(unknown_sheet(), "sheet") }
    if open.markups.has(new.sheet) {
      problem = error.bad_request("that sheet is already in this change", "repeated_sheet")
      fail error.with_field(problem, "sheet")
    }

    if state.clash_with_cut_off(engineer, open, new.sheet) is some(clash) {
      fail match clash {
        :widens_cut_off => error.conflict(
          "this change is in the running cut-off, which can't gain a sheet unless it's lifted",
          code: "in_cut_off",
        )
        :holds_up_cut_off => error.conflict(
          "the running cut-off has closed that sheet, and this change has been begun, so it can't be deferred",
          code: "sheet_closed",
        )
      }
    }

    change = state.add_markup(engineer, id, new.sheet, new.instruction)
    Created(show_change(state, engineer, id, change)).respond()
  })
}

fn withdraw(caller: SignedIn<Text>, request: Request, project: Str, id: Str) -> Response {
  write_in(project, request, caller, (state, tx) => {
    viewer = state.actor(tx, project, :withdraw_change)
    open = state.open_change(viewer, id)
    change = open.after_withdrawal() catch refusal {
      fail match refusal {
        :backing_out => backing_out()
        :sheet_held => error.conflict("one of its markups is being drafted", code: "sheet_held")
      }
    }

    state.put_change(viewer, id, change)
    http.json_of(200, show_change(state, viewer, id, change))
  })
}
