// A drafter claims a sheet with the markups that are waiting on it, and then either hands it in for
// checking or releases it.
import error
import server/http { Request, Response, SignedIn }
import server/verbs { Verbs }
import /src/core/markup { Step }
import /src/core/sheet { Sheet }
import /src/state { State, Viewer }
import ./repeats { write_in }
import ./views { show_sheet }

pub fn add_routes(edit router: http.Router<Text>) {
  router.write("POST /projects/:project/sheets/:number/claim", claim_by_number)
  router.write("POST /projects/:project/sheets/:number/hand-in", hand_in)
  router.write("POST /projects/:project/sheets/:number/release", release)
}

fn just(number: Str) -> Set<Text> {
  claim every sheet: Text { result.has(sheet) == (sheet == number) }

  Set.of([Text(number)])
}

// Records who holds the sheet now, and responds with the sheet.
fn set_holder(
  edit state: State,
  viewer: Viewer,
  number: Str,
  sheet: Sheet,
  holder: Text?,
) -> Response {
  updated = Sheet { ..sheet, holder }
  state.put_sheet(viewer, number, updated)
  http.json_of(200, show_sheet(state, viewer, number, updated))
}

pub fn too_many_takeovers() -> error.Error {
  error.conflict("This project's open markups have changed hands too many times.")
}

// A markup that arrives later isn't part of the claim, since its drafter hasn't seen it. They can
// add it by claiming the sheet again.
pub fn claim_sheet(edit state: State, drafter: Viewer, number: Str) -> Response {
  sheet = error.found(state.sheet(drafter, number))
  if sheet.holder is some(holder) and holder != drafter.id {
    fail error.conflict("another drafter holds this sheet", code: "sheet_held")
  }

  step: Step = match state.share_of(drafter, number) {
    :all => :begin(drafter.id)
    :all_but_takeovers => :begin_without_takeover(drafter.id)
    :nothing => fail too_many_takeovers()
  }

  has_begun = state.step_markups(drafter, step, just(number))
  if not has_begun and sheet.holder is none {
    fail error.conflict("no markup on this sheet needs a drafter", code: "nothing_to_draft")
  }

  set_holder(edit state, drafter, number, sheet, drafter.id)
}

fn claim_by_number(
  caller: SignedIn<Text>,
  request: Request,
  project: Str,
  number: Str,
) -> Response {
  write_in(project, request, caller, (state, tx) => {
    claim_sheet(edit state, state.actor(tx, project, :draft), number)
  })
}

fn hand_in(caller: SignedIn<Text>, request: Request, project: Str, number: Str) -> Response {
  write_in(project, request, caller, (state, tx) => {
    drafter = state.actor(tx, project, :draft)
    sheet = error.found(state.sheet(drafter, number))
    if sheet.holder != drafter.id {
      fail error.conflict("you don't hold this sheet", code: "not_held")
    }

    _ = state.step_markups(drafter, :hand_in, just(number))
    set_holder(edit state, drafter, number, sheet, none)
  })
}

fn release(caller: SignedIn<Text>, request: Request, project: Str, number: Str) -> Response {
  write_in(project, request, caller, (state, tx) => {
    viewer = state.actor(tx, project, :release_sheet)
    sheet = error.found(state.sheet(viewer, number))
    holder = sheet.holder else fail error.conflict("nobody holds this sheet", code: "not_held")
    if holder != viewer.id { viewer.permit(:release_for_others) }

    _ = state.step_markups(viewer, :put_back, just(number))
    set_holder(edit state, viewer, number, sheet, none)
  })
}

// Frees the sheets of someone who is no longer a drafter.
pub fn release_all(edit state: State, viewer: Viewer, holder: Str) {
  held = state.sheets_held_by(viewer, holder)
  _ = state.step_markups(viewer, :put_back, Set.of(held))
  for number in held {
    state.put_sheet(viewer, number, Sheet { ..state.known_sheet(viewer, number), holder: none })
  }
}
