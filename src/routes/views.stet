// How markups, changes and sheets are shown, by whichever route.
import json { Json }
import /src/core/change { Change, Status }
import /src/core/markup { Stage }
import /src/core/sheet { Sheet }
import /src/state { State, Viewer }

pub data ReturnView { by: Text, reason: Text }

pub data MarkupView is Json {
  change: Text,
  change_title: Text,
  sheet: Text,
  instruction: Text,
  added_by: Text?,
  back_out: Bool,
  stage: Stage,
  round: Int,
  drafters: List<Text>,
  accepted_by: Text?,
  last_return: ReturnView?,
}

pub fn show_markup(
  state: State,
  viewer: Viewer,
  id: Str,
  change: Change,
  sheet: Str,
) -> MarkupView {
  markup = change.markups.get(sheet) else panic("the change has no markup on that sheet")
  wording = state.wording(viewer, id, sheet)
  MarkupView {
    change: id,
    change_title: change.title,
    sheet,
    instruction: wording.instruction,
    added_by: wording.added_by.map(engineer => state.name_of(viewer, engineer)),
    back_out: change.back_out,
    stage: markup.stage,
    round: markup.round,
    drafters: markup.drafters.map(drafter => state.name_of(viewer, drafter)),
    accepted_by: markup.accepted_by.map(checker => state.name_of(viewer, checker)),
    last_return: wording.last_return.map(last => ReturnView {
      by: state.name_of(viewer, last.by),
      reason: last.reason,
    }),
  }
}

pub data ChangeName is Json { id: Text, title: Text, back_out: Bool }

pub fn name_change(id: Str, change: Change) -> ChangeName {
  ChangeName { id, title: change.title, back_out: change.back_out }
}

pub data ChangeView is Json {
  id: Text,
  title: Text,
  status: Status,
  back_out: Bool,
  deferred: Bool,
  issue: Int?,
  submitted_by: Text,
  submitted_at: Moment,
  markups: List<MarkupView>,
}

pub fn show_change(state: State, viewer: Viewer, id: Str, change: Change) -> ChangeView {
  ChangeView {
    id,
    title: change.title,
    status: change.status,
    back_out: change.back_out,
    deferred: state.is_deferred(viewer, change),
    issue: change.issue,
    submitted_by: state.name_of(viewer, change.submitted_by),
    submitted_at: change.submitted_at,
    markups: change.markups.map((sheet, _) => show_markup(state, viewer, id, change, sheet)),
  }
}

pub fn holder_name(state: State, viewer: Viewer, sheet: Sheet) -> Text? {
  sheet.holder.map(holder => state.name_of(viewer, holder))
}

// A sheet, with the markups of every open change that affects it and isn't deferred.
pub data SheetView is Json {
  number: Text,
  title: Text,
  revision: Int,
  held_by: Text?,
  markups: List<MarkupView>,
}

pub fn show_sheet(state: State, viewer: Viewer, number: Str, sheet: Sheet) -> SheetView {
  var markups = List<MarkupView>()
  for id in state.open_ids_on(viewer, number) {
    change = state.open_change(viewer, id)
    if state.is_deferred(viewer, change) { continue }

    markups.push(show_markup(state, viewer, id, change, number))
  }

  SheetView {
    number,
    title: sheet.title,
    revision: sheet.revision,
    held_by: holder_name(state, viewer, sheet),
    markups,
  }
}
