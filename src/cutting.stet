// A project's cut-off. Only the marks on its changes are stored. What's closed and what's deferred
// are worked out from those, so withdrawals, back-outs and issues do nothing to shrink or end it.
part of state

pub fn State.has_cut_off(self, viewer: Viewer) -> Bool {
  @changes.count_by(it => it.cut_off, viewer.project) > 0
}

fn State.is_closed(self, viewer: Viewer, sheet: Str) -> Bool {
  @changes.count_by(it => it.closing, (viewer.project, sheet)) > 0
}

// A begun change is never deferred, since a cut-off takes in all of those on its sheets. That's
// tested here too, so that a sheet can't go out with part of one, whatever is stored.
pub fn State.is_deferred(self, viewer: Viewer, change: Change) -> Bool {
  change.status is :open
    and change.cut_off is none
    and not change.is_begun()
    and @has_cut_off(viewer)
    and change.markups.any((sheet, _) => @is_closed(viewer, sheet))
}

// The open changes that aren't deferred, oldest first. Groups are made of these.
pub fn State.active_changes(self, viewer: Viewer) -> List<OpenChange> {
  var changes = @open_changes(viewer)
  if @has_cut_off(viewer) {
    changes.retain(entry => not @is_deferred(viewer, entry.change))
  }

  changes
}

pub fn State.start_cut_off(edit self, manager: Viewer, sheets: [Text], ids: [Text], now: Moment) {
  require not @has_cut_off(manager)

  taken = changes_to_cut_off(@open_changes(manager), sheets, Set.of(ids))
  @mark_changes(manager, taken, CutOff { cut_by: manager.id, cut_at: now })
}

pub fn State.lift_cut_off(edit self, manager: Viewer) {
  keys = @changes.all_with_key(it => it.cut_off, manager.project).keys()
  @mark_changes(manager, Set.of(keys.map(key => key.1)), none)
}

fn State.mark_changes(edit self, viewer: Viewer, ids: Set<Text>, cut_off: CutOff?) {
  for id in ids {
    change = @change(viewer, id) else panic("it has just been found")
    @put_change(viewer, id, Change { ..change, cut_off })
  }
}
