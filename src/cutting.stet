// Starts and lifts a project's cut-off. Only the marks on its changes are stored, and the rest is
// worked out from those. So withdrawals, back-outs and issues need do nothing to shrink or end it.
part of state

pub fn State.has_cut_off(self, viewer: Viewer) -> Bool {
  @changes.count_by(it => it.cut_off, viewer.project) > 0
}

pub fn State.start_cut_off(edit self, manager: Viewer, sheets: [Text], ids: [Text], now: Moment) {
  require not @has_cut_off(manager)

  taken = changes_to_cut_off(@open_changes(manager), sheets, Set.of(ids))
  @mark_changes(manager, taken, CutOff { cut_by: manager.id, cut_at: now })
}

pub fn State.lift_cut_off(edit self, manager: Viewer) {
  keys = @changes.all_with_key(it => it.cut_off, manager.project).keys()
  @mark_changes(manager, Set.of(keys.map(key => key.1)), none)
}

fn State.mark_changes(edit self, viewer: Viewer, ids: Set<Text>, cut_off: CutOff?) {
  for id in ids {
    change = @change(viewer, id) else panic("it has just been found")
    @put_change(viewer, id, Change { ..change, cut_off })
  }
}
