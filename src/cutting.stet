// A project's cut-off. Only the marks on its changes are stored. What's closed and what's deferred
// are worked out from those, so withdrawals, back-outs and issues do nothing to shrink or end it.
part of state

spec fn State.is_cut_off(self, project: Text, id: Text) -> Bool {
  @changes.row((project, id)) is some(change)
    and change.status == :open
    and change.cut_off is not none
}

spec fn State.closes(self, project: Text, sheet: Text) -> Bool {
  any id: Text { @is_cut_off(project, id) and @is_open_on(project, id, sheet) }
}

spec fn State.defers(self, project: Text, change: Change) -> Bool {
  change.status == :open
    and change.cut_off is none
    and not change.was_claimed()
    and any sheet, _ in change.markups { @closes(project, sheet) }
}

spec fn State.defers_row(self, project: Text, id: Text) -> Bool {
  @changes.row((project, id)) is some(change) and @defers(project, change)
}

pub fn State.has_cut_off(self, viewer: Viewer) -> Bool {
  claim result == any id: Text { @is_cut_off(viewer.project, id) }

  @changes.count_by(it => it.cut_off, viewer.project) > 0
}

fn State.is_closed(self, viewer: Viewer, sheet: Str) -> Bool {
  claim result == @closes(viewer.project, sheet)

  @changes.count_by(it => it.closing, (viewer.project, sheet)) > 0
}

// A begun change is never deferred, since a cut-off takes in all of those on its sheets. That's
// tested here too, so that a sheet can't go out with part of one, whatever is stored.
pub fn State.is_deferred(self, viewer: Viewer, change: Change) -> Bool {
  claim result == @defers(viewer.project, change)

  change.status is :open
    and change.cut_off is none
    and not change.is_begun()
    and @has_cut_off(viewer)
    and change.markups.any((sheet, _) => @is_closed(viewer, sheet))
}

pub type CutOffClash = widens_cut_off | holds_up_cut_off

// Why a running cut-off can't let this open change gain this sheet, if it can't. One that's outside
// it and hasn't been begun may gain any sheet, since a closed one just defers it.
pub fn State.clash_with_cut_off(self, viewer: Viewer, change: Change, sheet: Str) -> CutOffClash? {
  claim (result == :widens_cut_off)
    == (change.is_in_cut_off() and not @closes(viewer.project, sheet))
  claim (result == :holds_up_cut_off)
    == (not change.is_in_cut_off() and change.was_claimed() and @closes(viewer.project, sheet))

  if change.is_in_cut_off() {
    if not @is_closed(viewer, sheet) { return :widens_cut_off }
  } else if change.is_begun() and @is_closed(viewer, sheet) {
    return :holds_up_cut_off
  }

  none
}

// The open changes that aren't deferred, oldest first. Groups are made of these.
pub fn State.active_changes(self, viewer: Viewer) -> List<OpenChange> {
  claim every entry in result {
    @changes.row((viewer.project, entry.id)) is some(row)
      and identical(row, entry.change)
      and row.status == :open
      and not @defers(viewer.project, row)
  }

  claim every id: Text {
    if @changes.row((viewer.project, id)) is some(row)
        and row.status == :open
        and not @defers(viewer.project, row) {
      any entry in result { entry.id == id }
    }
  }

  // Nothing outside a cut-off shares a sheet with it, and so nothing outside is in its groups.
  claim if @cut_offs_have_all_begun() {
    every one in result, other in result {
      if overlap(one.change, other.change) {
        (one.change.cut_off is none) == (other.change.cut_off is none)
      }
    }
  }

  var changes = @open_changes(viewer)
  if @has_cut_off(viewer) {
    changes.retain(entry => not @is_deferred(viewer, entry.change))
  }

  changes
}

pub fn State.start_cut_off(edit self, manager: Viewer, sheets: [Text], ids: [Text], now: Moment) {
  proved require every id: Text { not @is_cut_off(manager.project, id) }
  claim identical(self, State { ..old self, changes: @changes })
  claim every key: (Text, Text) {
    identical(@changes.row(key), (old @changes).row(key))
      or (key.0 == manager.project
        and (old @changes).row(key) is some(was)
        and was.status == :open
        and identical(
          @changes.row(key),
          some(Change { ..was, cut_off: CutOff { cut_by: manager.id, cut_at: now } }),
        ))
  }

  claim every id: Text, sheet: Text {
    if (old self).is_open_on(manager.project, id, sheet) and (ids.has(id) or sheets.has(sheet)) {
      @is_cut_off(manager.project, id)
    }
  }

  claim if (old self).cut_offs_have_all_begun() { @cut_offs_have_all_begun() }

  taken = changes_to_cut_off(@open_changes(manager), sheets, Set.of(ids))
  prove every inside: Text, other: Text, sheet: Text {
    if taken.has(inside)
        and @is_open_on(manager.project, inside, sheet)
        and @is_open_on(manager.project, other, sheet)
        and @changes.row((manager.project, other)) is some(change)
        and change.was_claimed() {
      taken.has(other)
    }
  }

  @mark_changes(manager, taken, CutOff { cut_by: manager.id, cut_at: now })
  prove every id: Text {
    if @is_cut_off(manager.project, id) { taken.has(id) }
  }
}

pub fn State.lift_cut_off(edit self, manager: Viewer) {
  // The cut-off's changes lose their mark, and nothing else is touched.
  claim identical(self, State { ..old self, changes: @changes })
  claim every key: (Text, Text) {
    if key.0 == manager.project and (old self).is_cut_off(key.0, key.1) {
      (old @changes).row(key) is some(was)
        and identical(@changes.row(key), some(Change { ..was, cut_off: none }))
    } else {
      identical(@changes.row(key), (old @changes).row(key))
    }
  }

  claim not @has_cut_off(manager)

  keys = @changes.all_with_key(it => it.cut_off, manager.project).keys()
  @mark_changes(manager, Set.of(keys.map(key => key.1)), none)
}

fn State.mark_changes(edit self, viewer: Viewer, ids: Set<Text>, cut_off: CutOff?) {
  claim identical(self, State { ..old self, changes: @changes })
  claim every key: (Text, Text) {
    if key.0 == viewer.project and ids.has(key.1) {
      (old @changes).row(key) is some(was)
        and identical(@changes.row(key), some(Change { ..was, cut_off }))
    } else {
      identical(@changes.row(key), (old @changes).row(key))
    }
  }

  for id in ids {
    invariant every key: (Text, Text) {
      if key.0 == viewer.project and ids.has(key.1) and not _rest.has(key.1) {
        (old @changes).row(key) is some(was)
          and identical(@changes.row(key), some(Change { ..was, cut_off }))
      } else {
        identical(@changes.row(key), (old @changes).row(key))
      }
    }

    change = @change(viewer, id) else panic("it has just been found")
    @put_change(viewer, id, Change { ..change, cut_off })
  }
}
