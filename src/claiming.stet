// Claiming, handing in and releasing a sheet's markups, and how many of them a claim may take.
part of state

// Takes a step on each open markup of these sheets that's due for it and isn't deferred, and
// returns whether there were any. There may be thousands of sheets, so it saves each change just
// once.
pub fn State.step_markups(edit self, viewer: Viewer, step: Step, sheets: Set<Text>) -> Bool {
  claim identical(self, State { ..old self, changes: @changes })
  claim every key: (Text, Text) {
    if key.0 == viewer.project
        and (old @changes).row(key) is some(was)
        and was.status == :open
        and not (old self).defers(viewer.project, was) {
      @changes.row(key) is some(now) and now.is_after(was, step, sheets)
    } else {
      identical(@changes.row(key), (old @changes).row(key))
    }
  }

  ids = @active_ids_on_any(viewer, sheets.keys())
  var were_due = false
  for id in ids {
    invariant every key: (Text, Text) {
      if key.0 == viewer.project and ids.has(key.1) and not _rest.has(key.1) {
        (old @changes).row(key) is some(was)
          and @changes.row(key) is some(now)
          and now.is_after(was, step, sheets)
      } else {
        identical(@changes.row(key), (old @changes).row(key))
      }
    }

    var change = @change(viewer, id) else panic("the index has just found it")
    if not change.take_step(step, sheets) { continue }

    @put_change(viewer, id, change)
    were_due = true
  }

  were_due
}

// The ids of the open changes that have a markup on any of these sheets, and aren't deferred.
fn State.active_ids_on_any(self, viewer: Viewer, sheets: [Text]) -> Set<Text> {
  claim every id: Text {
    result.has(id)
      == (@changes.row((viewer.project, id)) is some(change)
        and not @defers(viewer.project, change)
        and any sheet in sheets { @is_open_on(viewer.project, id, sheet) })
  }

  var ids = @open_ids_on_any(viewer, sheets)
  if @has_cut_off(viewer) {
    ids.retain(id => @change(viewer, id) is some(change) and not @is_deferred(viewer, change))
  }

  ids
}

// The ids of the open changes that have a markup on any of these sheets.
fn State.open_ids_on_any(self, viewer: Viewer, sheets: [Text]) -> Set<Text> {
  claim every id: Text {
    result.has(id) == any sheet in sheets { @is_open_on(viewer.project, id, sheet) }
  }

  Set.of(sheets.flat_map(sheet => @open_ids_on(viewer, sheet)))
}

// ## The limit on takeovers

// How many more takeovers the project's open markups can have. It may have been saved with too
// many.
pub fn State.room_for_takeovers(self, viewer: Viewer) -> Size {
  max(max_takeovers - @changes.sum_by(it => it.open_takeovers, viewer.project), 0)
}

// Which of a sheet's waiting markups this drafter's claim may take.
pub fn State.share_of(self, drafter: Viewer, sheet: Str) -> Share {
  (ids, room) = (@open_ids_on(drafter, sheet), @room_for_takeovers(drafter))
  if ids.size <= room { return :all }  // This far from the limit, no change has to be read.

  var waiting = Waiting {}
  for id in ids {
    @changes.read((drafter.project, id), change => {
      if not @is_deferred(drafter, change) { waiting.count(change.markups[sheet], drafter.id) }
    }) else panic("the index has just found it")
  }

  waiting.share(room)
}
