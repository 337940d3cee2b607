// Makes an issue, which edits the sheets, the changes and the issues together.
part of state

// Issues the whole group of each of these sheets, and returns the issue with its number. It fails
// if any of them has no group, or isn't finished.
pub fn State.issue_groups(edit self, manager: Viewer, sheets: [Text], now: Moment) -> (Int, Issue) {
  // It has every open change that's on a sheet that was asked for, unless that's deferred.
  claim if succeeds {
    every id: Text, sheet: Text {
      if sheets.has(sheet) and (old self).is_open_on(manager.project, id, sheet) {
        result.1.changes.has(id) or (old self).defers_row(manager.project, id)
      }
    }
  }

  claim if succeeds and sheets.size > 0 { not result.1.changes.is_empty() }

  // Once a cut-off's own changes are accepted, its sheets go out, whatever else is open.
  claim if (old self).cut_offs_have_all_begun()
      and (every sheet in sheets { (old self).closes(manager.project, sheet) })
      and every id: Text {
        if (old self).is_cut_off(manager.project, id) {
          (old @changes).row((manager.project, id)) is some(change) and is_accepted(change)
        }
      } {
    succeeds
  }

  // The changes that it lists go out in it, and no others are touched.
  claim if succeeds {
    every key: (Text, Text) {
      if key.0 == manager.project and result.1.changes.has(key.1) {
        (old @changes).row(key)?.status == :open and @changes.row(key)?.issue == result.0
      } else {
        identical(@changes.row(key), (old @changes).row(key))
      }
    }
  }

  // Each of its sheets carries one of those, and is left with no open change but deferred ones.
  claim if succeeds {
    every sheet, _ in result.1.revisions {
      any id in result.1.changes { (old self).is_open_on(manager.project, id, sheet) }
    }
  }

  claim if succeeds {
    every id: Text, sheet: Text {
      if result.1.revisions.has(sheet) and @is_open_on(manager.project, id, sheet) {
        (old self).defers_row(manager.project, id)
      }
    }
  }

  // It's saved as it's returned, and replaces no other.
  claim if succeeds {
    (old @issues).row((manager.project, result.0)) is none
      and identical(@issues.row((manager.project, result.0)), some(result.1))
      and @issues.differs_only_at(old @issues, (manager.project, result.0))
  }

  claim if succeeds and (old self).drafts_are_held() { @drafts_are_held() }
  claim if succeeds and (old self).cut_offs_have_all_begun() { @cut_offs_have_all_begun() }

  active = @active_changes(manager)
  prove if @cut_offs_have_all_begun() {
    can_split(active, active.map(entry => entry.change.cut_off is not none))
  }

  require_changes_on(active, sheets)
  changes = changes_to_issue(active, sheets)
  number = @issue_count(manager) + 1
  revisions = @raise_revisions(manager, Group { changes }.sheets())
  prove every entry in changes { entry.change.markups.all((sheet, _) => revisions.has(sheet)) }
  @mark_issued(manager, changes, number)

  ids = changes.map(entry => entry.id)
  prove every entry in changes { ids.has(entry.id) }
  issue = Issue { issued_by: manager.id, issued_at: now, changes: ids, revisions }
  @issues.insert((manager.project, number), issue)
  (number, issue)
}

// Adds one to the revision of each of these sheets, and returns the new ones.
fn State.raise_revisions(edit self, viewer: Viewer, numbers: [Text]) -> Map<Text, Int> {
  claim every number: Text { result.has(number) == numbers.has(number) }
  claim if (old self).drafts_are_held() { @drafts_are_held() }

  var revisions = Map<Text, Int>()
  spec before = self
  for done, number in numbers {
    invariant every i in 0..done { revisions.has(numbers[i]) }
    invariant every raised, _ in revisions { numbers.has(raised) }
    invariant every key: (Text, Text) {
      if key.0 == viewer.project and revisions.get(key.1) is some(revision) {
        before.sheets.row(key) is some(was)
          and @sheets.row(key) is some(now)
          and now.revision == revision
          and was.revision + 1 == revision
          and now.holder == was.holder
      } else {
        identical(@sheets.row(key), before.sheets.row(key))
      }
    }

    if revisions.has(number) { continue }

    var sheet = @known_sheet(viewer, number)
    sheet.revision += 1
    revisions[number] = sheet.revision
    @put_sheet(viewer, number, sheet)
  }

  revisions
}

fn State.mark_issued(edit self, viewer: Viewer, changes: [OpenChange], number: Int) {
  claim every project: Text, id: Text, sheet: Text {
    @is_open_on(project, id, sheet)
      == ((old self).is_open_on(project, id, sheet)
        and not (project == viewer.project and any entry in changes { entry.id == id }))
  }

  claim if (old self).drafts_are_held() { @drafts_are_held() }
  claim every entry in changes { @changes.row((viewer.project, entry.id))?.issue == number }
  claim every key: (Text, Text) {
    identical(@changes.row(key), (old @changes).row(key))
      or (key.0 == viewer.project and any entry in changes { entry.id == key.1 })
  }

  spec before = self
  for done, entry in changes {
    invariant every i in 0..done {
      @changes.row((viewer.project, changes[i].id))?.issue == number
    }

    invariant every key: (Text, Text) {
      identical(@changes.row(key), before.changes.row(key))
        or (key.0 == viewer.project and any i in 0..done {
          changes[i].id == key.1
            and identical(
              @changes.row(key),
              some(Change { ..changes[i].change, status: :issued, issue: number }),
            )
        })
    }

    @put_change(viewer, entry.id, Change { ..entry.change, status: :issued, issue: number })
  }
}
