// Puts the nearly finished groups first, so that work goes where it will soonest lead to an issue.
import ./change { OpenChange }
import ./groups { Group, find_groups, is_group }
import ./markup { Stage }
import ./issue { changes_to_issue, have_same_changes, is_accepted }

// How many of a group's markups are at each point.
pub data Progress {
  to_draft: Int = 0,
  being_drafted: Int = 0,
  to_check: Int = 0,
  accepted: Int = 0,
}

pub fn Progress.unaccepted(self) -> Int { @to_draft + @being_drafted + @to_check }

pub fn Progress.is_ready(self) -> Bool { @unaccepted() == 0 }

fn Progress.count(edit self, stage: Stage) {
  match stage {
    :pending | :returned => @to_draft += 1
    :drafting => @being_drafted += 1
    :drafted => @to_check += 1
    :accepted => @accepted += 1
  }
}

pub fn progress_by_sheet(changes: [OpenChange]) -> Map<Text, Progress> {
  var by_sheet = Map<Text, Progress>()
  for entry in changes {
    for sheet, markup in entry.change.markups {
      by_sheet.get_or_insert(sheet, Progress {}).count(markup.stage)
    }
  }

  by_sheet
}

fn progress_of(group: Group) -> Progress {
  claim result.is_ready() == every entry in group.changes { is_accepted(entry.change) }

  var progress = Progress {}
  for done, entry in group.changes {
    invariant progress.to_draft >= 0 and progress.being_drafted >= 0 and progress.to_check >= 0
    invariant (progress.to_draft + progress.being_drafted + progress.to_check == 0)
      == every i in 0..done { is_accepted(group.changes[i].change) }

    spec was_ready = progress.to_draft + progress.being_drafted + progress.to_check == 0
    for _, markup in entry.change.markups {
      invariant progress.to_draft >= 0 and progress.being_drafted >= 0 and progress.to_check >= 0
      invariant (progress.to_draft + progress.being_drafted + progress.to_check == 0)
        == (was_ready and every sheet, seen in entry.change.markups {
          _rest.has(sheet) or seen.stage == :accepted
        })

      progress.count(markup.stage)
    }
  }

  progress
}

pub data Ranked { group: Group, is_cut_off: Bool, progress: Progress }

// A cut-off's groups come first, then those with the fewest unaccepted markups, and then the fewest
// that still need a drafter. A tie keeps the order of `open`.
pub fn rank_groups(open: [OpenChange]) -> List<Ranked> {
  claim every ranked in result {
    any i in 0..open.size { is_group(ranked.group.changes, open, i) }
  }

  claim every entry in open {
    any ranked in result { ranked.group.changes.has(entry) }
  }

  claim every ranked in result {
    ranked.progress.is_ready() == every entry in ranked.group.changes { is_accepted(entry.change) }
  }

  var ranking = find_groups(open)
    .map(group => Ranked { group, is_cut_off: group.is_cut_off(), progress: progress_of(group) })
  ranking.sort_by(
    ranked => (not ranked.is_cut_off, ranked.progress.unaccepted(), ranked.progress.to_draft)
  )
  ranking
}

// Asking to issue any sheet of a group that's shown sends out just that group's changes, or else is
// refused because the group isn't shown as ready.
pub proof fn shown_groups_are_issued(open: [OpenChange], sheet: Text) {
  claim if rank_groups(open) returns ranking {
    every ranked in ranking {
      if any entry in ranked.group.changes { entry.change.markups.has(sheet) } {
        (if changes_to_issue(open, [sheet]) returns issued {
          ranked.progress.is_ready() and have_same_changes(issued, ranked.group.changes)
        }) and if changes_to_issue(open, [sheet]) fails _ { not ranked.progress.is_ready() }
      }
    }
  }
}

// Each of the group's sheets that has markups for a drafter, and how many. They go by number.
pub fn Ranked.waiting_sheets(self) -> List<(Text, Int)> {
  var waiting = List<(Text, Int)>()
  if @progress.to_draft == 0 { return waiting }

  for number, progress in progress_by_sheet(@group.changes) {
    if progress.to_draft > 0 { waiting.push((number, progress.to_draft)) }
  }

  waiting.sort()
  waiting
}
