// Puts the nearly finished groups first, so that work goes where it will soonest lead to an issue.
import ./change { OpenChange }
import ./groups { Group, find_groups }

// How many of a group's markups are at each point.
pub data Progress {
  to_draft: Int = 0,
  being_drafted: Int = 0,
  to_check: Int = 0,
  accepted: Int = 0,
}

pub fn Progress.unaccepted(self) -> Int { @to_draft + @being_drafted + @to_check }

fn progress_of(group: Group) -> Progress {
  var progress = Progress {}
  for entry in group.changes {
    for _, markup in entry.change.markups {
      match markup.stage {
        :pending | :returned => progress.to_draft += 1
        :drafting => progress.being_drafted += 1
        :drafted => progress.to_check += 1
        :accepted => progress.accepted += 1
      }
    }
  }

  progress
}

pub data Ranked { group: Group, progress: Progress }

// The fewest unaccepted markups come first, and then the fewest that still need a drafter. A tie
// keeps the order of `open`.
pub fn rank_groups(open: [OpenChange]) -> List<Ranked> {
  var ranking = find_groups(open).map(group => Ranked { group, progress: progress_of(group) })
  ranking.sort_by(ranked => (ranked.progress.unaccepted(), ranked.progress.to_draft))
  ranking
}

// `markups` is how many a claim would take, and `left_in_group` how many in the sheet's group are
// not yet accepted.
pub data WaitingSheet { number: Text, markups: Int, left_in_group: Int }

// The sheets that have markups for a drafter, best first. Within a group they go by number.
pub fn waiting_sheets(open: [OpenChange]) -> List<WaitingSheet> {
  var waiting = List<WaitingSheet>()
  for Ranked { group, progress } in rank_groups(open) {
    var counts = Map<Text, Int>()
    for entry in group.changes {
      for sheet, markup in entry.change.markups {
        if markup.needs_drafter() { counts.increment(sheet) }
      }
    }

    for number in counts.keys().sorted() {
      waiting.push(WaitingSheet {
        number,
        markups: counts[number],
        left_in_group: progress.unaccepted(),
      })
    }
  }

  waiting
}
