// Decides what goes out in an issue.
import ./change { Change, OpenChange }
import ./groups { can_split, label_groups, overlap }

// `revisions` has the revision that each sheet went out at, in order of the sheets' numbers.
pub data Issue {
  issued_by: Text,
  issued_at: Moment,
  changes: List<Text>,
  revisions: Map<Text, Int>,
}

pub data NotAccepted { markups: Int }

spec fn is_on_any(change: Change, sheets: [Text]) -> Bool {
  any sheet in sheets { change.markups.has(sheet) }
}

spec fn is_accepted(change: Change) -> Bool {
  every _, markup in change.markups { markup.stage == :accepted }
}

// Returns whether each open change has to go out if these sheets do.
fn must_go_with(open: [OpenChange], sheets: [Text]) -> List<Bool> {
  claim can_split(open, result)
  claim every i in 0..open.size {
    if is_on_any(open[i].change, sheets) { result[i] }
  }

  claim every lot: List<Bool> {
    if can_split(open, lot) and every i in 0..open.size {
      if is_on_any(open[i].change, sheets) { lot[i] }
    } {
      every i in 0..open.size {
        if result[i] { lot[i] }
      }
    }
  }

  labels = label_groups(open)
  wanted = Set.of(sheets)
  var wanted_labels = Set<Size>()
  for position, entry in open {
    invariant every i in 0..position {
      if is_on_any(open[i].change, sheets) { wanted_labels.has(labels[i]) }
    }

    invariant every label in wanted_labels {
      any i in 0..position { labels[i] == label and is_on_any(open[i].change, sheets) }
    }

    if entry.change.markups.any((sheet, _) => wanted.has(sheet)) {
      wanted_labels.add(labels[position])
    }
  }

  labels.map(label => wanted_labels.has(label))
}

// Returns the changes of every group that has one of these sheets, or fails if any isn't finished.
pub fn changes_to_issue(open: [OpenChange], sheets: [Text]) -> List<OpenChange> {
  // All that goes out has been accepted on every one of its sheets.
  claim if succeeds {
    every entry in result { open.has(entry) and is_accepted(entry.change) }
  }

  // No change that stays behind is on a sheet that was asked for, or on any other that goes out.
  claim if succeeds {
    every left in open {
      result.has(left)
        or (not is_on_any(left.change, sheets)
          and every entry in result { not overlap(left.change, entry.change) })
    }
  }

  // Finished work is never held up by changes that it could go out without.
  claim every lot: List<Bool> {
    if can_split(open, lot) and every i in 0..open.size {
      if lot[i] { is_accepted(open[i].change) } else { not is_on_any(open[i].change, sheets) }
    } {
      succeeds
    }
  }

  goes = must_go_with(open, sheets)
  var chosen = List<OpenChange>(), unaccepted = 0
  for position, entry in open {
    invariant every i in 0..position {
      if goes[i] { chosen.has(open[i]) }
    }

    invariant every one in chosen {
      any i in 0..position { goes[i] and identical(open[i], one) }
    }

    invariant unaccepted >= 0
    invariant (unaccepted == 0) == every i in 0..position {
      if goes[i] { is_accepted(open[i].change) }
    }

    if not goes[position] { continue }

    chosen.push(entry)
    unaccepted += entry.change.markups.count((_, markup) => markup.stage != :accepted)
  }

  if unaccepted > 0 { fail NotAccepted { markups: unaccepted } }
  chosen
}
