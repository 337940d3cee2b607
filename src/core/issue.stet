// Decides what goes out in an issue.
import ./change { Change, OpenChange }
import ./groups { can_split, go_together, is_group, label_groups, overlap }

// `revisions` has the revision that each sheet went out at, in order of the sheets' numbers.
pub data Issue {
  issued_by: Text,
  issued_at: Moment,
  changes: List<Text>,
  revisions: Map<Text, Int>,
}

pub data NotAccepted { markups: Int }

// The sheet at this position in a request has nothing that could go out.
pub data NothingToIssue { position: Int }

pub fn require_changes_on(open: [OpenChange], sheets: [Text]) {
  claim succeeds == every sheet in sheets {
    any entry in open { entry.change.markups.has(sheet) }
  }

  changed = Set.of(open.flat_map(entry => entry.change.markups.keys()))
  if sheets.find_where(sheet => not changed.has(sheet)) is some(position) {
    fail NothingToIssue { position }
  }
}

pub spec fn is_on_any(change: Change, sheets: [Text]) -> Bool {
  any sheet in sheets { change.markups.has(sheet) }
}

pub spec fn is_accepted(change: Change) -> Bool {
  every _, markup in change.markups { markup.stage == :accepted }
}

pub spec fn is_asked_for(open: [OpenChange], position: Int, sheets: [Text]) -> Bool {
  any i in 0..open.size {
    is_on_any(open[i].change, sheets) and go_together(open, i, position)
  }
}

pub spec fn have_same_changes(a: [OpenChange], b: [OpenChange]) -> Bool {
  (every entry in a { b.has(entry) }) and every entry in b { a.has(entry) }
}

// Returns whether each open change has to go out if these sheets do.
pub fn must_go_with(open: [OpenChange], sheets: [Text]) -> List<Bool> {
  claim can_split(open, result)
  claim every i in 0..open.size { result[i] == is_asked_for(open, i, sheets) }
  claim every i in 0..open.size {
    if is_on_any(open[i].change, sheets) { result[i] }
  }

  claim every lot: List<Bool> {
    if can_split(open, lot) and every i in 0..open.size {
      if is_on_any(open[i].change, sheets) { lot[i] }
    } {
      every i in 0..open.size {
        if result[i] { lot[i] }
      }
    }
  }

  labels = label_groups(open)
  wanted = Set.of(sheets)
  var wanted_labels = Set<Size>()
  for position, entry in open {
    invariant every i in 0..position {
      if is_on_any(open[i].change, sheets) { wanted_labels.has(labels[i]) }
    }

    invariant every label in wanted_labels {
      any i in 0..position { labels[i] == label and is_on_any(open[i].change, sheets) }
    }

    if entry.change.markups.any((sheet, _) => wanted.has(sheet)) {
      wanted_labels.add(labels[position])
    }
  }

  labels.map(label => wanted_labels.has(label))
}

// Returns the changes of every group that has one of these sheets, or fails if any isn't finished.
pub fn changes_to_issue(open: [OpenChange], sheets: [Text]) -> List<OpenChange> {
  // All that goes out has been accepted on every one of its sheets.
  claim if succeeds {
    every entry in result { open.has(entry) and is_accepted(entry.change) }
  }

  // No change that stays behind is on a sheet that was asked for, or on any other that goes out.
  claim if succeeds {
    every left in open {
      result.has(left)
        or (not is_on_any(left.change, sheets)
          and every entry in result { not overlap(left.change, entry.change) })
    }
  }

  // It's those sheets' groups and no others, and is refused only if one of them isn't finished.
  claim if succeeds {
    every i in 0..open.size {
      if is_asked_for(open, i, sheets) { result.has(open[i]) }
    }
  }

  claim if succeeds {
    every entry in result {
      any i in 0..open.size { is_asked_for(open, i, sheets) and identical(open[i], entry) }
    }
  }

  claim succeeds == every i in 0..open.size {
    if is_asked_for(open, i, sheets) { is_accepted(open[i].change) }
  }

  // So if one sheet is asked for, it's that sheet's group, as `find_groups` has it.
  claim every group: List<OpenChange>, first: Int {
    if sheets.size == 1
        and is_group(group, open, first)
        and any entry in group { entry.change.markups.has(sheets[0]) } {
      succeeds == (every entry in group { is_accepted(entry.change) })
        and if succeeds { have_same_changes(result, group) }
    }
  } by {
    sheet_asks_for_its_group(open, group, first, sheets)
  }

  // Finished work is never held up by changes that it could go out without.
  claim every lot: List<Bool> {
    if can_split(open, lot) and every i in 0..open.size {
      if lot[i] { is_accepted(open[i].change) } else { not is_on_any(open[i].change, sheets) }
    } {
      succeeds
    }
  }

  goes = must_go_with(open, sheets)
  var chosen = List<OpenChange>(), unaccepted = 0
  for position, entry in open {
    invariant every i in 0..position {
      if goes[i] { chosen.has(open[i]) }
    }

    invariant every one in chosen {
      any i in 0..position { goes[i] and identical(open[i], one) }
    }

    invariant unaccepted >= 0
    invariant (unaccepted == 0) == every i in 0..position {
      if goes[i] { is_accepted(open[i].change) }
    }

    if not goes[position] { continue }

    chosen.push(entry)
    unaccepted += entry.change.markups.count((_, markup) => markup.stage != :accepted)
  }

  if unaccepted > 0 { fail NotAccepted { markups: unaccepted } }
  chosen
}

proof fn sheet_asks_for_its_group(
  open: [OpenChange],
  group: [OpenChange],
  first: Int,
  sheets: [Text],
) {
  require sheets.size == 1,
    is_group(group, open, first),
    any entry in group { entry.change.markups.has(sheets[0]) }
  claim every i in 0..open.size { is_asked_for(open, i, sheets) == go_together(open, first, i) }
  claim if every entry in group { is_accepted(entry.change) } {
    every i in 0..open.size {
      if go_together(open, first, i) { is_accepted(open[i].change) }
    }
  }

  // Any two changes on the sheet overlap, so it doesn't matter which of them the group has.
  prove every a in 0..open.size, b in 0..open.size {
    if open[a].change.markups.has(sheets[0]) and open[b].change.markups.has(sheets[0]) {
      go_together(open, a, b)
    }
  }
}
