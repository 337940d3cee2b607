// Follows the overlaps among open changes. A sheet is one drawing, so it can't go out with one of
// its changes and without another, and a change can't go out on only some of its sheets. Changes
// that share a sheet, directly or through others, therefore form a group.
import graph
import ./change { Change, OpenChange }

pub spec fn overlap(a: Change, b: Change) -> Bool {
  any sheet, _ in a.markups { b.markups.has(sheet) }
}

// Whether the changes could go out in two lots, with `is_first` saying which lot each is in.
pub spec fn can_split(open: [OpenChange], is_first: [Bool]) -> Bool {
  is_first.size == open.size and every i in 0..open.size, j in 0..open.size {
    if overlap(open[i].change, open[j].change) { is_first[i] == is_first[j] }
  }
}

// Whether there's no way for the changes at these positions to go out apart.
pub spec fn go_together(open: [OpenChange], i: Int, j: Int) -> Bool {
  opaque
  0 <= i < open.size and 0 <= j < open.size and every is_first: List<Bool> {
    if can_split(open, is_first) { is_first[i] == is_first[j] }
  }
}

// Whether `changes` has those that go together with the one at `position`, and no others.
pub spec fn is_group(changes: [OpenChange], open: [OpenChange], position: Int) -> Bool {
  (every i in 0..open.size {
    if go_together(open, position, i) { changes.has(open[i]) }
  })
    and every entry in changes {
      any i in 0..open.size { go_together(open, position, i) and identical(open[i], entry) }
    }
}

// Returns a label for each change. Those with the same label are one group.
pub fn label_groups(open: [OpenChange]) -> List<Size> {
  claim result.size == open.size

  // Changes that share a sheet are in the same group.
  claim every i in 0..open.size, j in 0..open.size {
    if overlap(open[i].change, open[j].change) { result[i] == result[j] }
  }

  // No change waits for another without need: there's no way to split a group.
  claim every is_first: List<Bool> {
    if can_split(open, is_first) {
      every i in 0..open.size, j in 0..open.size {
        if result[i] == result[j] { is_first[i] == is_first[j] }
      }
    }
  }

  // So each group is just the changes that have to go together.
  claim every i in 0..open.size, j in 0..open.size {
    (result[i] == result[j]) == go_together(open, i, j)
  }

  // Each change is joined to the first one that was seen on each of its sheets.
  var sets = graph.UnionFind(), first_on = Map<Text, Size>()
  for position, entry in open {
    invariant joins_all_before(position, sets, first_on, open)
    invariant joins_only_what_it_must(sets, first_on, open)

    for sheet, _ in entry.change.markups {
      invariant joins_all_before(position, sets, first_on, open)
      invariant joins_only_what_it_must(sets, first_on, open)
      invariant every seen, _ in entry.change.markups {
        _rest.has(seen) or is_joined(position, seen, sets, first_on)
      }

      first = first_on.get_or_insert(sheet, position)
      prove overlap(open[first].change, open[position].change)
      _ = sets.union(first, position)
    }
  }

  labels = sets.labels(open.size)
  prove every i in 0..open.size, j in 0..open.size {
    if go_together(open, i, j) { labels[i] == labels[j] }
  } by {
    prove can_split(open, labels.map(label => label == labels[i]))
  }

  labels
}

pub data Group { changes: List<OpenChange> }

// Keeps the order of `open`, both within a group and among the groups' first changes.
pub fn find_groups(open: [OpenChange]) -> List<Group> {
  claim every group in result {
    any i in 0..open.size { is_group(group.changes, open, i) }
  }

  claim every entry in open {
    any group in result { group.changes.has(entry) }
  }

  labels = label_groups(open)
  var groups = Map<Size, Group>()
  for position, entry in open {
    invariant every i in 0..position {
      groups.get(labels[i]) is some(group) and group.changes.has(open[i])
    }

    invariant every label, group in groups {
      not group.changes.is_empty() and every one in group.changes {
        any i in 0..position { labels[i] == label and identical(open[i], one) }
      }
    }

    groups.get_or_insert(labels[position], Group { changes: [] }).changes.push(entry)
  }

  groups.values()
}

// A group is wholly inside a cut-off or wholly outside it, since what would link the two is
// deferred.
pub fn Group.is_cut_off(self) -> Bool { @changes.any(entry => entry.change.is_in_cut_off()) }

// In order of their numbers.
pub fn Group.sheets(self) -> List<Text> {
  // No change's sheet is left out.
  claim every entry in @changes {
    every sheet, _ in entry.change.markups { result.has(sheet) }
  }

  // There are no others.
  claim every sheet in result {
    any entry in @changes { entry.change.markups.has(sheet) }
  }

  Set.of(@changes.flat_map(entry => entry.change.markups.keys())).keys().sorted()
}

// ## What label_groups' loops keep true

spec fn is_joined(
  position: Int,
  sheet: Text,
  sets: graph.UnionFind,
  first_on: Map<Text, Size>,
) -> Bool {
  first_on.get(sheet) is some(first)
    and sets.smallest_in_set(first) == sets.smallest_in_set(position)
}

spec fn joins_all_before(
  end: Int,
  sets: graph.UnionFind,
  first_on: Map<Text, Size>,
  open: [OpenChange],
) -> Bool {
  end <= open.size and every i in 0..end {
    every sheet, _ in open[i].change.markups { is_joined(i, sheet, sets, first_on) }
  }
}

spec fn joins_only_what_it_must(
  sets: graph.UnionFind,
  first_on: Map<Text, Size>,
  open: [OpenChange],
) -> Bool {
  (every sheet, first in first_on { first < open.size and open[first].change.markups.has(sheet) })
    and splits_no_set(sets, open)
}

spec fn splits_no_set(sets: graph.UnionFind, open: [OpenChange]) -> Bool {
  every is_first: List<Bool> {
    if can_split(open, is_first) {
      every i in 0..open.size, j in 0..open.size {
        if sets.smallest_in_set(i) == sets.smallest_in_set(j) { is_first[i] == is_first[j] }
      }
    }
  }
}
