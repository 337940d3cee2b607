// A manager's cut-off says "these changes go out next, and the rest wait".
import ./change { OpenChange }
import ./groups { Group, can_split, overlap }
import ./issue { is_asked_for, is_on_any, must_go_with }

pub spec fn is_named(open: [OpenChange], position: Int, sheets: [Text], ids: Set<Text>) -> Bool {
  0 <= position < open.size and (ids.has(open[position].id) or is_asked_for(open, position, sheets))
}

// Whether `lot` has every begun change that shares a sheet with this one.
pub spec fn has_begun_beside(lot: Set<Text>, open: [OpenChange], entry: OpenChange) -> Bool {
  every other in open {
    if other.change.was_claimed() and overlap(entry.change, other.change) { lot.has(other.id) }
  }
}

// Returns the ids of the changes that a cut-off of these sheets and changes takes in.
pub fn changes_to_cut_off(open: [OpenChange], sheets: [Text], ids: Set<Text>) -> Set<Text> {
  // It has each named change, and each named sheet's whole group.
  claim every i in 0..open.size {
    if is_named(open, i, sheets, ids) { result.has(open[i].id) }
  }

  // No begun change is left outside on any of its sheets.
  claim every id in result {
    any entry in open { entry.id == id and has_begun_beside(result, open, entry) }
  }

  // It has nothing that it could do without.
  claim every lot: Set<Text> {
    if (every i in 0..open.size {
      if is_named(open, i, sheets, ids) { lot.has(open[i].id) }
    })
        and every entry in open {
          if lot.has(entry.id) { has_begun_beside(lot, open, entry) }
        } {
      every id in result { lot.has(id) }
    }
  }

  named = named_changes(open, sheets, ids)

  // A begun change may be on the drawings already, so it can't be left to wait.
  begun = open.filter(entry => entry.change.is_begun())
  prove every entry in begun {
    entry.change.was_claimed() and any other in open { identical(other, entry) }
  }

  prove every entry in open {
    if entry.change.was_claimed() {
      any other in begun { identical(other, entry) }
    }
  }

  var taken = ids_linked_to(begun, Group { changes: named }.sheets())
  prove every entry in named { has_begun_beside(taken, open, entry) }

  spec linked = taken
  taken.extend(named.map(entry => entry.id))
  prove every entry in open {
    if has_begun_beside(linked, open, entry) { has_begun_beside(taken, open, entry) }
  }

  prove every id in taken {
    linked.has(id) or any entry in named { entry.id == id }
  }

  taken
}

fn named_changes(open: [OpenChange], sheets: [Text], ids: Set<Text>) -> List<OpenChange> {
  claim every i in 0..open.size {
    if is_named(open, i, sheets, ids) { result.has(open[i]) }
  }

  claim every entry in result {
    any i in 0..open.size { is_named(open, i, sheets, ids) and identical(open[i], entry) }
  }

  in_named_group = must_go_with(open, sheets)
  var named = List<OpenChange>()
  for position, entry in open {
    if in_named_group[position] or ids.has(entry.id) { named.push(entry) }
  }

  named
}

// Whether `lot` has each of these changes that shares a sheet with this one.
spec fn has_all_beside(lot: Set<Text>, changes: [OpenChange], entry: OpenChange) -> Bool {
  every other in changes {
    if overlap(entry.change, other.change) { lot.has(other.id) }
  }
}

// The ids of the changes that are on these sheets, or are linked to one that is by the others.
fn ids_linked_to(changes: [OpenChange], sheets: [Text]) -> Set<Text> {
  claim every entry in changes {
    if is_on_any(entry.change, sheets) { result.has(entry.id) }
  }

  claim every id in result {
    any entry in changes { entry.id == id and has_all_beside(result, changes, entry) }
  }

  claim every lot: Set<Text> {
    if every entry in changes {
      if lot.has(entry.id) {
        has_all_beside(lot, changes, entry)
      } else {
        not is_on_any(entry.change, sheets)
      }
    } {
      every id in result { lot.has(id) }
    }
  } by {
    prove if every entry in changes {
      if lot.has(entry.id) { has_all_beside(lot, changes, entry) }
    } {
      can_split(changes, changes.map(entry => lot.has(entry.id)))
    }
  }

  is_linked = must_go_with(changes, sheets)
  var ids = Set<Text>()
  for position, entry in changes {
    invariant every i in 0..position {
      if is_linked[i] { ids.has(changes[i].id) }
    }

    invariant every id in ids {
      any i in 0..position { is_linked[i] and changes[i].id == id }
    }

    if is_linked[position] { ids.add(entry.id) }
  }

  ids
}
