// A manager's cut-off says "these changes go out next, and the rest wait".
import ./change { OpenChange }
import ./groups { Group }
import ./issue { must_go_with }

// Returns the ids of the changes that a cut-off of these sheets and changes takes in.
pub fn changes_to_cut_off(open: [OpenChange], sheets: [Text], ids: Set<Text>) -> Set<Text> {
  in_named_group = must_go_with(open, sheets)
  var named = List<OpenChange>(), begun = List<OpenChange>()
  for position, entry in open {
    if in_named_group[position] or ids.has(entry.id) { named.push(entry) }
    if entry.change.is_begun() { begun.push(entry) }
  }

  // A begun change may be on the drawings already, so it can't be left to wait.
  is_linked = must_go_with(begun, Group { changes: named }.sheets())
  var taken = Set.of(named.map(entry => entry.id))
  for position, entry in begun {
    if is_linked[position] { taken.add(entry.id) }
  }

  taken
}
