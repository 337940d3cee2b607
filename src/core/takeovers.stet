// A project's open markups can only be taken over so many times. A claim that has no room for all
// of its takeovers makes none, and takes just the sheet's other markups.
import ./change { OpenChange }

pub const max_takeovers = 100_000

// The sheets whose waiting markups would all be takeovers by this drafter, and more than there's
// room for.
pub fn blocked_sheets(open: [OpenChange], drafter: Str, room: Size) -> Set<Text> {
  var takeovers = Map<Text, Int>(), has_others = Set<Text>()
  for entry in open {
    for sheet, markup in entry.change.markups {
      if not markup.needs_drafter() { continue }

      if markup.is_takeover_by(drafter) {
        takeovers.increment(sheet)
      } else {
        has_others.add(sheet)
      }
    }
  }

  takeovers.retain((sheet, count) => count > room and not has_others.has(sheet))
  Set.of(takeovers.keys())
}
