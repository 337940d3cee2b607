// An engineer's change, with a markup for each sheet that it affects.
import ./markup { Markup }
import ./words { Title }

pub type Status = open | issued | withdrawn

pub data Change {
  title: Title,
  submitted_by: Text,
  submitted_at: Moment,
  markups: Map<Text, Markup>,  // by sheet number
  status: Status = :open,
  issue: Int? = none,  // the number of the issue that it went out in
} where (status == :issued) == (issue is not none)

// Once a drafter has claimed any of its markups, part of it may be on the drawings.
pub fn Change.is_begun(self) -> Bool { @markups.any((_, markup) => not markup.drafters.is_empty()) }

pub data OpenChange { id: Text, change: Change }
