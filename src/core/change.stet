// An engineer's change, with a markup for each sheet that it affects.
import ./markup { Markup, Step }
import ./words { Title }

pub type Status = open | issued | withdrawn

pub data Change {
  title: Title,
  submitted_by: Text,
  submitted_at: Moment,
  markups: Map<Text, Markup>,  // by sheet number
  status: Status = :open,
  issue: Int? = none,  // the number of the issue that it went out in
} where (status == :issued) == (issue is not none)

// Once a drafter has claimed any of its markups, part of it may be on the drawings.
pub fn Change.is_begun(self) -> Bool { @markups.any((_, markup) => not markup.drafters.is_empty()) }

// A takeover is a markup's claim by someone new to it, after its first drafter.
pub fn Change.takeovers(self) -> Size {
  var count: Size = 0
  for _, markup in @markups {
    if not markup.drafters.is_empty() { count += markup.drafters.size - 1 }
  }

  count
}

// Whether this is `was` after a step on these sheets, with nothing else about it changed.
pub spec fn Change.is_after(self, was: Change, step: Step, sheets: Set<Text>) -> Bool {
  identical(self, Change { ..was, markups: @markups })
    and @markups.keys() == was.markups.keys()
    and every sheet: Text {
      if sheets.has(sheet) and was.markups.get(sheet) is some(earlier) {
        @markups.get(sheet) is some(markup) and markup.is_after(earlier, step)
      } else {
        identical(@markups.get(sheet), was.markups.get(sheet))
      }
    }
}

// Returns whether any of the markups on these sheets was due for the step.
pub fn Change.take_step(edit self, step: Step, sheets: Set<Text>) -> Bool {
  claim @is_after(old self, step, sheets)
  claim result or (old self).is_after(old self, step, sheets)

  var was_due = false
  for sheet, edit markup in @markups {
    if sheets.has(sheet) and markup.take_step(step) { was_due = true }
  }

  was_due
}

pub data OpenChange { id: Text, change: Change }
