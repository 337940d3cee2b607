// An engineer's change, with a markup for each sheet that it affects.
import ./markup { Markup, Step }
import ./words { Title }

pub type Status = open | issued | withdrawn

// A cut-off marks each change that it takes in, and runs for as long as one of them is open.
pub data CutOff { cut_by: Text, cut_at: Moment }

pub data Change {
  title: Title,
  submitted_by: Text,
  submitted_at: Moment,
  markups: Map<Text, Markup>,  // by sheet number
  status: Status = :open,
  issue: Int? = none,      // the number of the issue that it went out in
  back_out: Bool = false,  // whether its markups now mean "make sure that none of this is shown"
  cut_off: CutOff? = none,
}
  where (status == :issued) == (issue is not none),
    // So a back-out holds up its group for as long as it's open, and can't be issued.
    not (back_out and status == :open and are_accepted(markups))

fn are_accepted(markups: Map<Text, Markup>) -> Bool {
  markups.all((_, markup) => markup.stage is :accepted)
}

// Once a drafter has claimed any of its markups, part of it may be on the drawings.
pub fn Change.is_begun(self) -> Bool {
  claim result == @was_claimed()

  @markups.any((_, markup) => not markup.drafters.is_empty())
}

pub spec fn Change.was_claimed(self) -> Bool {
  any _, markup in @markups { not markup.drafters.is_empty() }
}

pub fn Change.is_in_cut_off(self) -> Bool { @status is :open and @cut_off is not none }

// Whether this is `was` with its claimed markups started over, and its others gone.
pub spec fn Change.is_back_out_of(self, was: Change) -> Bool {
  @back_out
    and (@title, @submitted_by, @submitted_at) == (was.title, was.submitted_by, was.submitted_at)
    and (@status, @issue, @cut_off) == (was.status, was.issue, was.cut_off)
    and every sheet: Text {
      if was.markups.get(sheet) is some(earlier) and not earlier.drafters.is_empty() {
        @markups.get(sheet) is some(markup)
          and markup.stage == :pending
          and markup.drafters == earlier.drafters
          and markup.round == earlier.round + 1
      } else {
        not @markups.has(sheet)
      }
    }
}

pub type CantWithdraw = backing_out | sheet_held

// Returns an open change as it is once someone has asked to withdraw it.
pub fn Change.after_withdrawal(self) -> Change {
  claim fails == (@back_out or any _, markup in @markups { markup.stage == :drafting })
  claim if succeeds {
    if every _, markup in @markups { markup.drafters.is_empty() } {
      identical(result, Change { ..self, status: :withdrawn })
    } else {
      result.is_back_out_of(self)
    }
  }

  if @back_out { fail CantWithdraw.backing_out }
  if not @is_begun() { return Change { ..self, status: :withdrawn } }
  if @markups.any((_, markup) => markup.stage is :drafting) { fail CantWithdraw.sheet_held }

  var markups = copy @markups
  markups.retain((_, markup) => not markup.drafters.is_empty())
  for _, edit markup in markups { markup.start_over() }
  Change { ..self, markups, back_out: true }
}

// Returns an open change with a checker's verdict on one markup, which may complete a back-out.
pub fn Change.after_verdict(self, sheet: Str, take judged: Markup) -> Change {
  var markups = copy @markups
  markups[sheet] = judged
  status: Status = if @back_out and are_accepted(markups) { :withdrawn } else { @status }
  Change { ..self, markups, status }
}

// A takeover is a markup's claim by someone new to it, after its first drafter.
pub fn Change.takeovers(self) -> Size {
  var count: Size = 0
  for _, markup in @markups {
    if not markup.drafters.is_empty() { count += markup.drafters.size - 1 }
  }

  count
}

// Whether this is `was` after a step on these sheets, with nothing else about it changed.
pub spec fn Change.is_after(self, was: Change, step: Step, sheets: Set<Text>) -> Bool {
  identical(self, Change { ..was, markups: @markups })
    and @markups.keys() == was.markups.keys()
    and every sheet: Text {
      if sheets.has(sheet) and was.markups.get(sheet) is some(earlier) {
        @markups.get(sheet) is some(markup) and markup.is_after(earlier, step)
      } else {
        identical(@markups.get(sheet), was.markups.get(sheet))
      }
    }
}

// Returns whether any of the markups on these sheets was due for the step.
pub fn Change.take_step(edit self, step: Step, sheets: Set<Text>) -> Bool {
  claim @is_after(old self, step, sheets)
  claim result or (old self).is_after(old self, step, sheets)

  var was_due = false
  for sheet, edit markup in @markups {
    invariant every other, was in old @markups {
      @markups.get(other) is some(now)
        and if sheets.has(other) and not _rest.has(other) {
          now.is_after(was, step) and (was_due or was.is_after(was, step))
        } else {
          identical(now, was)
        }
    }

    if sheets.has(sheet) and markup.take_step(step) { was_due = true }
  }

  was_due
}

pub data OpenChange { id: Text, change: Change }
