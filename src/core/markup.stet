// How far one change has got on one sheet.
import server/store

pub type Stage = pending | drafting | drafted | returned | accepted

// `drafters` has everyone who has ever claimed the markup, since any of them may have drawn part of
// it. `round` tells its hand-ins apart, so that a verdict can say which one it's for.
pub type Markup {
  pub readonly stage: Stage = :pending,
  pub readonly drafters: List<Text> = [],
  pub readonly accepted_by: Text? = none,
  pub readonly round: Int = 0,
}
  // An accepted markup has a checker, who isn't one of its drafters.
  claim (@stage == :accepted) == (@accepted_by is not none)
  claim if @accepted_by is some(checker) { not @drafters.has(checker) }

  // Only a markup that's pending can be without a drafter.
  claim @stage == :pending or not @drafters.is_empty()

  // A drafter is never forgotten.
  claim every method {
    every drafter in old @drafters { @drafters.has(drafter) }
  }

  // No two hand-ins have the same round, since it never falls, and rises whenever one is undone.
  claim every method {
    @round > old @round
      or (@round == old @round
        and if (old @stage) is :drafted | :accepted { @stage is :drafted | :accepted })
  }

pub Markup is store.Row, Equal

pub fn Markup.new() -> Markup { Markup {} }

pub fn Markup.needs_drafter(self) -> Bool { @stage is :pending | :returned }

// Whether this drafter's claim would take it over from others.
pub fn Markup.is_takeover_by(self, drafter: Str) -> Bool {
  @needs_drafter() and not @drafters.is_empty() and not @drafters.has(drafter)
}

pub fn Markup.begin(edit self, drafter: Str) {
  require @needs_drafter()
  claim @stage == :drafting and @drafters.has(drafter)

  @stage = :drafting
  @drafters.push_unique(drafter)
}

pub fn Markup.hand_in(edit self) {
  require @stage is :drafting

  @stage = :drafted
}

pub fn Markup.put_back(edit self) {
  require @stage is :drafting

  @stage = :pending
}

// For a back-out, which has to be drafted and checked like any other work.
pub fn Markup.start_over(edit self) {
  claim @stage == :pending and @drafters == old @drafters and @round == old @round + 1

  @stage = :pending
  @accepted_by = none
  @round += 1
}

// What happens to a sheet's markups as it's claimed by this drafter, handed in or released.
pub type Step = begin(Text) | begin_without_takeover(Text) | hand_in | put_back

// Whether this is `was` after a step, which leaves it alone unless it was due.
pub spec fn Markup.is_after(self, was: Markup, step: Step) -> Bool {
  @round == was.round and match (step, was.stage) {
    (:begin(drafter), :pending | :returned) => @stage == :drafting
      and @drafters.has(drafter)
      and every earlier in was.drafters { @drafters.has(earlier) }
    (:begin_without_takeover(drafter), :pending | :returned) if was.drafters.is_empty() =>
      @stage == :drafting and @drafters == [drafter]
    (:begin_without_takeover(drafter), :pending | :returned) if was.drafters.has(drafter) =>
      @stage == :drafting and @drafters == was.drafters
    (:hand_in, :drafting) => @stage == :drafted and @drafters == was.drafters
    (:put_back, :drafting) => @stage == :pending and @drafters == was.drafters
    else => identical(self, was)
  }
}

// Returns whether the markup was due for the step.
pub fn Markup.take_step(edit self, step: Step) -> Bool {
  claim @is_after(old self, step)
  claim result == (self != old self)

  match (step, @stage) {
    (:begin(drafter), :pending | :returned) => @begin(drafter)
    (:begin_without_takeover(drafter), :pending | :returned) if not @is_takeover_by(drafter) =>
      @begin(drafter)
    (:hand_in, :drafting) => @hand_in()
    (:put_back, :drafting) => @put_back()
    else => return false
  }

  true
}

pub type Verdict = accept | send_back
pub type Refusal = own_drafting | not_drafted | already_accepted | wrong_round

// An accepted markup can still be sent back, since a mistake may be noticed late.
pub fn Markup.refusal(self, checker: Str, verdict: Verdict) -> Refusal? {
  if @drafters.has(checker) { return :own_drafting }

  match @stage {
    :pending | :drafting | :returned => :not_drafted
    :drafted => none
    :accepted => if verdict is :accept { :already_accepted } else { none }
  }
}

// `round` is that of the hand-in that the checker saw, or none if it's too large to be any.
pub fn Markup.judge(edit self, checker: Str, verdict: Verdict, round: Int?) {
  claim succeeds
    == (not (old @drafters).has(checker)
      and round == old @round
      and (old @stage == :drafted or (old @stage == :accepted and verdict == :send_back)))
  claim if succeeds and verdict == :accept { @accepted_by == checker and @round == old @round }
  claim if succeeds and verdict == :send_back { @stage == :returned and @round == old @round + 1 }
  claim if fails { self == old self }

  if @refusal(checker, verdict) is some(refusal) { fail refusal }
  if round != @round { fail Refusal.wrong_round }

  match verdict {
    :accept => {
      @stage = :accepted
      @accepted_by = checker
    }
    :send_back => {
      @stage = :returned
      @accepted_by = none
      @round += 1
    }
  }
}
