// How far one change has got on one sheet.
import server/store

pub type Stage = pending | drafting | drafted

// `drafters` has everyone who has ever claimed the markup, since any of them may have drawn part of
// it.
pub type Markup { pub readonly stage: Stage = :pending, pub readonly drafters: List<Text> = [] }
  // A drafter is never forgotten.
  claim every method {
    every drafter in old @drafters { @drafters.has(drafter) }
  }

pub Markup is store.Row, Equal

pub fn Markup.new() -> Markup { Markup {} }

pub fn Markup.needs_drafter(self) -> Bool { @stage is :pending }

pub fn Markup.begin(edit self, drafter: Str) {
  require @needs_drafter()
  claim @stage == :drafting and @drafters.has(drafter)

  @stage = :drafting
  @drafters.push_unique(drafter)
}

pub fn Markup.hand_in(edit self) {
  require @stage is :drafting

  @stage = :drafted
}

pub fn Markup.put_back(edit self) {
  require @stage is :drafting

  @stage = :pending
}
