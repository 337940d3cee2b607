// The limit on takeovers. A takeover is a markup's claim by someone new to it, after its first
// drafter. Each adds a name that later steps of work have to rewrite, so a project's open markups
// can only have so many. `Waiting.share` alone decides what a claim may take, both when a sheet is
// claimed by its number and when the queue looks for one.
import ./change { OpenChange }
import ./markup { Markup }

pub const max_takeovers = 100_000

// A sheet's waiting markups, counted by whether one drafter's claim would take them over.
pub data Waiting { takeovers: Size = 0, others: Size = 0 }

pub fn Waiting.count(edit self, markup: Markup, drafter: Str) {
  if markup.is_takeover_by(drafter) {
    @takeovers += 1
  } else if markup.needs_drafter() {
    @others += 1
  }
}

// Which of those a claim takes.
pub type Share = all | all_but_takeovers | nothing

// A claim that has no room for all of its takeovers makes none.
pub fn Waiting.share(self, room: Size) -> Share {
  if @takeovers <= room { :all } else if @others > 0 { :all_but_takeovers } else { :nothing }
}

expect Waiting { takeovers: 2 }.share(2) == :all and Waiting {}.share(0) == :all
expect Waiting { takeovers: 2, others: 1 }.share(1) == :all_but_takeovers
expect Waiting { takeovers: 2 }.share(1) == :nothing

// It has just the sheets on which something is waiting.
pub fn waiting_by_sheet(active: [OpenChange], drafter: Str) -> Map<Text, Waiting> {
  var by_sheet = Map<Text, Waiting>()
  for entry in active {
    for sheet, markup in entry.change.markups {
      if markup.needs_drafter() {
        by_sheet.get_or_insert(sheet, Waiting {}).count(markup, drafter)
      }
    }
  }

  by_sheet
}
