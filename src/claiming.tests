// Claims at the limit on takeovers, by number and from the queue. A scene would take minutes to get
// there, so these call the routes' functions on a made-up State.
import ./core/steering { rank_groups }
import ./routes/drafting
import ./routes/queue

// Adds handed-in work on other sheets, until the project has room for this many more takeovers.
fn State.leave_room(edit self, room: Int) {
  var most = passed_around(201)
  var last = passed_around(201 - room - @changes.sum_by(it => it.open_takeovers, "p"))
  for step in [Step.begin("d0"), :hand_in] { expect most.take_step(step) and last.take_step(step) }

  var markups = Map.of(List.filled_by(499, n => n), n => (Text("W{n}"), most))
  markups["W"] = last
  @add_worded("wide", Change { ..change_on([], last), markups })
  expect @changes.sum_by(it => it.open_takeovers, "p") == 100_000 - room
}

// Returns why the claim is refused, by its route or by a rule, or "" if it's made. With no sheet,
// it's from the queue.
fn State.try_claim(edit self, drafter: Str, sheet: Text?) -> Text {
  var after = copy self
  viewer = Viewer { id: drafter, project: "p", roles: [:drafter] }
  _ = match sheet {
    some(number) => drafting.claim_sheet(edit after, viewer, number)
    none => queue.claim_best(edit after, viewer)
  } catch refusal {
    return refusal.reason
  }

  broken = broken_by(drafter, state => { state = copy after }, self)
  if broken == "" { self = after }
  broken
}

fn State.stage_of(self, id: Str, sheet: Str) -> markup.Stage {
  @changes.get(("p", id))?.markups.get(sheet)?.stage else panic("there's no such markup")
}

test "at the limit, a sheet whose markups have different drafters can still be drafted" {
  var state = sample_state()
  state.add_worded("dan's", change_on(["E"], started_over("dan")))
  state.add_worded("pat's", change_on(["E"], started_over("pat")))
  state.leave_room(0)

  expect state.try_claim("dan", "E") == ""
  expect (state.stage_of("dan's", "E"), state.stage_of("pat's", "E")) == (:drafting, :pending)
}

type Drafter = dan | pat | sam
type Contested = x | y
type History = List<Drafter> where it.size <= 2

// A change with one markup, which waits unless it `is_handed_in`. One that nobody has claimed may
// be deferred.
data Drawn { sheet: Contested, drafters: History, is_handed_in: Bool, is_deferred: Bool }

type Backlog = List<Drawn> where it.size <= 8
type Room = Int where -1 <= it <= 3

fn Drawn.is_waiting(self) -> Bool {
  if @drafters.is_empty() { not @is_deferred } else { not @is_handed_in }
}

fn Drawn.is_free_for(self, drafter: Drafter) -> Bool {
  @drafters.is_empty() or @drafters.has(drafter)
}

// Each change's id is its position. The only other work that's waiting is deferred.
fn near_the_limit(backlog: [Drawn], room: Int) -> State {
  var state = door_and_duct_cut_off()
  state.force_withdrawal("sign")
  state.hire("sam", [:drafter])
  for sheet in Contested.all {
    state.sheets.put(("p", sheet.name), Sheet { title: "Plan", revision: 0 })
  }

  for i, drawn in backlog {
    var markup = Markup()
    for turn, drafter in drawn.drafters {
      markup.begin(drafter.name)
      markup.hand_in()
      if turn + 1 < drawn.drafters.size or not drawn.is_handed_in {
        markup.judge("cy", :send_back, markup.round) catch _ { panic("cy never drafts") }
      }
    }

    state.add_worded("{i}", change_on([drawn.sheet.name], markup))
    if drawn.drafters.is_empty() and drawn.is_deferred { state.force_addition("{i}", "A") }
  }

  state.leave_room(room)
  state
}

// The positions of the markups that a claim should take, in the words of README.md.
fn due_to(drafter: Drafter, sheet: Str, backlog: [Drawn], room: Int) -> List<Int> {
  waiting = List
    .filled_by(backlog.size, i => i)
    .filter(i => backlog[i].sheet.name == sheet and backlog[i].is_waiting())
  free = waiting.filter(i => backlog[i].is_free_for(drafter))
  if waiting.size - free.size <= room { waiting } else { free }
}

test "near the limit, a claim takes all that fits, or else all that adds nothing toward it" (
  backlog: Backlog,
  room: Room,
  drafter: Drafter,
  named: Contested?,
) {
  before = near_the_limit(backlog, room)
  viewer = Viewer { id: drafter.name, project: "p", roles: [:drafter] }
  asked_for = rank_groups(before.active_changes(viewer))
    .flat_map(ranked => ranked.waiting_sheets())
    .map(((sheet, _)) => sheet)
    .filter(sheet => named is none or named?.name == sheet)
  due = asked_for
      .map(sheet => due_to(drafter, sheet, backlog, room))
      .first_where(positions => not positions.is_empty())
    else []

  var after = copy before
  refusal = after.try_claim(drafter.name, named.map(sheet => Text(sheet.name)))
  expect (refusal == "") == not due.is_empty()
  expect refusal.contains("changed hands") == (due.is_empty() and not asked_for.is_empty())
  for i, drawn in backlog {
    expect after.stage_of("{i}", drawn.sheet.name)
      == if due.has(i) { :drafting } else { before.stage_of("{i}", drawn.sheet.name) }
  }
}

test "near the limit, drafters who keep asking the queue get through all of its work" (
  backlog: Backlog,
  room: Room,
) {
  var state = near_the_limit(backlog, room)
  for drafter in Drafter.all {
    viewer = Viewer { id: drafter.name, project: "p", roles: [:drafter] }
    for _ in Contested.all { _ = state.try_claim(drafter.name, none) }
    for sheet in state.sheets_held_by(viewer, drafter.name) {
      expect state.step_markups(viewer, :hand_in, Set.of([sheet]))
      expect state.sheets.update(("p", sheet), row => { row.holder = none })
    }
  }

  for i, drawn in backlog {
    if drawn.is_waiting() { expect state.stage_of("{i}", drawn.sheet.name) == :drafted }
  }
}

test "the queue passes over a sheet with no room for its takeovers, and a deferred change is no help" {
  dans = Drawn { sheet: :x, drafters: [:dan], is_handed_in: false, is_deferred: false }
  deferred = Drawn { ..dans, drafters: [], is_deferred: true }
  backlog = [dans, dans, deferred] + List.filled(3, Drawn { ..dans, sheet: :y, drafters: [] })
  room = each(-1..3)
  var state = near_the_limit(backlog, room)

  expect state.try_claim("pat", none) == ""
  expect state.sheets_held_by(Viewer { id: "pat", project: "p", roles: [] }, "pat")
    == if room == 2 { ["x"] } else { ["y"] }
  if room == 2 { return }

  for sheet in [none, some(Text("x"))] {
    expect state.try_claim("pat", sheet).contains("changed hands")
  }

  expect state.try_claim("dan", none) == "" and state.stage_of("0", "x") == :drafting
}

test "a holder who claims again gets the limit's refusal only if there's a markup that they can't take" {
  var state = sample_state()
  state.leave_room(0)
  expect state.try_claim("dan", "C") == ""

  state.add_worded("pat's", change_on(["C"], started_over("pat")))
  expect state.try_claim("dan", "C").contains("changed hands")
}

test "a route and the stored rule refuse a claim in the same words" {
  var state = sample_state()
  state.add_worded("dan's", change_on(["E"], started_over("dan")))
  state.leave_room(0)
  by_rule = broken_by_claiming_e("pat", copy state)
  expect by_rule != "" and state.try_claim("pat", "E") == by_rule
}

// The scripts in slow/ see this refusal as the built server sends it.
test "the limit's refusal is a 409 that says why" {
  refused = drafting.too_many_takeovers()
  expect refused.status == 409 and refused.code == error.conflict("any other").code
  expect refused.reason == "This project's open markups have changed hands too many times."
}
