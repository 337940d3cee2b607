// These tests break each rule in rules/ on purpose. The routes never do, so nothing else would
// notice if a rule were weakened.
import ./core/steering { waiting_sheets }
import ./routes/drafting
import ./routes/queue

fn drafted_markup() -> Markup {
  var markup = Markup()
  markup.begin("dan")
  markup.hand_in()
  markup
}

fn accepted_markup(checker: Str = "cy") -> Markup {
  var markup = drafted_markup()
  markup.judge(checker, :accept, round: 0) catch _ { panic("only dan drafted it") }
  markup
}

fn change_on(sheets: [Str], markup: Markup) -> Change {
  markups = Map.of(sheets, sheet => (Text(sheet), markup))
  Change { title: "Door", submitted_by: "eve", submitted_at: Moment.epoch(), markups }
}

fn State.hire(edit self, name: Str, roles: List<Role>, project: Str = "p") {
  @people.put((project, name), Person { name, roles })
}

fn State.add_worded(edit self, id: Str, change: Change) {
  @changes.put(("p", id), change)
  for sheet, _ in change.markups {
    @wordings.put(("p", id, sheet), Wording { instruction: "Redraw" })
  }
}

// In project "p", the door is accepted on A and B, and the duct on B. Dan holds C, and is drafting
// the vent there. Nobody has begun the sign, on D. No change is on E.
fn sample_state() -> State {
  var state = State {}, begun = Markup()
  begun.begin("dan")
  state.projects.put("p", Project { name: "Clinic", created_by: "mia" })
  state.hire("mia", [:manager])
  state.hire("eve", [:engineer])
  state.hire("dan", [:drafter])
  state.hire("pat", [:drafter])
  state.hire("cy", [:checker])
  for sheet in ["A", "B", "D", "E"] {
    state.sheets.put(("p", sheet), Sheet { title: "Plan", revision: 3 })
  }

  state.sheets.put(("p", "C"), Sheet { title: "Plan", revision: 3, holder: "dan" })
  state.add_worded("door", change_on(["A", "B"], accepted_markup()))
  state.add_worded("duct", change_on(["B"], accepted_markup()))
  state.add_worded("vent", change_on(["C"], begun))
  state.add_worded("sign", change_on(["D"], Markup()))
  state
}

// Returns the first rule that this edit by `user_id` breaks, or "" if there's none.
fn broken_by(user_id: Str, make_edit: fn(edit State), before: State = sample_state()) -> Text {
  var after = copy before, tx = saved_state.fake_tx(user_id, Moment.epoch())
  make_edit(edit after)
  saved_state.run_rules(before, after, edit tx)
  tx.broken_rule.map(failure => "{failure.text()}") else ""
}

fn State.set_markup(edit self, id: Str, sheet: Str, markup: Markup) {
  expect @changes.update(("p", id), change => { change.markups[sheet] = markup })
}

fn State.set_revision(edit self, sheet: Str, revision: Int) {
  expect @sheets.update(("p", sheet), row => { row.revision = revision })
}

// Makes issue 1 of exactly these changes and sheets, whether or not they belong together.
fn State.force_issue(edit self, ids: List<Text>, sheets: [Str], revision: Int = 4) {
  for id in ids {
    expect @changes.update(("p", id), change => {
      change = Change { ..change, status: :issued, issue: 1 }
    })
  }

  for sheet in sheets { @set_revision(sheet, revision) }
  revisions = Map.of(sheets, sheet => (Text(sheet), revision))
  @issues.put(("p", 1), Issue {
    issued_by: "mia",
    issued_at: Moment.epoch(),
    changes: ids,
    revisions,
  })
}

fn door_and_duct_issued() -> State {
  var state = sample_state()
  state.force_issue(["door", "duct"], ["A", "B"])
  state
}

test "a group is issued whole, and only once it's accepted" {
  expect broken_by("mia", state => state.force_issue(["door", "duct"], ["A", "B"])) == ""
  expect broken_by("mia", state => state.force_issue(["door"], ["A"]))
    == "a change is issued on all of its sheets at once"
  expect broken_by("mia", state => state.force_issue(["door"], ["A", "B"]))
    == "a change that's left on an issued sheet is deferred, and has never been claimed"
  expect broken_by("mia", state => state.force_issue(["sign"], ["D"]))
    == "only accepted markups are issued"
}

fn State.relist(edit self, ids: List<Text>) {
  expect @issues.update(("p", 1), issue => { issue.changes = ids })
}

test "an issue lists the changes that go out in it, and no others" {
  listed: List<Text> = match each(0..4) {
    0 => ["door"]
    1 => ["door", "duct", "sign"]
    2 => ["door", "duct", "unknown"]
    else => []
  }

  rule = "an issue lists just the changes that go out in it"
  expect rule == broken_by("mia", state => {
    state.force_issue(["door", "duct"], ["A", "B"])
    state.relist(listed)
  })

  expect broken_by("mia", state => state.force_issue([], [])) == rule
}

test "a sheet isn't issued unless one of the issue's changes is on it" {
  expect broken_by("mia", state => state.force_issue(["door", "duct"], ["A", "B", "E"]))
    == "each of an issue's sheets carries one of its changes"
}

test "a revision rises by one for an issue, and for nothing else" {
  expect broken_by("mia", state => state.force_issue(["door", "duct"], ["A", "B"], each(3, 5)))
    == "an issue raises each of its sheets' revisions by one"
  expect broken_by("mia", state => state.set_revision("A", 4))
    == "only an issue changes a sheet's revision"
}

test "what has been issued is final" {
  issued = door_and_duct_issued()
  expect broken_by("mia", state => state.issues.remove(("p", 1)), issued)
    == "an issue takes the next number, and never changes"
  expect broken_by(
    "mia",
    state => state.changes.put(("p", "duct"), change_on(["B"], accepted_markup())),
    issued,
  ).contains("is final once closed")
}

test "an issue can't be rewritten, or skip a number" {
  issued = door_and_duct_issued()
  first = issued.issues.get(("p", 1)) else panic("it has just been made")

  rule = "an issue takes the next number, and never changes"
  expect broken_by("mia", state => state.relist(["duct", "door"]), issued) == rule
  expect broken_by("mia", state => state.issues.put(("p", 3), first), issued) == rule
}

test "a change can't be removed, or edited once it's issued" {
  issued = door_and_duct_issued()
  rule = "a change keeps its title and its submission, and is final once closed"
  expect broken_by("mia", state => state.changes.remove(("p", each("door", "sign"))), issued)
    == rule
  expect rule == broken_by("mia", state => {
    expect state.changes.update(("p", "door"), change => { change.title = "Lamp" })
  }, issued)
}

test "an issue's project can't be removed, nor its manager renamed" {
  issued = door_and_duct_issued()
  rule = "projects and people are never removed, and people keep their names"
  expect broken_by("mia", state => state.projects.remove("p"), issued) == rule
  expect rule == broken_by("mia", state => {
    expect state.people.update(("p", "mia"), person => { person.name = "max" })
  }, issued)
}

test "a sheet's title can't be rewritten" {
  expect "a sheet keeps its title for as long as it's in the register" == broken_by(
    "mia",
    state => {
      expect state.sheets.update(("p", "A"), sheet => { sheet.title = "Roof" })
    },
    door_and_duct_issued(),
  )
}

test "an open change's title and submission can't be rewritten" {
  expect "a change keeps its title and its submission, and is final once closed" == broken_by(
    "mia",
    state => match each(0..3) {
      0 => expect state.changes.update(("p", "sign"), change => { change.title = "Lamp" })
      1 => expect state.changes.update(("p", "sign"), change => { change.submitted_by = "pat" })
      else => expect state.changes.update(("p", "sign"), change => { change.submitted_at += 1s })
    },
    door_and_duct_issued(),
  )
}

test "a sheet can't be removed once a change has named it, whatever became of that" {
  var before = sample_state()
  before.force_issue(["door", "duct"], ["A", "B"])
  before.force_withdrawal("sign")
  before.wordings.put(("other", "door", "E"), Wording { instruction: "Redraw" })
  expect broken_by("eve", state => state.sheets.remove(("p", "E")), before) == ""

  before.force_addition("vent", "E")
  before.force_back_out("vent", [("C", started_over())])
  expect broken_by("eve", state => state.sheets.remove(("p", each("A", "C", "D", "E"))), before)
    == "a sheet that a change has ever named stays in the register"
}

test "an instruction is never rewritten, and a return's reason only while its change is open" {
  rule = "an instruction is never rewritten, nor any wording once its change is closed"
  key: (Text, Text, Text) = ("p", "door", "A")
  expect broken_by("eve", state => state.wordings.put(key, Wording { instruction: "Erase" }))
    == rule
  expect broken_by("eve", state => state.wordings.remove(key)) == rule

  issued = door_and_duct_issued()
  returned = Wording { instruction: "Redraw", last_return: Return { by: "cy", reason: "Too wide" } }
  expect broken_by("cy", state => state.wordings.put(key, returned)) == ""
  expect broken_by("cy", state => state.wordings.put(key, returned), issued) == rule
}

test "a change can't arrive already accepted, on a sheet that isn't registered, or with no instruction" {
  rule = "a change begins with each markup pending, on a registered sheet and with an instruction"
  expect broken_by("eve", state => state.add_worded("new", change_on(["A"], Markup()))) == ""
  for change in [change_on(["A"], accepted_markup()), change_on(["Z"], Markup())] {
    expect broken_by("eve", state => state.add_worded("new", change)) == rule
  }

  expect broken_by("eve", state => state.changes.put(("p", "new"), change_on(["A"], Markup())))
    == rule
}

fn State.force_addition(edit self, id: Str, sheet: Str, engineer: Text? = "eve") {
  @set_markup(id, sheet, Markup())
  @wordings.put(("p", id, sheet), Wording { instruction: "Redraw", added_by: engineer })
}

fn State.set_sheets(edit self, id: Str, sheets: [Str]) {
  markups = change_on(sheets, Markup()).markups
  expect @changes.update(("p", id), change => { change = Change { ..change, markups } })
}

test "a change gains one registered sheet at a time, last and undrafted, and loses none for it" {
  expect broken_by("eve", state => state.force_addition(each("door", "vent", "sign"), "E")) == ""
  expect broken_by("eve", state => {
    state.force_addition("sign", "A")
    match each(0..8) {
      0 => state.set_markup("sign", "A", accepted_markup("eve"))
      1 => state.set_markup("sign", "A", started_over())
      2 => state.force_addition("sign", "E")
      3 => state.set_sheets("sign", ["D", "Z"])
      4 => state.set_sheets("sign", ["A", "D"])
      5 => state.set_sheets("sign", ["E", "A"])
      6 => state.set_sheets("sign", ["A"])
      else => state.force_withdrawal("sign")
    }
  }).contains("only gains a sheet by an addition")
}

test "a change gains no sheet once it's closed, or being backed out" {
  var before = door_nearly_backed_out()
  before.force_withdrawal("sign")
  before.force_issue(["duct"], ["B"])
  expect broken_by("eve", state => state.force_addition(each("duct", "sign"), "E"), before)
    .contains("is final once closed")
  expect broken_by("eve", state => state.force_addition("door", "E"), before)
    .contains("only gains a sheet by an addition")
}

test "an added markup needs an instruction of its own" {
  var before = sample_state()
  if each(false, true) {
    before.wordings.put(("p", "sign", "A"), Wording { instruction: "Old" })
  }

  expect broken_by("eve", state => state.set_markup("sign", "A", Markup()), before)
    == "a change only gains a sheet by an addition, and only loses one as a back-out begins"
}

test "an addition touches no other markup, reason or claim, even one that its sender could" {
  var before = sample_state(), returned = accepted_markup()
  returned.judge("eve", :send_back, round: 0)
  before.hire("eve", Role.all)
  var edited = copy before
  match each(0..4) {
    0 => edited.set_markup("door", "A", returned)
    1 => edited.set_markup("duct", "B", returned)
    2 => edited.set_reason("eve")
    else => expect edited.sheets.update(("p", "C"), sheet => { sheet.holder = none })
  }

  expect broken_by("eve", state => { state = copy edited }, before) == ""
  edited.force_addition("door", "C")
  expect broken_by("eve", state => { state = copy edited }, before)
    == "adding a sheet leaves every other markup, and the work on it, as it was"
}

fn vent_handed_in() -> State {
  var state = sample_state()
  state.set_markup("vent", "C", drafted_markup())
  state
}

test "a drafter can't check their work under another name, or be forgotten" {
  expect broken_by(
    "cy",
    state => state.set_markup("vent", "C", accepted_markup()),
    vent_handed_in(),
  ) == ""
  expect broken_by("dan", state => state.set_markup("vent", "C", accepted_markup()))
    == "nobody checks their own drafting"
  expect broken_by("dan", state => state.set_markup("vent", "C", Markup()))
    == "a markup's drafters are never forgotten"
}

test "a held sheet is its holder's alone" {
  handed_in = drafted_markup()
  expect broken_by("dan", state => state.set_markup("vent", "C", handed_in)) == ""
  expect broken_by("pat", state => state.set_markup("vent", "C", handed_in))
    .contains("holder drafts")

  taken = Sheet { title: "Plan", revision: 3, holder: "pat" }
  expect broken_by("pat", state => state.sheets.put(("p", "D"), taken)) == ""
  expect broken_by("pat", state => state.sheets.put(("p", "C"), taken))
    == "only a free sheet can be claimed"
}

test "nobody claims or hands in a markup without being recorded" {
  rule = "only a sheet's holder drafts on it, and they're recorded"
  var by_dan = Markup(), by_pat = Markup()
  by_dan.begin("dan")
  by_pat.begin("pat")

  var pat_holds = sample_state()
  for sheet in ["C", "D"] {
    expect pat_holds.sheets.update(("p", sheet), row => { row.holder = "pat" })
  }

  expect broken_by("pat", state => state.set_markup("sign", "D", by_pat), pat_holds) == ""
  expect broken_by("pat", state => state.set_markup("sign", "D", by_pat)) == rule
  expect broken_by("pat", state => state.set_markup("sign", "D", by_dan), pat_holds) == rule
  expect broken_by("pat", state => state.set_markup("vent", "C", drafted_markup()), pat_holds)
    == rule
}

test "a drafter can't return their own work, nor a checker accept in another's name" {
  var returned = drafted_markup(), before = vent_handed_in()
  returned.judge("cy", :send_back, round: 0)
  before.hire("dan", [:drafter, :checker])

  rule = "nobody checks their own drafting"
  expect broken_by("cy", state => state.set_markup("vent", "C", returned), before) == ""
  expect broken_by("dan", state => state.set_markup("vent", "C", returned), before) == rule
  expect broken_by("cy", state => state.set_markup("vent", "C", accepted_markup("zed")), before)
    == rule
}

test "only a manager changes a project's people" {
  checker = Person { name: "dan", roles: [:checker] }
  expect broken_by("mia", state => state.people.put(("p", "dan"), checker)) == ""
  expect broken_by("dan", state => state.people.put(("p", "dan"), checker))
    == "only a project's manager changes its people, though anyone may leave"
}

test "someone may leave, but can't remove another, or add a row to a project that they aren't in" {
  rule = "only a project's manager changes its people, though anyone may leave"
  expect broken_by("cy", state => state.hire("cy", [])) == ""
  expect broken_by("cy", state => state.hire("eve", [])) == rule
  expect broken_by("zed", state => state.hire("zed", [])) == rule
  expect rule == broken_by("cy", state => for name in ["cy", "eve"] { state.hire(name, []) })
}

fn State.force_withdrawal(edit self, id: Str) {
  expect @changes.update(("p", id), change => { change = Change { ..change, status: :withdrawn } })
}

test "only a change that nobody has begun is withdrawn at once" {
  expect broken_by("eve", state => state.force_withdrawal("sign")) == ""
  expect broken_by("eve", state => state.force_withdrawal("vent")).contains("can't be withdrawn")
}

fn started_over(drafter: Str = "dan") -> Markup {
  var markup = Markup()
  markup.begin(drafter)
  markup.start_over()
  markup
}

// Makes a change into a back-out with exactly these markups, whether or not they're the right ones.
fn State.force_back_out(edit self, id: Str, markups: List<(Text, Markup)>, status: Status = :open) {
  expect @changes.update(("p", id), change => {
    change = Change { ..change, markups: Map.of_pairs(markups), status, back_out: true }
  })
}

test "a back-out starts over on every markup that was claimed, and drops just the others" {
  var before = sample_state()
  before.set_markup("door", "E", Markup())
  a = (Text("A"), started_over())
  b = (Text("B"), started_over())
  expect broken_by("eve", state => state.force_back_out("door", [a, b]), before) == ""

  expect "a back-out starts over on just the markups that were ever claimed" == broken_by(
    "eve",
    state => match each(0..9) {
      0 => state.force_back_out("door", [a])
      1 => state.force_back_out("door", [a, ("B", accepted_markup())])
      2 => state.force_back_out("door", [a, ("B", drafted_markup())])
      3 => state.force_back_out("door", [a, ("B", started_over("pat"))])
      4 => state.force_back_out("door", [a, b, ("E", Markup())])
      5 => state.force_back_out("door", [a, b, ("D", started_over())])
      6 => state.force_back_out("door", [a, b], :withdrawn)
      7 => state.force_back_out("vent", [("C", started_over())])
      else => state.force_back_out("sign", [("D", Markup())])
    },
    before,
  )
}

// The door's back-out is accepted on A, and handed in on B.
fn door_nearly_backed_out() -> State {
  var state = sample_state()
  state.force_back_out("door", [("A", accepted_markup()), ("B", drafted_markup())])
  state
}

test "a back-out ends when all of it is accepted, and in no other way" {
  before = door_nearly_backed_out()
  done: List<(Text, Markup)> = [("A", accepted_markup()), ("B", accepted_markup())]
  expect broken_by("cy", state => state.force_back_out("door", done, :withdrawn), before) == ""
  expect broken_by("eve", state => state.force_withdrawal("door"), before)
    .contains("until its back-out is accepted")
  expect broken_by("cy", state => state.force_back_out("door", done[..1], :withdrawn), before)
    .contains("only loses one as a back-out begins")

  rule = "a back-out is never issued or called off"
  expect broken_by("mia", state => state.force_issue(["door", "duct"], ["A", "B"]), before) == rule
  expect rule == broken_by("eve", state => {
    expect state.changes.update(("p", "door"), change => { change.back_out = false })
  }, before)
}

test "a back-out's work can't be undone by starting it again, and no change arrives as one" {
  again: List<(Text, Markup)> = [("A", started_over()), ("B", started_over())]
  expect broken_by("mia", state => state.force_back_out("door", again), door_nearly_backed_out())
    .contains("only a return undoes a hand-in")

  backed_out = Change { ..change_on(["A"], Markup()), back_out: true }
  expect broken_by("eve", state => state.add_worded("new", backed_out))
    .contains("begins with each markup pending")
}

test "a markup can't skip a stage" {
  rule = "a markup is claimed before it's handed in, and handed in before it's accepted"
  expect broken_by("cy", state => state.set_markup("vent", "C", accepted_markup())) == rule

  var unclaimed = sample_state()
  unclaimed.set_markup("vent", "C", Markup())
  expect broken_by("dan", state => state.set_markup("vent", "C", drafted_markup()), unclaimed)
    == rule
}

test "a drafter can't take back work that has been handed in or accepted" {
  var before = sample_state(), taken_back = Markup()
  before.set_markup("vent", "C", each(drafted_markup(), accepted_markup()))
  taken_back.begin("dan")
  if each(false, true) { taken_back.put_back() }
  expect broken_by("dan", state => state.set_markup("vent", "C", taken_back), before)
    == "only a return undoes a hand-in, and only what's handed in is returned"
}

test "a round rises by one for a return or a back-out, and for nothing else" {
  var returned = drafted_markup(), put_back = Markup()
  returned.judge("cy", :send_back, round: 0)
  put_back.begin("dan")
  put_back.put_back()

  var before = vent_handed_in(), twice = started_over()
  twice.start_over()
  expect broken_by("cy", state => state.set_markup("vent", "C", returned), before) == ""
  expect broken_by("eve", state => state.force_back_out("vent", [("C", started_over())]), before)
    == ""

  for markup in [put_back, twice] {
    expect broken_by("eve", state => state.force_back_out("vent", [("C", markup)]), before)
      .contains("a back-out starts over")
  }

  expect broken_by("eve", state => state.add_worded("new", change_on(["A"], twice)))
    .contains("begins with each markup pending")

  rule = "a return raises a round by one, and no other step of work changes it"
  expect broken_by("dan", state => state.set_markup("vent", "C", started_over())) == rule

  // The markup is at round 1, so a return can't leave it there, nor an accept take it back to 0.
  var redrawn = copy returned
  redrawn.begin("dan")
  redrawn.hand_in()
  before.set_markup("vent", "C", redrawn)
  for markup in [returned, accepted_markup()] {
    expect broken_by("cy", state => state.set_markup("vent", "C", markup), before) == rule
  }
}

test "neither a checker nor another drafter can take a markup from its sheet's holder" {
  var returned = drafted_markup(), put_back = Markup()
  returned.judge("cy", :send_back, round: 0)
  expect broken_by("cy", state => state.set_markup("vent", "C", returned))
    == "only a return undoes a hand-in, and only what's handed in is returned"

  put_back.begin("dan")
  put_back.put_back()
  expect broken_by("pat", state => state.set_markup("vent", "C", put_back))
    == "only a sheet's holder or a manager puts its markups back"
}

test "someone who has left a project, or is in another, can't edit it" {
  var before = sample_state()
  before.hire("zed", Role.all, "other")
  if each(false, true) { before.hire("zed", []) }

  returned = Wording { instruction: "Redraw", last_return: Return { by: "zed", reason: "No" } }
  expect "only a project's own people change it" == broken_by(
    "zed",
    state => match each(0..4) {
      0 => state.projects.put("p", Project { name: "Mine", created_by: "zed" })
      1 => state.sheets.put(("p", "F"), Sheet { title: "Plan", revision: 0 })
      2 => state.force_withdrawal("sign")
      else => state.wordings.put(("p", "door", "A"), returned)
    },
    before,
  )
}

// The roles with which `user` can make this edit. With any other, it has to break `rule`.
fn roles_for(
  rule: Str,
  user: Str,
  step: fn(edit State),
  start: State = sample_state(),
) -> List<Role> {
  var allowed = List<Role>()
  for role in Role.all {
    var before = copy start
    before.hire(user, [role])
    broken = broken_by(user, step, before)
    if broken == "" { allowed.push(role) } else { expect broken == rule }
  }

  allowed
}

test "registering, removing, claiming and freeing a sheet each need their role" {
  rule = "sheets are registered, removed, claimed and freed by those who may"
  (free, held) =
    (Sheet { title: "Plan", revision: 3 }, Sheet { title: "Plan", revision: 3, holder: "zed" })
  expect roles_for(rule, "zed", state => state.sheets.put(("p", "F"), free))
    == [:manager, :engineer]
  expect roles_for(rule, "zed", state => state.sheets.remove(("p", "E"))) == [:manager, :engineer]
  expect roles_for(rule, "zed", state => state.sheets.put(("p", "D"), held)) == [:drafter]
  expect roles_for(rule, "zed", state => state.sheets.put(("p", "C"), free)) == [:manager]
}

test "submitting and withdrawing a change each need their role" {
  rule = "changes are submitted and withdrawn by those who may"
  by_eve = change_on(["A"], Markup())
  expect roles_for(rule, "eve", state => state.add_worded("new", by_eve)) == [:engineer]
  expect roles_for(rule, "zed", state => state.add_worded("new", by_eve)).is_empty()
  expect roles_for(rule, "zed", state => state.force_withdrawal("sign")) == [:manager, :engineer]
  expect roles_for(rule, "zed", state => state.force_back_out("duct", [("B", started_over())]))
    == [:manager, :engineer]
}

test "adding a sheet needs an engineer, whose name can't be forged or erased" {
  rule = "only an engineer adds a sheet, and just that markup is in their name"
  expect roles_for(rule, "zed", state => state.force_addition("door", "E", "zed")) == [:engineer]
  expect broken_by("eve", state => state.force_addition("door", "E", each(some("mia"), none)))
    == rule
  expect rule == broken_by("eve", state => {
    state.add_worded("new", change_on(["A"], Markup()))
    state.force_addition("new", "A")
  })

  var added = sample_state()
  added.force_addition("door", "E")
  expect broken_by("eve", state => state.force_addition("door", "E", none), added) == rule
}

test "each step of a markup needs its role" {
  rule = "drafters draft, and checkers check"
  var put_back = Markup()
  put_back.begin("dan")
  put_back.put_back()
  (drafted, accepted) = (drafted_markup(), accepted_markup("zed"))
  expect roles_for(rule, "dan", state => state.set_markup("vent", "C", drafted)) == [:drafter]
  expect roles_for(rule, "dan", state => state.set_markup("vent", "C", put_back))
    == [:manager, :drafter]
  expect roles_for(rule, "zed", state => state.set_markup("vent", "C", accepted), vent_handed_in())
    == [:checker]
}

fn State.set_reason(edit self, checker: Text?) {
  last_return = checker.map(by => Return { by, reason: "Too wide" })
  @wordings.put(("p", "door", "A"), Wording { instruction: "Redraw", last_return })
}

test "a return's reason can't be forged, erased or given by the markup's drafter" {
  rule = "a return's reason is signed by its checker, who didn't draft the markup"
  expect roles_for(rule, "zed", state => state.set_reason("zed")) == [:checker]
  expect roles_for(rule, "zed", state => state.set_reason("cy")).is_empty()
  expect roles_for(rule, "dan", state => state.set_reason("dan")).is_empty()

  var returned = sample_state()
  returned.set_reason("cy")
  expect roles_for(rule, "zed", state => state.set_reason(none), returned).is_empty()
}

test "an issue needs a manager" {
  rule = "only a manager makes an issue, in their own name"
  expect roles_for(rule, "mia", state => state.force_issue(["door", "duct"], ["A", "B"]))
    == [:manager]
  expect roles_for(rule, "zed", state => state.force_issue(["door", "duct"], ["A", "B"])).is_empty()
}

fn State.force_cut_off(edit self, ids: [Str], manager: Text? = "mia") {
  cut_off = manager.map(cut_by => CutOff { cut_by, cut_at: Moment.epoch() })
  for id in ids {
    expect @changes.update(("p", id), change => { change.cut_off = cut_off })
  }
}

fn door_and_duct_cut_off() -> State {
  var state = sample_state()
  state.force_cut_off(["door", "duct"])
  state
}

test "a running cut-off can't gain a change or a sheet, or be replaced" {
  var before = door_and_duct_cut_off()
  before.hire("mia", [:manager, :engineer])
  lamp = Change { ..change_on(["A"], Markup()), submitted_by: "mia" }
  expect broken_by("mia", state => state.add_worded("lamp", lamp), before) == ""
  expect "a running cut-off never gains a change or a sheet" == broken_by(
    "mia",
    state => match each(0..3) {
      0 => state.force_cut_off(["sign"])
      1 => state.force_cut_off(["door", "duct"], "max")
      else => {
        state.add_worded("lamp", lamp)
        state.force_cut_off(["lamp"])
      }
    },
    before,
  )

  // The door has closed A already.
  expect broken_by("eve", state => state.force_addition("duct", "A"), before) == ""
  expect broken_by("eve", state => state.force_addition("duct", "E"), before)
    == "a running cut-off never gains a change or a sheet"

  before.force_issue(["door", "duct"], ["A", "B"])
  expect broken_by("mia", state => state.force_cut_off(["sign"]), before) == ""
}

test "only a deferred change that nobody has claimed is left on an issued sheet" {
  (is_cut_off, is_inside, is_claimed) = (each(false, true), each(false, true), each(false, true))
  var before = if is_cut_off { door_and_duct_cut_off() } else { sample_state() }
  before.add_worded("lamp", change_on(["A", "E"], Markup()))
  if is_inside { before.force_cut_off(["lamp"]) }
  if is_claimed { before.set_markup("lamp", "E", started_over()) }

  broken = broken_by("mia", state => state.force_issue(["door", "duct"], ["A", "B"]), before)
  expect broken
    == if is_cut_off and not is_inside and not is_claimed {
      ""
    } else {
      "a change that's left on an issued sheet is deferred, and has never been claimed"
    }
}

test "a change that's deferred on one sheet can't be claimed on another" {
  var before = door_and_duct_cut_off(), claimed = Markup()
  claimed.begin("dan")
  before.add_worded("lamp", change_on(["A", "C"], Markup()))
  before.add_worded("fan", change_on(["E", "C"], Markup()))
  expect broken_by("dan", state => state.set_markup("fan", "C", claimed), before) == ""
  expect broken_by("dan", state => state.set_markup("lamp", "C", claimed), before)
    == "a deferred change is never claimed"
}

test "a cut-off is lifted whole" {
  expect broken_by("mia", state => state.force_cut_off(["door"], none), door_and_duct_cut_off())
    == "an open change stays in its cut-off until all of that is lifted"
}

test "making and lifting a cut-off need a manager" {
  rule = "only a manager lifts a cut-off, or makes one in their own name"
  expect roles_for(rule, "zed", state => state.force_cut_off(["sign"], "zed")) == [:manager]
  expect roles_for(rule, "zed", state => state.force_cut_off(["sign"], "mia")).is_empty()
  running = door_and_duct_cut_off()
  expect roles_for(rule, "zed", state => state.force_cut_off(["door", "duct"], none), running)
    == [:manager]
}

fn State.add_markups(edit self, sheet: Str, count: Int) {
  for n in 0..count { @add_worded("{n}", change_on([sheet], Markup())) }
}

// The counts allow for what the sample already has. test/run.stet reaches the limit on a project's
// open markups.
test "a project can fill each quota, and no more" {
  over = each(0, 1)
  (person, sheet) =
    (Person { name: "dan", roles: [:drafter] }, Sheet { title: "Plan", revision: 0 })
  var long_lived = sample_state()
  for n in 0..199_994 {
    long_lived.wordings.put(("p", "old", "{n}"), Wording { instruction: "Redraw" })
  }

  refusals = [
    broken_by("mia", state => for n in 0..995 + over { state.people.put(("p", "{n}"), person) }),
    broken_by("mia", state => for n in 0..9_995 + over { state.sheets.put(("p", "{n}"), sheet) }),
    broken_by("eve", state => state.add_markups("A", 499 + over)),
    broken_by("eve", state => state.add_markups("A", 1 + over), long_lived),
  ]

  expect refusals.all(refusal => if over == 0 {
    refusal == ""
  } else {
    refusal.contains("too many")
  })
}

test "an addition can fill a change, a sheet or a project, and no more" {
  (limit, over) = (each(0..4), each(0, 1))
  var before = sample_state()
  match limit {
    0 => for n in 0..498 + over { before.force_addition("sign", "{n}") }
    1 => before.add_markups("E", 499 + over)
    2 => for n in 0..9_994 + over { before.add_worded("{n}", change_on(["{n}"], Markup())) }
    else => for n in 0..199_994 + over {
      before.wordings.put(("p", "old", "{n}"), Wording { instruction: "Redraw" })
    }
  }

  refusal = broken_by("eve", state => state.force_addition("sign", "E"), before)
  expect if over == 0 { refusal == "" } else { refusal.contains("too many") }
}

// A pending markup that this many drafters have claimed and put back.
fn passed_around(drafters: Int) -> Markup {
  var markup = Markup()
  for n in 0..drafters {
    markup.begin("d{n}")
    markup.put_back()
  }

  markup
}

// The sample, with more changes. Each has this markup on E, and on `width - 1` other sheets.
fn piled_up(changes: Int, width: Int, markup: Markup) -> State {
  var state = sample_state()
  sheets = List.filled_by(width, n => if n == 0 { Text("E") } else { Text("E{n}") })
  change = change_on(sheets.map(sheet => sheet[..]), markup)
  for n in 0..changes { state.add_worded("{n}", change) }
  state
}

fn broken_by_claiming_e(drafter: Str, take before: State) -> Text {
  before.hire(drafter, [:drafter])
  broken_by(drafter, state => {
    viewer = Viewer { id: drafter, project: "p", roles: [:drafter] }
    expect state.step_markups(viewer, :begin(drafter), Set.of([Text("E")]))
    expect state.sheets.update(("p", "E"), sheet => { sheet.holder = drafter })
  }, before)
}

// A step of work may read and rewrite every name that's recorded on a project's open changes.
test "whatever a backlog's shape, claims can't grow it past what one write can handle" {
  (changes, width) = each((500, 1), (499, 20), (99, 100), (19, 500), (1, 500))
  drafters = each(0, 3, 30, 300)
  names = changes * width * drafters
  if names > 1_000_000 { return }  // These add nothing to the smaller ones, and are slow to make.

  broken = broken_by_claiming_e("pat", piled_up(changes, width, passed_around(drafters)))
  expect if names <= 50_000 { broken == "" } else { broken.contains("changed hands") }
}

test "the limit on takeovers can be filled, and doesn't stop a markup's own drafters" {
  expect broken_by_claiming_e("pat", piled_up(500, 1, passed_around(200))) == ""

  at_or_past_limit = piled_up(500, 1, passed_around(each(201, 202)))
  expect broken_by_claiming_e("pat", copy at_or_past_limit).contains("changed hands")
  expect broken_by_claiming_e("d0", at_or_past_limit) == ""
}

test "all of a project's people can take a turn on a sheet with 100 markups" {
  expect broken_by_claiming_e("pat", piled_up(100, 1, passed_around(999))) == ""
}

// ## Claims at the limit on takeovers
// A scene would take minutes to get there, so these call the routes' functions on a made-up State.

// Adds handed-in work on other sheets, until the project has room for this many more takeovers.
fn State.leave_room(edit self, room: Int) {
  var most = passed_around(201)
  var last = passed_around(201 - room - @changes.sum_by(it => it.open_takeovers, "p"))
  for step in [Step.begin("d0"), :hand_in] { expect most.take_step(step) and last.take_step(step) }

  var markups = Map.of(List.filled_by(499, n => n), n => (Text("W{n}"), most))
  markups["W"] = last
  @add_worded("wide", Change { ..change_on([], last), markups })
  expect @changes.sum_by(it => it.open_takeovers, "p") == 100_000 - room
}

// Returns why the claim is refused, by its route or by a rule, or "" if it's made. With no sheet,
// it's from the queue.
fn State.try_claim(edit self, drafter: Str, sheet: Text?) -> Text {
  var after = copy self
  viewer = Viewer { id: drafter, project: "p", roles: [:drafter] }
  _ = match sheet {
    some(number) => drafting.claim_sheet(edit after, viewer, number)
    none => queue.claim_best(edit after, viewer)
  } catch refusal {
    return refusal.reason
  }

  broken = broken_by(drafter, state => { state = copy after }, self)
  if broken == "" { self = after }
  broken
}

fn State.stage_of(self, id: Str, sheet: Str) -> markup.Stage {
  @changes.get(("p", id))?.markups.get(sheet)?.stage else panic("there's no such markup")
}

test "at the limit, a sheet whose markups have different drafters can still be drafted" {
  var state = sample_state()
  state.add_worded("dan's", change_on(["E"], started_over("dan")))
  state.add_worded("pat's", change_on(["E"], started_over("pat")))
  state.leave_room(0)

  expect state.try_claim("dan", "E") == ""
  expect (state.stage_of("dan's", "E"), state.stage_of("pat's", "E")) == (:drafting, :pending)
}

type Drafter = dan | pat | sam
type Contested = x | y
type History = List<Drafter> where it.size <= 2

// A change with one markup, which waits unless it `is_handed_in`. One that nobody has claimed may
// be deferred.
data Drawn { sheet: Contested, drafters: History, is_handed_in: Bool, is_deferred: Bool }

type Backlog = List<Drawn> where it.size <= 8
type Room = Int where -1 <= it <= 3

fn Drawn.is_waiting(self) -> Bool {
  if @drafters.is_empty() { not @is_deferred } else { not @is_handed_in }
}

fn Drawn.is_free_for(self, drafter: Drafter) -> Bool {
  @drafters.is_empty() or @drafters.has(drafter)
}

// Each change's id is its position. The only other work that's waiting is deferred.
fn near_the_limit(backlog: [Drawn], room: Int) -> State {
  var state = door_and_duct_cut_off()
  state.force_withdrawal("sign")
  state.hire("sam", [:drafter])
  for sheet in Contested.all {
    state.sheets.put(("p", sheet.name), Sheet { title: "Plan", revision: 0 })
  }

  for i, drawn in backlog {
    var markup = Markup()
    for turn, drafter in drawn.drafters {
      markup.begin(drafter.name)
      markup.hand_in()
      if turn + 1 < drawn.drafters.size or not drawn.is_handed_in {
        markup.judge("cy", :send_back, markup.round) catch _ { panic("cy never drafts") }
      }
    }

    state.add_worded("{i}", change_on([drawn.sheet.name], markup))
    if drawn.drafters.is_empty() and drawn.is_deferred { state.force_addition("{i}", "A") }
  }

  state.leave_room(room)
  state
}

// The positions of the markups that a claim should take, in the words of README.md.
fn due_to(drafter: Drafter, sheet: Str, backlog: [Drawn], room: Int) -> List<Int> {
  waiting = List
    .filled_by(backlog.size, i => i)
    .filter(i => backlog[i].sheet.name == sheet and backlog[i].is_waiting())
  free = waiting.filter(i => backlog[i].is_free_for(drafter))
  if waiting.size - free.size <= room { waiting } else { free }
}

test "near the limit, a claim takes all that fits, or else all that adds nothing toward it" (
  backlog: Backlog,
  room: Room,
  drafter: Drafter,
  named: Contested?,
) {
  before = near_the_limit(backlog, room)
  viewer = Viewer { id: drafter.name, project: "p", roles: [:drafter] }
  asked_for = waiting_sheets(before.active_changes(viewer))
    .map(waiting => waiting.number)
    .filter(sheet => named is none or named?.name == sheet)
  due = asked_for
      .map(sheet => due_to(drafter, sheet, backlog, room))
      .first_where(positions => not positions.is_empty())
    else []

  var after = copy before
  refusal = after.try_claim(drafter.name, named.map(sheet => Text(sheet.name)))
  expect (refusal == "") == not due.is_empty()
  expect refusal.contains("changed hands") == (due.is_empty() and not asked_for.is_empty())
  for i, drawn in backlog {
    expect after.stage_of("{i}", drawn.sheet.name)
      == if due.has(i) { :drafting } else { before.stage_of("{i}", drawn.sheet.name) }
  }
}

test "near the limit, drafters who keep asking the queue get through all of its work" (
  backlog: Backlog,
  room: Room,
) {
  var state = near_the_limit(backlog, room)
  for drafter in Drafter.all {
    viewer = Viewer { id: drafter.name, project: "p", roles: [:drafter] }
    for _ in Contested.all { _ = state.try_claim(drafter.name, none) }
    for sheet in state.sheets_held_by(viewer, drafter.name) {
      expect state.step_markups(viewer, :hand_in, Set.of([sheet]))
      expect state.sheets.update(("p", sheet), row => { row.holder = none })
    }
  }

  for i, drawn in backlog {
    if drawn.is_waiting() { expect state.stage_of("{i}", drawn.sheet.name) == :drafted }
  }
}

test "the queue passes over a sheet with no room for its takeovers, and a deferred change is no help" {
  dans = Drawn { sheet: :x, drafters: [:dan], is_handed_in: false, is_deferred: false }
  deferred = Drawn { ..dans, drafters: [], is_deferred: true }
  backlog = [dans, dans, deferred] + List.filled(3, Drawn { ..dans, sheet: :y, drafters: [] })
  room = each(-1..3)
  var state = near_the_limit(backlog, room)

  expect state.try_claim("pat", none) == ""
  expect state.sheets_held_by(Viewer { id: "pat", project: "p", roles: [] }, "pat")
    == if room == 2 { ["x"] } else { ["y"] }
  if room == 2 { return }

  for sheet in [none, some(Text("x"))] {
    expect state.try_claim("pat", sheet).contains("changed hands")
  }

  expect state.try_claim("dan", none) == "" and state.stage_of("0", "x") == :drafting
}

test "a holder who claims again gets the limit's refusal only if there's a markup that they can't take" {
  var state = sample_state()
  state.leave_room(0)
  expect state.try_claim("dan", "C") == ""

  state.add_worded("pat's", change_on(["C"], started_over("pat")))
  expect state.try_claim("dan", "C").contains("changed hands")
}
