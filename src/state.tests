// Helpers for the tests of this module's parts. Those in rules/ break each stored rule on purpose.
// The routes never do, so nothing else would notice if a rule were weakened.

// ## Markups and changes

fn drafted_markup() -> Markup {
  var markup = Markup()
  markup.begin("dan")
  markup.hand_in()
  markup
}

fn accepted_markup(checker: Str = "cy") -> Markup {
  var markup = drafted_markup()
  markup.judge(checker, :accept, round: 0) catch _ { panic("only dan drafted it") }
  markup
}

fn started_over(drafter: Str = "dan") -> Markup {
  var markup = Markup()
  markup.begin(drafter)
  markup.start_over()
  markup
}

// A pending markup that this many drafters have claimed and put back.
fn passed_around(drafters: Int) -> Markup {
  var markup = Markup()
  for n in 0..drafters {
    markup.begin("d{n}")
    markup.put_back()
  }

  markup
}

fn change_on(sheets: [Str], markup: Markup) -> Change {
  markups = Map.of(sheets, sheet => (Text(sheet), markup))
  Change { title: "Door", submitted_by: "eve", submitted_at: Moment.epoch(), markups }
}

// ## Edits that take no notice of the rules

fn State.hire(edit self, name: Str, roles: List<Role>, project: Str = "p") {
  @people.put((project, name), Person { name, roles })
}

fn State.add_worded(edit self, id: Str, change: Change) {
  @changes.put(("p", id), change)
  for sheet, _ in change.markups {
    @wordings.put(("p", id, sheet), Wording { instruction: "Redraw" })
  }
}

fn State.set_markup(edit self, id: Str, sheet: Str, markup: Markup) {
  expect @changes.update(("p", id), change => { change.markups[sheet] = markup })
}

fn State.set_reason(edit self, checker: Text?) {
  last_return = checker.map(by => Return { by, reason: "Too wide" })
  @wordings.put(("p", "door", "A"), Wording { instruction: "Redraw", last_return })
}

fn State.set_revision(edit self, sheet: Str, revision: Int) {
  expect @sheets.update(("p", sheet), row => { row.revision = revision })
}

fn State.force_addition(edit self, id: Str, sheet: Str, engineer: Text? = "eve") {
  @set_markup(id, sheet, Markup())
  @wordings.put(("p", id, sheet), Wording { instruction: "Redraw", added_by: engineer })
}

fn State.force_withdrawal(edit self, id: Str) {
  expect @changes.update(("p", id), change => { change = Change { ..change, status: :withdrawn } })
}

// Makes a change into a back-out with exactly these markups, whether or not they're the right ones.
fn State.force_back_out(edit self, id: Str, markups: List<(Text, Markup)>, status: Status = :open) {
  expect @changes.update(("p", id), change => {
    change = Change { ..change, markups: Map.of_pairs(markups), status, back_out: true }
  })
}

// Makes issue 1 of exactly these changes and sheets, whether or not they belong together.
fn State.force_issue(edit self, ids: List<Text>, sheets: [Str], revision: Int = 4) {
  for id in ids {
    expect @changes.update(("p", id), change => {
      change = Change { ..change, status: :issued, issue: 1 }
    })
  }

  for sheet in sheets { @set_revision(sheet, revision) }
  revisions = Map.of(sheets, sheet => (Text(sheet), revision))
  @issues.put(("p", 1), Issue {
    issued_by: "mia",
    issued_at: Moment.epoch(),
    changes: ids,
    revisions,
  })
}

fn State.force_cut_off(edit self, ids: [Str], manager: Text? = "mia") {
  cut_off = manager.map(cut_by => CutOff { cut_by, cut_at: Moment.epoch() })
  for id in ids {
    expect @changes.update(("p", id), change => { change.cut_off = cut_off })
  }
}

// ## States to start from

// In project "p", the door is accepted on A and B, and the duct on B. Dan holds C, and is drafting
// the vent there. Nobody has begun the sign, on D. No change is on E.
fn sample_state() -> State {
  var state = State {}, begun = Markup()
  begun.begin("dan")
  state.projects.put("p", Project { name: "Clinic", created_by: "mia" })
  state.hire("mia", [:manager])
  state.hire("eve", [:engineer])
  state.hire("dan", [:drafter])
  state.hire("pat", [:drafter])
  state.hire("cy", [:checker])
  for sheet in ["A", "B", "D", "E"] {
    state.sheets.put(("p", sheet), Sheet { title: "Plan", revision: 3 })
  }

  state.sheets.put(("p", "C"), Sheet { title: "Plan", revision: 3, holder: "dan" })
  state.add_worded("door", change_on(["A", "B"], accepted_markup()))
  state.add_worded("duct", change_on(["B"], accepted_markup()))
  state.add_worded("vent", change_on(["C"], begun))
  state.add_worded("sign", change_on(["D"], Markup()))
  state
}

fn vent_handed_in() -> State {
  var state = sample_state()
  state.set_markup("vent", "C", drafted_markup())
  state
}

// The door's back-out is accepted on A, and handed in on B.
fn door_nearly_backed_out() -> State {
  var state = sample_state()
  state.force_back_out("door", [("A", accepted_markup()), ("B", drafted_markup())])
  state
}

fn door_and_duct_issued() -> State {
  var state = sample_state()
  state.force_issue(["door", "duct"], ["A", "B"])
  state
}

fn door_and_duct_cut_off() -> State {
  var state = sample_state()
  state.force_cut_off(["door", "duct"])
  state
}

// ## Running the rules

// Returns the first rule that this edit by `user_id` breaks, or "" if there's none.
fn broken_by(user_id: Str, make_edit: fn(edit State), before: State = sample_state()) -> Text {
  var after = copy before, tx = saved_state.fake_tx(user_id, Moment.epoch())
  make_edit(edit after)
  saved_state.run_rules(before, after, edit tx)
  tx.broken_rule.map(failure => "{failure.text()}") else ""
}

// The roles with which `user` can make this edit. With any other, it has to break `rule`.
fn roles_for(
  rule: Str,
  user: Str,
  step: fn(edit State),
  start: State = sample_state(),
) -> List<Role> {
  var allowed = List<Role>()
  for role in Role.all {
    var before = copy start
    before.hire(user, [role])
    broken = broken_by(user, step, before)
    if broken == "" { allowed.push(role) } else { expect broken == rule }
  }

  allowed
}

// The drafter claims all of sheet E, whether or not there's room.
fn broken_by_claiming_e(drafter: Str, take before: State) -> Text {
  before.hire(drafter, [:drafter])
  broken_by(drafter, state => {
    viewer = Viewer { id: drafter, project: "p", roles: [:drafter] }
    expect state.step_markups(viewer, :begin(drafter), Set.of([Text("E")]))
    expect state.sheets.update(("p", "E"), sheet => { sheet.holder = drafter })
  }, before)
}
