test "a change can't arrive already accepted, on a sheet that isn't registered, or with no instruction" {
  rule = "a change begins with each markup pending, on a registered sheet and with an instruction"
  expect broken_by("eve", state => state.add_worded("new", change_on(["A"], Markup()))) == ""
  for change in [change_on(["A"], accepted_markup()), change_on(["Z"], Markup())] {
    expect broken_by("eve", state => state.add_worded("new", change)) == rule
  }

  expect broken_by("eve", state => state.changes.put(("p", "new"), change_on(["A"], Markup())))
    == rule
}

test "a change can't be removed, or edited or reopened once it's issued" {
  issued = door_and_duct_issued()
  rule = "a change keeps its title and its submission, and is final once closed"
  expect broken_by("mia", state => state.changes.remove(("p", each("door", "sign"))), issued)
    == rule
  expect rule == broken_by("mia", state => {
    expect state.changes.update(("p", "door"), change => { change.title = "Lamp" })
  }, issued)

  reopened = change_on(["B"], accepted_markup())
  expect broken_by("mia", state => state.changes.put(("p", "duct"), reopened), issued) == rule
}

test "an open change's title and submission can't be rewritten" {
  expect "a change keeps its title and its submission, and is final once closed" == broken_by(
    "mia",
    state => match each(0..3) {
      0 => expect state.changes.update(("p", "sign"), change => { change.title = "Lamp" })
      1 => expect state.changes.update(("p", "sign"), change => { change.submitted_by = "pat" })
      else => expect state.changes.update(("p", "sign"), change => { change.submitted_at += 1s })
    },
    door_and_duct_issued(),
  )
}

fn State.set_sheets(edit self, id: Str, sheets: [Str]) {
  markups = change_on(sheets, Markup()).markups
  expect @changes.update(("p", id), change => { change = Change { ..change, markups } })
}

test "a change gains one registered sheet at a time, last and undrafted, and loses none for it" {
  expect broken_by("eve", state => state.force_addition(each("door", "vent", "sign"), "E")) == ""
  expect broken_by("eve", state => {
    state.force_addition("sign", "A")
    match each(0..8) {
      0 => state.set_markup("sign", "A", accepted_markup("eve"))
      1 => state.set_markup("sign", "A", started_over())
      2 => state.force_addition("sign", "E")
      3 => state.set_sheets("sign", ["D", "Z"])
      4 => state.set_sheets("sign", ["A", "D"])
      5 => state.set_sheets("sign", ["E", "A"])
      6 => state.set_sheets("sign", ["A"])
      else => state.force_withdrawal("sign")
    }
  }).contains("only gains a sheet by an addition")
}

test "a change gains no sheet once it's closed, or being backed out" {
  var before = door_nearly_backed_out()
  before.force_withdrawal("sign")
  before.force_issue(["duct"], ["B"])
  expect broken_by("eve", state => state.force_addition(each("duct", "sign"), "E"), before)
    .contains("is final once closed")
  expect broken_by("eve", state => state.force_addition("door", "E"), before)
    .contains("only gains a sheet by an addition")
}

test "an added markup needs an instruction of its own" {
  var before = sample_state()
  if each(false, true) {
    before.wordings.put(("p", "sign", "A"), Wording { instruction: "Old" })
  }

  expect broken_by("eve", state => state.set_markup("sign", "A", Markup()), before)
    == "a change only gains a sheet by an addition, and only loses one as a back-out begins"
}

test "an addition touches no other markup, reason or claim, even one that its sender could" {
  var before = sample_state(), returned = accepted_markup()
  returned.judge("eve", :send_back, round: 0)
  before.hire("eve", Role.all)
  var edited = copy before
  match each(0..4) {
    0 => edited.set_markup("door", "A", returned)
    1 => edited.set_markup("duct", "B", returned)
    2 => edited.set_reason("eve")
    else => expect edited.sheets.update(("p", "C"), sheet => { sheet.holder = none })
  }

  expect broken_by("eve", state => { state = copy edited }, before) == ""
  edited.force_addition("door", "C")
  expect broken_by("eve", state => { state = copy edited }, before)
    == "adding a sheet leaves every other markup, and the work on it, as it was"
}

test "an instruction is never rewritten, and a return's reason only while its change is open" {
  rule = "an instruction is never rewritten, nor any wording once its change is closed"
  key: (Text, Text, Text) = ("p", "door", "A")
  expect broken_by("eve", state => state.wordings.put(key, Wording { instruction: "Erase" }))
    == rule
  expect broken_by("eve", state => state.wordings.remove(key)) == rule

  issued = door_and_duct_issued()
  returned = Wording { instruction: "Redraw", last_return: Return { by: "cy", reason: "Too wide" } }
  expect broken_by("cy", state => state.wordings.put(key, returned)) == ""
  expect broken_by("cy", state => state.wordings.put(key, returned), issued) == rule
}
