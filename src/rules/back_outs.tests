test "a back-out starts over on every markup that was claimed, and drops just the others" {
  var before = sample_state()
  before.set_markup("door", "E", Markup())
  a = (Text("A"), started_over())
  b = (Text("B"), started_over())
  expect broken_by("eve", state => state.force_back_out("door", [a, b]), before) == ""

  expect "a back-out starts over on just the markups that were ever claimed" == broken_by(
    "eve",
    state => match each(0..9) {
      0 => state.force_back_out("door", [a])
      1 => state.force_back_out("door", [a, ("B", accepted_markup())])
      2 => state.force_back_out("door", [a, ("B", drafted_markup())])
      3 => state.force_back_out("door", [a, ("B", started_over("pat"))])
      4 => state.force_back_out("door", [a, b, ("E", Markup())])
      5 => state.force_back_out("door", [a, b, ("D", started_over())])
      6 => state.force_back_out("door", [a, b], :withdrawn)
      7 => state.force_back_out("vent", [("C", started_over())])
      else => state.force_back_out("sign", [("D", Markup())])
    },
    before,
  )
}

test "a back-out's work can't be undone by starting it again, and no change arrives as one" {
  again: List<(Text, Markup)> = [("A", started_over()), ("B", started_over())]
  expect broken_by("mia", state => state.force_back_out("door", again), door_nearly_backed_out())
    .contains("only a return undoes a hand-in")

  backed_out = Change { ..change_on(["A"], Markup()), back_out: true }
  expect broken_by("eve", state => state.add_worded("new", backed_out))
    .contains("begins with each markup pending")
}

test "a back-out ends when all of it is accepted, and in no other way" {
  before = door_nearly_backed_out()
  done: List<(Text, Markup)> = [("A", accepted_markup()), ("B", accepted_markup())]
  expect broken_by("cy", state => state.force_back_out("door", done, :withdrawn), before) == ""
  expect broken_by("eve", state => state.force_withdrawal("door"), before)
    .contains("until its back-out is accepted")
  expect broken_by("cy", state => state.force_back_out("door", done[..1], :withdrawn), before)
    .contains("only loses one as a back-out begins")

  rule = "a back-out is never issued or called off"
  expect broken_by("mia", state => state.force_issue(["door", "duct"], ["A", "B"]), before) == rule
  expect rule == broken_by("eve", state => {
    expect state.changes.update(("p", "door"), change => { change.back_out = false })
  }, before)
}

test "only a change that nobody has begun is withdrawn at once" {
  expect broken_by("eve", state => state.force_withdrawal("sign")) == ""
  expect broken_by("eve", state => state.force_withdrawal("vent")).contains("can't be withdrawn")
}
