test "a drafter can't check their work under another name" {
  expect broken_by(
    "cy",
    state => state.set_markup("vent", "C", accepted_markup()),
    vent_handed_in(),
  ) == ""
  expect broken_by("dan", state => state.set_markup("vent", "C", accepted_markup()))
    == "nobody checks their own drafting"
}

test "a drafter can't return their own work, nor a checker accept in another's name" {
  var returned = drafted_markup(), before = vent_handed_in()
  returned.judge("cy", :send_back, round: 0)
  before.hire("dan", [:drafter, :checker])

  rule = "nobody checks their own drafting"
  expect broken_by("cy", state => state.set_markup("vent", "C", returned), before) == ""
  expect broken_by("dan", state => state.set_markup("vent", "C", returned), before) == rule
  expect broken_by("cy", state => state.set_markup("vent", "C", accepted_markup("zed")), before)
    == rule
}

test "a markup can't skip a stage" {
  rule = "a markup is claimed before it's handed in, and handed in before it's accepted"
  expect broken_by("cy", state => state.set_markup("vent", "C", accepted_markup())) == rule

  var unclaimed = sample_state()
  unclaimed.set_markup("vent", "C", Markup())
  expect broken_by("dan", state => state.set_markup("vent", "C", drafted_markup()), unclaimed)
    == rule
}

test "a drafter can't take back work that has been handed in or accepted" {
  var before = sample_state(), taken_back = Markup()
  before.set_markup("vent", "C", each(drafted_markup(), accepted_markup()))
  taken_back.begin("dan")
  if each(false, true) { taken_back.put_back() }
  expect broken_by("dan", state => state.set_markup("vent", "C", taken_back), before)
    == "only a return undoes a hand-in, and only what's handed in is returned"
}

test "a checker can't take a markup from its sheet's holder" {
  var returned = drafted_markup()
  returned.judge("cy", :send_back, round: 0)
  expect broken_by("cy", state => state.set_markup("vent", "C", returned))
    == "only a return undoes a hand-in, and only what's handed in is returned"
}

test "a round rises by one for a return or a back-out, and for nothing else" {
  var returned = drafted_markup(), put_back = Markup()
  returned.judge("cy", :send_back, round: 0)
  put_back.begin("dan")
  put_back.put_back()

  var before = vent_handed_in(), twice = started_over()
  twice.start_over()
  expect broken_by("cy", state => state.set_markup("vent", "C", returned), before) == ""
  expect broken_by("eve", state => state.force_back_out("vent", [("C", started_over())]), before)
    == ""

  for markup in [put_back, twice] {
    expect broken_by("eve", state => state.force_back_out("vent", [("C", markup)]), before)
      .contains("a back-out starts over")
  }

  expect broken_by("eve", state => state.add_worded("new", change_on(["A"], twice)))
    .contains("begins with each markup pending")

  rule = "a return raises a round by one, and no other step of work changes it"
  expect broken_by("dan", state => state.set_markup("vent", "C", started_over())) == rule

  // The markup is at round 1, so a return can't leave it there, nor an accept take it back to 0.
  var redrawn = copy returned
  redrawn.begin("dan")
  redrawn.hand_in()
  before.set_markup("vent", "C", redrawn)
  for markup in [returned, accepted_markup()] {
    expect broken_by("cy", state => state.set_markup("vent", "C", markup), before) == rule
  }
}

test "a return's reason can't be forged, erased or given by the markup's drafter" {
  rule = "a return's reason is signed by its checker, who didn't draft the markup"
  expect roles_for(rule, "zed", state => state.set_reason("zed")) == [:checker]
  expect roles_for(rule, "zed", state => state.set_reason("cy")).is_empty()
  expect roles_for(rule, "dan", state => state.set_reason("dan")).is_empty()

  var returned = sample_state()
  returned.set_reason("cy")
  expect roles_for(rule, "zed", state => state.set_reason(none), returned).is_empty()
}
