test "registering, removing, claiming and freeing a sheet each need their role" {
  rule = "sheets are registered, removed, claimed and freed by those who may"
  (free, held) =
    (Sheet { title: "Plan", revision: 3 }, Sheet { title: "Plan", revision: 3, holder: "zed" })
  expect roles_for(rule, "zed", state => state.sheets.put(("p", "F"), free))
    == [:manager, :engineer]
  expect roles_for(rule, "zed", state => state.sheets.remove(("p", "E"))) == [:manager, :engineer]
  expect roles_for(rule, "zed", state => state.sheets.put(("p", "D"), held)) == [:drafter]
  expect roles_for(rule, "zed", state => state.sheets.put(("p", "C"), free)) == [:manager]
}

test "submitting and withdrawing a change each need their role" {
  rule = "changes are submitted and withdrawn by those who may"
  by_eve = change_on(["A"], Markup())
  expect roles_for(rule, "eve", state => state.add_worded("new", by_eve)) == [:engineer]
  expect roles_for(rule, "zed", state => state.add_worded("new", by_eve)).is_empty()
  expect roles_for(rule, "zed", state => state.force_withdrawal("sign")) == [:manager, :engineer]
  expect roles_for(rule, "zed", state => state.force_back_out("duct", [("B", started_over())]))
    == [:manager, :engineer]
}

test "adding a sheet needs an engineer, whose name can't be forged or erased" {
  rule = "only an engineer adds a sheet, and just that markup is in their name"
  expect roles_for(rule, "zed", state => state.force_addition("door", "E", "zed")) == [:engineer]
  expect broken_by("eve", state => state.force_addition("door", "E", each(some("mia"), none)))
    == rule
  expect rule == broken_by("eve", state => {
    state.add_worded("new", change_on(["A"], Markup()))
    state.force_addition("new", "A")
  })

  var added = sample_state()
  added.force_addition("door", "E")
  expect broken_by("eve", state => state.force_addition("door", "E", none), added) == rule
}

test "each step of a markup needs its role" {
  rule = "drafters draft, and checkers check"
  var put_back = Markup()
  put_back.begin("dan")
  put_back.put_back()
  (drafted, accepted) = (drafted_markup(), accepted_markup("zed"))
  expect roles_for(rule, "dan", state => state.set_markup("vent", "C", drafted)) == [:drafter]
  expect roles_for(rule, "dan", state => state.set_markup("vent", "C", put_back))
    == [:manager, :drafter]
  expect roles_for(rule, "zed", state => state.set_markup("vent", "C", accepted), vent_handed_in())
    == [:checker]
}

test "an issue needs a manager" {
  rule = "only a manager makes an issue, in their own name"
  expect roles_for(rule, "mia", state => state.force_issue(["door", "duct"], ["A", "B"]))
    == [:manager]
  expect roles_for(rule, "zed", state => state.force_issue(["door", "duct"], ["A", "B"])).is_empty()
}

test "making and lifting a cut-off need a manager" {
  rule = "only a manager lifts a cut-off, or makes one in their own name"
  expect roles_for(rule, "zed", state => state.force_cut_off(["sign"], "zed")) == [:manager]
  expect roles_for(rule, "zed", state => state.force_cut_off(["sign"], "mia")).is_empty()
  running = door_and_duct_cut_off()
  expect roles_for(rule, "zed", state => state.force_cut_off(["door", "duct"], none), running)
    == [:manager]
}
