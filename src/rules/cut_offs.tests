test "a running cut-off can't gain a change or a sheet, or be replaced" {
  var before = door_and_duct_cut_off()
  before.hire("mia", [:manager, :engineer])
  lamp = Change { ..change_on(["A"], Markup()), submitted_by: "mia" }
  expect broken_by("mia", state => state.add_worded("lamp", lamp), before) == ""
  expect "a running cut-off never gains a change or a sheet" == broken_by(
    "mia",
    state => match each(0..3) {
      0 => state.force_cut_off(["sign"])
      1 => state.force_cut_off(["door", "duct"], "max")
      else => {
        state.add_worded("lamp", lamp)
        state.force_cut_off(["lamp"])
      }
    },
    before,
  )

  // The door has closed A already.
  expect broken_by("eve", state => state.force_addition("duct", "A"), before) == ""
  expect broken_by("eve", state => state.force_addition("duct", "E"), before)
    == "a running cut-off never gains a change or a sheet"

  before.force_issue(["door", "duct"], ["A", "B"])
  expect broken_by("mia", state => state.force_cut_off(["sign"]), before) == ""
}

test "a change that's deferred on one sheet can't be claimed on another" {
  var before = door_and_duct_cut_off(), claimed = Markup()
  claimed.begin("dan")
  before.add_worded("lamp", change_on(["A", "C"], Markup()))
  before.add_worded("fan", change_on(["E", "C"], Markup()))
  expect broken_by("dan", state => state.set_markup("fan", "C", claimed), before) == ""
  expect broken_by("dan", state => state.set_markup("lamp", "C", claimed), before)
    == "a deferred change is never claimed"
}

test "a cut-off is lifted whole" {
  expect broken_by("mia", state => state.force_cut_off(["door"], none), door_and_duct_cut_off())
    == "an open change stays in its cut-off until all of that is lifted"
}
