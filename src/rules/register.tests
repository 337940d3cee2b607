test "a sheet can't be removed once a change has named it, whatever became of that" {
  var before = sample_state()
  before.force_issue(["door", "duct"], ["A", "B"])
  before.force_withdrawal("sign")
  before.wordings.put(("other", "door", "E"), Wording { instruction: "Redraw" })
  expect broken_by("eve", state => state.sheets.remove(("p", "E")), before) == ""

  before.force_addition("vent", "E")
  before.force_back_out("vent", [("C", started_over())])
  expect broken_by("eve", state => state.sheets.remove(("p", each("A", "C", "D", "E"))), before)
    == "a sheet that a change has ever named stays in the register"
}

test "a sheet's title can't be rewritten" {
  expect "a sheet keeps its title for as long as it's in the register" == broken_by(
    "mia",
    state => {
      expect state.sheets.update(("p", "A"), sheet => { sheet.title = "Roof" })
    },
    door_and_duct_issued(),
  )
}
