test "only a manager changes a project's people" {
  checker = Person { name: "dan", roles: [:checker] }
  expect broken_by("mia", state => state.people.put(("p", "dan"), checker)) == ""
  expect broken_by("dan", state => state.people.put(("p", "dan"), checker))
    == "only a project's manager changes its people, though anyone may leave"
}

test "someone may leave, but can't remove another, or add a row to a project that they aren't in" {
  rule = "only a project's manager changes its people, though anyone may leave"
  expect broken_by("cy", state => state.hire("cy", [])) == ""
  expect broken_by("cy", state => state.hire("eve", [])) == rule
  expect broken_by("zed", state => state.hire("zed", [])) == rule
  expect rule == broken_by("cy", state => for name in ["cy", "eve"] { state.hire(name, []) })
}

test "someone who has left a project, or is in another, can't edit it" {
  var before = sample_state()
  before.hire("zed", Role.all, "other")
  if each(false, true) { before.hire("zed", []) }

  returned = Wording { instruction: "Redraw", last_return: Return { by: "zed", reason: "No" } }
  expect "only a project's own people change it" == broken_by(
    "zed",
    state => match each(0..4) {
      0 => state.projects.put("p", Project { name: "Mine", created_by: "zed" })
      1 => state.sheets.put(("p", "F"), Sheet { title: "Plan", revision: 0 })
      2 => state.force_withdrawal("sign")
      else => state.wordings.put(("p", "door", "A"), returned)
    },
    before,
  )
}

test "an issue's project can't be removed, nor its manager renamed" {
  issued = door_and_duct_issued()
  rule = "projects and people are never removed, and people keep their names"
  expect broken_by("mia", state => state.projects.remove("p"), issued) == rule
  expect rule == broken_by("mia", state => {
    expect state.people.update(("p", "mia"), person => { person.name = "max" })
  }, issued)
}
