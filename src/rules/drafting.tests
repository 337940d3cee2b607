test "a held sheet is its holder's alone" {
  handed_in = drafted_markup()
  expect broken_by("dan", state => state.set_markup("vent", "C", handed_in)) == ""
  expect broken_by("pat", state => state.set_markup("vent", "C", handed_in))
    .contains("holder drafts")

  taken = Sheet { title: "Plan", revision: 3, holder: "pat" }
  expect broken_by("pat", state => state.sheets.put(("p", "D"), taken)) == ""
  expect broken_by("pat", state => state.sheets.put(("p", "C"), taken))
    == "only a free sheet can be claimed"
}

test "nobody claims or hands in a markup without being recorded" {
  rule = "only a sheet's holder drafts on it, and they're recorded"
  var by_dan = Markup(), by_pat = Markup()
  by_dan.begin("dan")
  by_pat.begin("pat")

  var pat_holds = sample_state()
  for sheet in ["C", "D"] {
    expect pat_holds.sheets.update(("p", sheet), row => { row.holder = "pat" })
  }

  expect broken_by("pat", state => state.set_markup("sign", "D", by_pat), pat_holds) == ""
  expect broken_by("pat", state => state.set_markup("sign", "D", by_pat)) == rule
  expect broken_by("pat", state => state.set_markup("sign", "D", by_dan), pat_holds) == rule
  expect broken_by("pat", state => state.set_markup("vent", "C", drafted_markup()), pat_holds)
    == rule
}

test "a drafter can't be forgotten" {
  expect broken_by("dan", state => state.set_markup("vent", "C", Markup()))
    == "a markup's drafters are never forgotten"
}

test "another drafter can't take a markup from its sheet's holder" {
  var put_back = Markup()
  put_back.begin("dan")
  put_back.put_back()
  expect broken_by("pat", state => state.set_markup("vent", "C", put_back))
    == "only a sheet's holder or a manager puts its markups back"
}
