fn State.add_markups(edit self, sheet: Str, count: Int) {
  for n in 0..count { @add_worded("{n}", change_on([sheet], Markup())) }
}

// The counts allow for what the sample already has. test/issue.stet reaches the limit on a
// project's open markups.
test "a project can fill each limit, and no more" {
  over = each(0, 1)
  (person, sheet) =
    (Person { name: "dan", roles: [:drafter] }, Sheet { title: "Plan", revision: 0 })
  var long_lived = sample_state()
  for n in 0..199_994 {
    long_lived.wordings.put(("p", "old", "{n}"), Wording { instruction: "Redraw" })
  }

  refusals = [
    broken_by("mia", state => for n in 0..995 + over { state.people.put(("p", "{n}"), person) }),
    broken_by("mia", state => for n in 0..9_995 + over { state.sheets.put(("p", "{n}"), sheet) }),
    broken_by("eve", state => state.add_markups("A", 499 + over)),
    broken_by("eve", state => state.add_markups("A", 1 + over), long_lived),
  ]

  expect refusals.all(refusal => if over == 0 {
    refusal == ""
  } else {
    refusal.contains("too many")
  })
}

test "an addition can fill a change, a sheet or a project, and no more" {
  (limit, over) = (each(0..4), each(0, 1))
  var before = sample_state()
  match limit {
    0 => for n in 0..498 + over { before.force_addition("sign", "{n}") }
    1 => before.add_markups("E", 499 + over)
    2 => for n in 0..9_994 + over { before.add_worded("{n}", change_on(["{n}"], Markup())) }
    else => for n in 0..199_994 + over {
      before.wordings.put(("p", "old", "{n}"), Wording { instruction: "Redraw" })
    }
  }

  refusal = broken_by("eve", state => state.force_addition("sign", "E"), before)
  expect if over == 0 { refusal == "" } else { refusal.contains("too many") }
}

// The sample, with more changes. Each has this markup on E, and on `width - 1` other sheets.
fn piled_up(changes: Int, width: Int, markup: Markup) -> State {
  var state = sample_state()
  sheets = List.filled_by(width, n => if n == 0 { Text("E") } else { Text("E{n}") })
  change = change_on(sheets.map(sheet => sheet[..]), markup)
  for n in 0..changes { state.add_worded("{n}", change) }
  state
}

// A step of work may read and rewrite every name that's recorded on a project's open changes.
test "whatever a backlog's shape, claims can't grow it past what one write can handle" {
  (changes, width) = each((500, 1), (499, 20), (99, 100), (19, 500), (1, 500))
  drafters = each(0, 3, 30, 300)
  names = changes * width * drafters
  if names > 1_000_000 { return }  // These add nothing to the smaller ones, and are slow to make.

  broken = broken_by_claiming_e("pat", piled_up(changes, width, passed_around(drafters)))
  expect if names <= 50_000 { broken == "" } else { broken.contains("changed hands") }
}

test "the limit on takeovers can be filled, and doesn't stop a markup's own drafters" {
  expect broken_by_claiming_e("pat", piled_up(500, 1, passed_around(200))) == ""

  at_or_past_limit = piled_up(500, 1, passed_around(each(201, 202)))
  expect broken_by_claiming_e("pat", copy at_or_past_limit).contains("changed hands")
  expect broken_by_claiming_e("d0", at_or_past_limit) == ""
}

test "all of a project's people can take a turn on a sheet with 100 markups" {
  expect broken_by_claiming_e("pat", piled_up(100, 1, passed_around(999))) == ""
}
