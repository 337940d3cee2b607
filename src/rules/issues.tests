fn State.relist(edit self, ids: List<Text>) {
  expect @issues.update(("p", 1), issue => { issue.changes = ids })
}

test "an issue can't be removed or rewritten, or skip a number" {
  issued = door_and_duct_issued()
  first = issued.issues.get(("p", 1)) else panic("it has just been made")

  rule = "an issue takes the next number, and never changes"
  expect broken_by("mia", state => state.issues.remove(("p", 1)), issued) == rule
  expect broken_by("mia", state => state.relist(["duct", "door"]), issued) == rule
  expect broken_by("mia", state => state.issues.put(("p", 3), first), issued) == rule
}

test "a group is issued whole, and only once it's accepted" {
  expect broken_by("mia", state => state.force_issue(["door", "duct"], ["A", "B"])) == ""
  expect broken_by("mia", state => state.force_issue(["door"], ["A"]))
    == "a change is issued on all of its sheets at once"
  expect broken_by("mia", state => state.force_issue(["door"], ["A", "B"]))
    == "a change that's left on an issued sheet is deferred, and has never been claimed"
  expect broken_by("mia", state => state.force_issue(["sign"], ["D"]))
    == "only accepted markups are issued"
}

test "an issue lists the changes that go out in it, and no others" {
  listed: List<Text> = match each(0..4) {
    0 => ["door"]
    1 => ["door", "duct", "sign"]
    2 => ["door", "duct", "unknown"]
    else => []
  }

  rule = "an issue lists just the changes that go out in it"
  expect rule == broken_by("mia", state => {
    state.force_issue(["door", "duct"], ["A", "B"])
    state.relist(listed)
  })

  expect broken_by("mia", state => state.force_issue([], [])) == rule
}

test "a sheet isn't issued unless one of the issue's changes is on it" {
  expect broken_by("mia", state => state.force_issue(["door", "duct"], ["A", "B", "E"]))
    == "each of an issue's sheets carries one of its changes"
}

test "only a deferred change that nobody has claimed is left on an issued sheet" {
  (is_cut_off, is_inside, is_claimed) = (each(false, true), each(false, true), each(false, true))
  var before = if is_cut_off { door_and_duct_cut_off() } else { sample_state() }
  before.add_worded("lamp", change_on(["A", "E"], Markup()))
  if is_inside { before.force_cut_off(["lamp"]) }
  if is_claimed { before.set_markup("lamp", "E", started_over()) }

  broken = broken_by("mia", state => state.force_issue(["door", "duct"], ["A", "B"]), before)
  expect broken
    == if is_cut_off and not is_inside and not is_claimed {
      ""
    } else {
      "a change that's left on an issued sheet is deferred, and has never been claimed"
    }
}

test "a revision rises by one for an issue, and for nothing else" {
  expect broken_by("mia", state => state.force_issue(["door", "duct"], ["A", "B"], each(3, 5)))
    == "an issue raises each of its sheets' revisions by one"
  expect broken_by("mia", state => state.set_revision("A", 4))
    == "only an issue changes a sheet's revision"
}
