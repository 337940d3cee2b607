import ./samples { SampleSheets, backlog }

fn grouped_ids(changes: [SampleSheets]) -> List<List<Text>> {
  find_groups(backlog(changes)).map(group => group.changes.map(entry => entry.id))
}

expect grouped_ids([]).is_empty()

test "a later change joins two groups that had nothing in common" {
  expect grouped_ids([[:a, :b], [:c, :d], [:e]]) == [["0"], ["1"], ["2"]]
  expect grouped_ids([[:a, :b], [:c, :d], [:e], [:d, :b]]) == [["0", "1", "3"], ["2"]]
}

test "a group lists each sheet once" {
  expect find_groups(backlog([[:c, :b], [:b, :a]]))[0].sheets() == ["a", "b", "c"]
}

// Adds the sheets of every change that touches those so far, until there can be no more to add.
fn plain_group_of(changes: [SampleSheets], start: Int) -> List<Text> {
  var sheets: List<samples.SampleSheet> = copy changes[start]
  for _ in 0..8 {
    for change in changes {
      if change.any(sheet => sheets.has(sheet)) {
        for sheet in change { sheets.push_unique(sheet) }
      }
    }
  }

  var ids = List<Text>()
  for position, change in changes {
    if sheets.has(change[0]) { ids.push("{position}") }
  }

  ids
}

test "the groups are those that a plain search finds" (changes: List<SampleSheets>) {
  var expected = List<List<Text>>()
  for start in 0..changes.size { expected.push_unique(plain_group_of(changes, start)) }
  expect grouped_ids(changes) == expected
}
