import ./samples { SampleSheet, SampleSheets, backlog }

// Each change is known by its position.
fn taken(changes: [SampleSheets], begun: [Int], sheets: [SampleSheet], named: [Int]) -> List<Int> {
  ids = changes_to_cut_off(
    backlog(changes, begun),
    sheets.map(sheet => Text(sheet.name)),
    Set.of(named.map(position => Text("{position}"))),
  )
  List.filled_by(changes.size, position => position).filter(position => ids.has("{position}"))
}

test "a named change brings the begun ones that it's linked to, as far as the first that isn't" {
  chain: List<SampleSheets> = [[:a, :b], [:b, :c], [:c, :d], [:d, :e], [:e, :f]]
  expect taken(chain, begun: [], sheets: [], named: [0]) == [0]
  expect taken(chain, begun: [1, 2, 4], sheets: [], named: [0]) == [0, 1, 2]
  expect taken(chain, begun: [1, 2, 4], sheets: [], named: [3]) == [1, 2, 3, 4]
}

test "a named sheet brings its whole group, begun or not" {
  changes: List<SampleSheets> = [[:a, :b], [:b, :c], [:d], [:d, :e]]
  expect taken(changes, begun: [], sheets: [:a], named: []) == [0, 1]
  expect taken(changes, begun: [], sheets: [:c, :c], named: [2]) == [0, 1, 2]
}

data Sample { sheets: SampleSheets, is_begun: Bool, is_named: Bool }
type Samples = List<Sample> where it.size <= 12

// Adds each change that `may_join` and shares a sheet with one that's in, until there are no more.
fn spread(edit inside: List<Int>, samples: [Sample], may_join: fn(Sample) -> Bool) {
  for _ in samples {
    for position, sample in samples {
      shares = inside.any(other => samples[other].sheets.any(sheet => sample.sheets.has(sheet)))
      if shares and may_join(sample) { inside.push_unique(position) }
    }
  }
}

test "it takes in what a plain search finds" (samples: Samples, sheet: SampleSheet?) {
  positions = List.filled_by(samples.size, position => Int(position))
  sheets = SampleSheet.all.filter(one => one == sheet)
  named = positions.filter(position => samples[position].is_named)
  begun = positions.filter(position => samples[position].is_begun)

  var inside = positions.filter(position => samples[position].sheets.any(one => one == sheet))
  spread(edit inside, samples, _ => true)
  for position in named { inside.push_unique(position) }
  spread(edit inside, samples, sample => sample.is_begun)

  expect taken(samples.map(sample => sample.sheets), begun, sheets, named) == inside.sorted()
}
