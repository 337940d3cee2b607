// Small backlogs for the tests of core/. There are few sheets, so generated changes often overlap.
import ./change { Change, OpenChange }
import ./markup { Markup }

pub type SampleSheet = a | b | c | d | e | f | g | h
pub type SampleSheets = List<SampleSheet> where 1 <= it.size <= 3

// Returns a change for each list of sheets, whose id is its position. Those at the positions in
// `begun` have been claimed on their first sheet.
pub fn backlog(changes: [SampleSheets], begun: [Int] = []) -> List<OpenChange> {
  List.filled_by(changes.size, position => {
    var markups = Map.of(changes[position], sheet => (Text(sheet.name), Markup()))
    if begun.has(position) { markups[changes[position][0].name].begin("dan") }
    change = Change { title: "Door", submitted_by: "eve", submitted_at: Moment.epoch(), markups }
    OpenChange { id: "{position}", change }
  })
}
