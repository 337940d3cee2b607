// The stored rules on the register of sheets. An issue list shows its sheets' titles from the
// current rows, so these keep it from changing too. issues.stet has the rules on revisions.
part of state

inline fn guard_register(before: State, after: State, edit tx: Tx) {
  kept_registered = tx.keeps_rule(
    "a sheet that a change has ever named stays in the register",
    keeps_named_sheets(before, after),
  )
  proved require kept_registered

  kept_titles = tx.keeps_rule(
    "a sheet keeps its title for as long as it's in the register",
    keeps_sheet_titles(before, after),
  )
  proved require kept_titles
}

// Every markup is given a wording, which `keeps_wordings` keeps for good.
inline fn keeps_named_sheets(before: State, after: State) -> Bool {
  after.sheets.all_changes(before.sheets, ((project, sheet), _, now) => {
    now is not none or not after.has_wording_on(project, sheet)
  })
}

// This says again what `was_named` tells the route, so don't merge the two.
fn State.has_wording_on(self, project: Str, sheet: Str) -> Bool {
  claim result == any id: Text { @wordings.row((project, id, sheet)) is not none }

  for row in @wordings.all().under(project) {
    (_, id, named) = row.key()
    if named == sheet {
      prove @wordings.row((project, id, sheet)) is not none
      return true
    }
  }

  false
}

inline fn keeps_sheet_titles(before: State, after: State) -> Bool {
  after.sheets.all_changes(
    before.sheets,
    (_, was, now) => was is none or now is none or now?.title == was?.title,
  )
}
