// The stored rules on how a change begins, gains a sheet and ends. An issue list shows its changes
// from the current rows, so these keep it from changing too.
part of state

inline fn guard_changes(before: State, after: State, edit tx: Tx) {
  kept_undrafted = tx.keeps_rule(
    "a change begins with each markup pending, on a registered sheet and with an instruction",
    begins_undrafted(before, after),
  )
  proved require kept_undrafted

  kept_final = tx.keeps_rule(
    "a change keeps its title and its submission, and is final once closed",
    keeps_changes(before, after),
  )
  proved require kept_final

  kept_sheets = tx.keeps_rule(
    "a change only gains a sheet by an addition, and only loses one as a back-out begins",
    adds_one_sheet_or_none(before, after),
  )
  proved require kept_sheets

  kept_others = tx.keeps_rule(
    "adding a sheet leaves every other markup, and the work on it, as it was",
    adds_and_nothing_else(before, after),
  )
  proved require kept_others

  kept_wordings = tx.keeps_rule(
    "an instruction is never rewritten, nor any wording once its change is closed",
    keeps_wordings(before, after),
  )
  proved require kept_wordings
}

inline fn begins_undrafted(before: State, after: State) -> Bool {
  after.changes.all_changes(before.changes, ((project, id), old_change, new_change) => {
    (none, some(now)) = (old_change, new_change) else return true
    now.status is :open and not now.back_out and now.markups.all((sheet, markup) => {
      markup.stage is :pending
        and markup.round == 0
        and after.sheets.has((project, sheet))
        and after.wordings.has((project, id, sheet))
    })
  })
}

inline fn keeps_changes(before: State, after: State) -> Bool {
  after.changes.all_changes(before.changes, (_, old_change, new_change) => {
    now = new_change else return false
    was = old_change else return true
    was.status is :open
      and now.title == was.title
      and now.submitted_by == was.submitted_by
      and now.submitted_at == was.submitted_at
  })
}

// `backs_out_all_claimed` says which sheets a back-out drops.
inline fn adds_one_sheet_or_none(before: State, after: State) -> Bool {
  after.changes.all_changes(before.changes, ((project, id), old_change, new_change) => {
    (some(was), some(now)) = (old_change, new_change) else return true
    if not gains_sheet(was, now) {
      return begins_back_out(was, now) or was.markups.keys() == now.markups.keys()
    }

    sheet = now.markups.keys().last() else return false
    now.status is :open
      and now.markups.keys() == was.markups.keys() + [sheet]
      and now.markups.get(sheet) == Markup()
      and after.sheets.has((project, sheet))
      and after.wordings.has((project, id, sheet))
      and not before.wordings.has((project, id, sheet))
  })
}

fn gains_sheet(was: Change, now: Change) -> Bool {
  now.markups.size > was.markups.size and not now.back_out
}

// An addition is found by its new wording, which `adds_one_sheet_or_none` demands. Few writes edit
// that table, so the others spend no time here.
inline fn adds_and_nothing_else(before: State, after: State) -> Bool {
  after.wordings.all_changes(before.wordings, ((project, id, sheet), old_wording, _) => {
    if old_wording is not none { return true }

    was = before.changes.get((project, id)) else return true
    now = after.changes.get((project, id)) else return false
    now.markups.has(sheet)
      and was.markups.all((other, markup) => now.markups.get(other) == markup)
      and after.changes.all_changes(before.changes, (key, _, _) => key == (project, id))
      and after.wordings.all_changes(before.wordings, (key, _, _) => key == (project, id, sheet))
      and after.sheets.all_changes(before.sheets, (_, _, _) => false)
  })
}

// The reason for a return can be replaced, but only until the change is closed.
inline fn keeps_wordings(before: State, after: State) -> Bool {
  after.wordings.all_changes(before.wordings, ((project, id, _), was, now) => {
    (was is none or now?.instruction == was?.instruction)
      and after.changes.read((project, id), change => change.status) == :open
  })
}
