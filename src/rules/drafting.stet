// The stored rules on claiming, holding and releasing a sheet.
part of state

inline fn guard_drafting(before: State, after: State, edit tx: Tx) {
  kept_one_holder = tx.keeps_rule(
    "only a free sheet can be claimed",
    claims_only_free_sheets(before, after, tx.user_id),
  )
  proved require kept_one_holder

  // Whoever hands a markup in was recorded by an earlier write, so this proof needs a fact about
  // what was stored before.
  is_by_holder = drafted_by_holder(before, after, tx.user_id)
  tx.guard_rule("only a sheet's holder drafts on it, and they're recorded", is_by_holder)
  if not tx.skips_proof {
    proved require if before.drafts_are_held() { is_by_holder }
  }

  kept_remembered =
    tx.keeps_rule("a markup's drafters are never forgotten", remembers_drafters(before, after))
  proved require kept_remembered

  kept_until_released = tx.keeps_rule(
    "only a sheet's holder or a manager puts its markups back",
    put_back_by_holder(before, after, tx.user_id),
  )
  proved require kept_until_released
}

inline fn claims_only_free_sheets(before: State, after: State, user: Str) -> Bool {
  after.sheets.all_changes(before.sheets, (_, was, now) => {
    now?.holder == was?.holder
      or now?.holder is none
      or (was?.holder is none and now?.holder == user)
  })
}

inline fn drafted_by_holder(before: State, after: State, user: Str) -> Bool {
  all_markup_edits(before, after, (sheet, _, now) => match now.stage {
    :drafting => after.sheets.get(sheet)?.holder == user and now.drafters.has(user)
    :drafted => before.sheets.get(sheet)?.holder == user and now.drafters.has(user)
    :pending | :returned | :accepted => true
  })
}

// While a markup is being drafted, its sheet is held by one of its recorded drafters. `State.rules`
// has every write keep this true.
spec fn State.drafts_are_held(self) -> Bool {
  every project: Text, id: Text, sheet: Text {
    if @changes.row((project, id)) is some(change)
        and change.status == :open
        and change.markups.get(sheet) is some(markup)
        and markup.stage == :drafting {
      @sheets.row((project, sheet))?.holder is some(holder) and markup.drafters.has(holder)
    }
  }
}

pub proof fn drafts_begin_held() { claim State {}.drafts_are_held() }

inline fn remembers_drafters(before: State, after: State) -> Bool {
  all_markup_edits(before, after, (_, was, now) => {
    // The first test spares the second, whose time grows with the square of the list.
    now.drafters.starts_with(was.drafters) or was.drafters.all(drafter => now.drafters.has(drafter))
  })
}

inline fn put_back_by_holder(before: State, after: State, user: Str) -> Bool {
  all_markup_edits(before, after, (sheet, _, now) => {
    now.stage is not :pending
      or before.sheets.get(sheet)?.holder == user
      or before.has_role(sheet.0, user, :manager)
  })
}
