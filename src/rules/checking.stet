// The stored rules on verdicts, and on the stages and rounds that lead up to them.
part of state

inline fn guard_checking(before: State, after: State, edit tx: Tx) {
  kept_by_another =
    tx.keeps_rule("nobody checks their own drafting", checked_by_another(before, after, tx.user_id))
  proved require kept_by_another

  kept_in_order = tx.keeps_rule(
    "a markup is claimed before it's handed in, and handed in before it's accepted",
    skips_no_stage(before, after),
  )
  proved require kept_in_order

  kept_until_returned = tx.keeps_rule(
    "only a return undoes a hand-in, and only what's handed in is returned",
    undone_only_by_return(before, after),
  )
  proved require kept_until_returned

  kept_rounds = tx.keeps_rule(
    "a return raises a round by one, and no other step of work changes it",
    counts_rounds(before, after),
  )
  proved require kept_rounds

  kept_reasons = tx.keeps_rule(
    "a return's reason is signed by its checker, who didn't draft the markup",
    reasons_given_by_checker(before, after, tx.user_id),
  )
  proved require kept_reasons
}

inline fn checked_by_another(before: State, after: State, user: Str) -> Bool {
  all_markup_edits(before, after, (_, was, now) => match now.stage {
    :accepted => now.accepted_by == user and not was.drafters.has(user)
    :returned => not was.drafters.has(user)
    :pending | :drafting | :drafted => true
  })
}

inline fn skips_no_stage(before: State, after: State) -> Bool {
  all_markup_edits(before, after, (_, was, now) => match now.stage {
    :drafted => was.stage is :drafting
    :accepted => was.stage is :drafted
    :pending | :drafting | :returned => true
  })
}

inline fn undone_only_by_return(before: State, after: State) -> Bool {
  all_markup_edits(before, after, (_, was, now) => match now.stage {
    :pending | :drafting => was.stage is not :drafted | :accepted
    :returned => was.stage is :drafted | :accepted
    :drafted | :accepted => true
  })
}

// Only a return or a back-out undoes a hand-in, so with `backs_out_all_claimed` this gives each
// hand-in a round of its own.
inline fn counts_rounds(before: State, after: State) -> Bool {
  all_markup_edits(before, after, (_, was, now) => {
    if now.stage is :returned { now.round == was.round + 1 } else { now.round == was.round }
  })
}

inline fn reasons_given_by_checker(before: State, after: State, user: Str) -> Bool {
  after.wordings.all_changes(before.wordings, ((project, id, sheet), was, now) => {
    now?.last_return == was?.last_return
      or (now?.last_return?.by == user
        and before.has_role(project, user, :checker)
        and before.changes.get((project, id)) is some(change)
        and change.markups.get(sheet) is some(markup)
        and not markup.drafters.has(user))
  })
}
