// The stored rules on withdrawing a change, at once or by backing it out.
part of state

inline fn guard_back_outs(before: State, after: State, edit tx: Tx) {
  kept_started_over = tx.keeps_rule(
    "a back-out starts over on just the markups that were ever claimed",
    backs_out_all_claimed(before, after),
  )
  proved require kept_started_over

  kept_backing_out =
    tx.keeps_rule("a back-out is never issued or called off", never_issues_back_out(before, after))
  proved require kept_backing_out

  kept_undrawn = tx.keeps_rule(
    "a change that has been begun can't be withdrawn until its back-out is accepted",
    withdraws_only_undrawn(before, after),
  )
  proved require kept_undrawn
}

inline fn backs_out_all_claimed(before: State, after: State) -> Bool {
  after.changes.all_changes(before.changes, (_, old_change, new_change) => {
    (some(was), some(now)) = (old_change, new_change) else return true
    if not begins_back_out(was, now) { return true }

    now.status is :open
      and now.markups.all((sheet, _) => was.markups.has(sheet))
      and was.markups.all((sheet, earlier) => {
        markup = now.markups.get(sheet) else return earlier.drafters.is_empty()
        not earlier.drafters.is_empty()
          and earlier.stage is not :drafting
          and markup.stage is :pending
          and markup.drafters == earlier.drafters
          and markup.round == earlier.round + 1
      })
  })
}

inline fn never_issues_back_out(before: State, after: State) -> Bool {
  after.changes.all_changes(before.changes, (_, was, now) => {
    change = now else return true
    if change.back_out { change.status is not :issued } else { was?.back_out != true }
  })
}

inline fn withdraws_only_undrawn(before: State, after: State) -> Bool {
  after.changes.all_changes(before.changes, (_, _, now) => {
    change = now else return true
    change.status is not :withdrawn or change.markups.all((_, markup) => {
      if change.back_out { markup.stage is :accepted } else { markup.drafters.is_empty() }
    })
  })
}
