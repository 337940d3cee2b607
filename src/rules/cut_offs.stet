// The stored rules on cut-offs. issues.stet has the one on what an issue may leave behind.
part of state

inline fn guard_cut_offs(before: State, after: State, edit tx: Tx) {
  kept_from_growing = tx.keeps_rule(
    "a running cut-off never gains a change or a sheet",
    never_adds_to_cut_off(before, after),
  )
  proved require kept_from_growing

  kept_waiting =
    tx.keeps_rule("a deferred change is never claimed", never_claims_deferred(before, after))
  proved require kept_waiting

  kept_until_lifted = tx.keeps_rule(
    "an open change stays in its cut-off until all of that is lifted",
    lifts_whole_cut_off(before, after),
  )
  proved require kept_until_lifted
}

inline fn never_adds_to_cut_off(before: State, after: State) -> Bool {
  after.changes.all_changes(before.changes, ((project, _), old_change, new_change) => {
    now = new_change else return true
    if now.cut_off is none or before.changes.count_by(it => it.cut_off, project) == 0 {
      return true
    }

    was = old_change else return false
    was.cut_off == now.cut_off and now.markups.all((sheet, _) => {
      was.markups.has(sheet) or before.changes.count_by(it => it.closing, (project, sheet)) > 0
    })
  })
}

inline fn never_claims_deferred(before: State, after: State) -> Bool {
  after.changes.all_changes(before.changes, ((project, _), old_change, new_change) => {
    (some(was), some(now)) = (old_change, new_change) else return true
    is_first_claim = is_unclaimed(was) and not is_unclaimed(now)
    not (is_first_claim and before.cuts_out(project, was))
  })
}

inline fn lifts_whole_cut_off(before: State, after: State) -> Bool {
  after.changes.all_changes(before.changes, ((project, _), was, now) => {
    was?.cut_off is none
      or now?.cut_off is not none
      or after.changes.count_by(it => it.cut_off, project) == 0
  })
}

// Every begun change on a closed sheet is in the cut-off. So nothing outside a cut-off holds up its
// groups, as `active_changes` claims. `State.rules` has every write keep this true.
spec fn State.cut_offs_have_all_begun(self) -> Bool {
  every project: Text, id: Text, sheet: Text {
    if @changes.row((project, id)) is some(change)
        and change.status == :open
        and change.markups.has(sheet)
        and change.was_claimed()
        and @closes(project, sheet) {
      change.cut_off is not none
    }
  }
}

// This covers a new store, and one that was saved before there were cut-offs.
pub proof fn holds_with_no_cut_off(state: State) {
  claim if every project: Text, id: Text { not state.is_cut_off(project, id) } {
    state.cut_offs_have_all_begun()
  }
}
