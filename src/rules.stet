// The tests behind `State.rules`, which every edit of the stored data has to pass. They call none
// of the routes' helpers, so that one slip can't get into both.
part of state

fn State.has_role(self, project: Str, member: Str, role: Role) -> Bool {
  @people.get((project, member)) is some(person) and person.roles.has(role)
}

inline fn people_set_by_manager(before: State, after: State, user: Str) -> Bool {
  after.people.all_changes(before.people, ((project, member), _, _) => {
    is_leaving =
      member == user and before.is_member(project, user) and not after.is_member(project, user)
    is_leaving or before.has_role(project, user, :manager) or not before.projects.has(project)
  })
}

inline fn keeps_a_manager(before: State, after: State) -> Bool {
  after.people.all_changes(before.people, ((project, _), _, _) => {
    after.people.count_by(it => it.managers, project) > 0
  })
}

fn begins_back_out(was: Change, now: Change) -> Bool { now.back_out and not was.back_out }

fn gains_sheet(was: Change, now: Change) -> Bool {
  now.markups.size > was.markups.size and not now.back_out
}

// Whether `rule` holds of each markup that has been edited. It's given the key of the markup's
// sheet, and the markup as it was and as it is. The start of a back-out is left to
// `backs_out_all_claimed`, which says exactly what it does to each.
inline fn all_markup_edits(
  before: State,
  after: State,
  rule: fn((Text, Text), Markup, Markup) -> Bool,
) -> Bool {
  after.changes.all_changes(before.changes, ((project, _), old_change, new_change) => {
    (some(was), some(now)) = (old_change, new_change) else return true
    begins_back_out(was, now) or now.markups.all((sheet, markup) => {
      earlier = was.markups.get(sheet) else return true  // keeps_changes_whole covers a new sheet.
      earlier == markup or rule((project, sheet), earlier, markup)
    })
  })
}

inline fn claims_only_free_sheets(before: State, after: State, user: Str) -> Bool {
  after.sheets.all_changes(before.sheets, (_, was, now) => {
    now?.holder == was?.holder
      or now?.holder is none
      or (was?.holder is none and now?.holder == user)
  })
}

inline fn drafted_by_holder(before: State, after: State, user: Str) -> Bool {
  all_markup_edits(before, after, (sheet, _, now) => match now.stage {
    :drafting => after.sheets.get(sheet)?.holder == user and now.drafters.has(user)
    :drafted => before.sheets.get(sheet)?.holder == user and now.drafters.has(user)
    :pending | :returned | :accepted => true
  })
}

// While a markup is being drafted, its sheet is held by one of its recorded drafters.
spec fn State.drafts_are_held(self) -> Bool {
  every project: Text, id: Text, sheet: Text {
    if @changes.row((project, id)) is some(change)
        and change.status == :open
        and change.markups.get(sheet) is some(markup)
        and markup.stage == :drafting {
      @sheets.row((project, sheet))?.holder is some(holder) and markup.drafters.has(holder)
    }
  }
}

pub proof fn drafts_begin_held() { claim State {}.drafts_are_held() }

inline fn remembers_drafters(before: State, after: State) -> Bool {
  all_markup_edits(before, after, (_, was, now) => {
    // The first test spares the second, whose time grows with the square of the list.
    now.drafters.starts_with(was.drafters) or was.drafters.all(drafter => now.drafters.has(drafter))
  })
}

inline fn checked_by_another(before: State, after: State, user: Str) -> Bool {
  all_markup_edits(before, after, (_, was, now) => match now.stage {
    :accepted => now.accepted_by == user and not was.drafters.has(user)
    :returned => not was.drafters.has(user)
    :pending | :drafting | :drafted => true
  })
}

inline fn keeps_changes_whole(before: State, after: State) -> Bool {
  after.changes.all_changes(before.changes, ((project, id), old_change, new_change) => {
    now = new_change else return false
    match old_change {
      some(was) if gains_sheet(was, now) => {
        sheet = now.markups.keys().last() else return false
        was.status is :open
          and now.status is :open
          and now.markups.keys() == was.markups.keys() + [sheet]
          and now.markups.get(sheet) == Markup()
          and after.sheets.has((project, sheet))
          and after.wordings.has((project, id, sheet))
          and not before.wordings.has((project, id, sheet))
      }
      some(was) => was.status is :open
        and (begins_back_out(was, now) or was.markups.keys() == now.markups.keys())
      none => now.status is :open and not now.back_out and now.markups.all((sheet, markup) => {
        markup.stage is :pending and markup.round == 0 and after.sheets.has((project, sheet))
      })
    }
  })
}

// An addition is found by its new wording, which `keeps_changes_whole` demands. Few writes edit
// that table, so the others spend no time here.
inline fn adds_and_nothing_else(before: State, after: State) -> Bool {
  after.wordings.all_changes(before.wordings, ((project, id, sheet), old_wording, _) => {
    if old_wording is not none { return true }

    was = before.changes.get((project, id)) else return true
    now = after.changes.get((project, id)) else return false
    now.markups.has(sheet)
      and was.markups.all((other, markup) => now.markups.get(other) == markup)
      and after.changes.all_changes(before.changes, (key, _, _) => key == (project, id))
      and after.wordings.all_changes(before.wordings, (key, _, _) => key == (project, id, sheet))
      and after.sheets.all_changes(before.sheets, (_, _, _) => false)
  })
}

// Few sheets are removed, and an index for this would take memory for every markup.
fn State.has_wording_on(self, project: Str, sheet: Str) -> Bool {
  claim result == any id: Text { @wordings.row((project, id, sheet)) is not none }

  for row in @wordings.all().under(project) {
    (_, id, named) = row.key()
    if named == sheet {
      prove @wordings.row((project, id, sheet)) is not none
      return true
    }
  }

  false
}

// Every markup is given a wording, which `keeps_wordings` keeps for good.
inline fn keeps_named_sheets(before: State, after: State) -> Bool {
  after.sheets.all_changes(before.sheets, ((project, sheet), _, now) => {
    now is not none or not after.has_wording_on(project, sheet)
  })
}

inline fn keeps_names(before: State, after: State) -> Bool {
  after.projects.all_changes(before.projects, (_, _, now) => now is not none)
    and after.people.all_changes(
      before.people,
      (_, was, now) => was is none or now?.name == was?.name,
    )
    and after.sheets.all_changes(
      before.sheets,
      (_, was, now) => was is none or now is none or now?.title == was?.title,
    )
    and after.changes.all_changes(before.changes, (_, old_change, now) => {
      was = old_change else return true
      now?.title == was.title
        and now?.submitted_by == was.submitted_by
        and now?.submitted_at == was.submitted_at
    })
}

inline fn keeps_wordings(before: State, after: State) -> Bool {
  none_is_missing = after.changes.all_changes(before.changes, ((project, id), was, now) => {
    (none, some(change)) = (was, now) else return true
    change.markups.all((sheet, _) => after.wordings.has((project, id, sheet)))
  })

  // The reason for a return can be replaced, but only until the change is closed.
  none_is_missing and after.wordings.all_changes(before.wordings, ((project, id, _), was, now) => {
    (was is none or now?.instruction == was?.instruction)
      and after.changes.read((project, id), change => change.status) == :open
  })
}

inline fn backs_out_all_claimed(before: State, after: State) -> Bool {
  after.changes.all_changes(before.changes, (_, old_change, new_change) => {
    (some(was), some(now)) = (old_change, new_change) else return true
    if not begins_back_out(was, now) { return true }

    now.status is :open
      and now.markups.all((sheet, _) => was.markups.has(sheet))
      and was.markups.all((sheet, earlier) => {
        markup = now.markups.get(sheet) else return earlier.drafters.is_empty()
        not earlier.drafters.is_empty()
          and earlier.stage is not :drafting
          and markup.stage is :pending
          and markup.drafters == earlier.drafters
          and markup.round == earlier.round + 1
      })
  })
}

inline fn never_issues_back_out(before: State, after: State) -> Bool {
  after.changes.all_changes(before.changes, (_, was, now) => {
    change = now else return true
    if change.back_out { change.status is not :issued } else { was?.back_out != true }
  })
}

inline fn withdraws_only_undrawn(before: State, after: State) -> Bool {
  after.changes.all_changes(before.changes, (_, _, now) => {
    change = now else return true
    change.status is not :withdrawn or change.markups.all((_, markup) => {
      if change.back_out { markup.stage is :accepted } else { markup.drafters.is_empty() }
    })
  })
}

// Whether `rule` holds of each issue that's being made. It's given the issue's project and number.
inline fn all_new_issues(
  before: State,
  after: State,
  rule: fn((Text, Int), Issue) -> Bool,
) -> Bool {
  after.issues.all_changes(before.issues, (key, _, now) => now is some(issue) and rule(key, issue))
}

// Whether the issue that's being made in this project passes `test`, or false if there's none.
inline fn new_issue_has(
  before: State,
  after: State,
  project: Str,
  test: fn(Issue) -> Bool,
) -> Bool {
  after.issues.read((project, before.issues.count_under(project) + 1), test) else false
}

inline fn only_adds_issues(before: State, after: State) -> Bool {
  after.issues.all_changes(before.issues, ((project, number), was, _) => {
    was is none and number == before.issues.count_under(project) + 1
  })
}

inline fn issued_on_all_sheets(before: State, after: State) -> Bool {
  after.changes.all_changes(before.changes, ((project, _), _, now) => {
    change = now else return true
    number = change.issue else return true
    number == before.issues.count_under(project) + 1
      and new_issue_has(
        before,
        after,
        project,
        issue => change.markups.all((sheet, _) => issue.revisions.has(sheet)),
      )
  })
}

inline fn lists_its_changes(before: State, after: State) -> Bool {
  all_new_issues(before, after, ((project, number), issue) => {
    listed = Set.of(issue.changes)
    all_go_out = issue.changes.all(id => {
      before.changes.get((project, id))?.status == :open
        and after.changes.get((project, id))?.issue == number
    })

    no_others_do = after.changes.all_changes(before.changes, (key, _, now) => {
      key.0 != project or now?.issue != number or listed.has(key.1)
    })

    not issue.changes.is_empty() and all_go_out and no_others_do
  })
}

fn State.sheets_with_any(self, project: Str, ids: [Text]) -> Set<Text> {
  claim every sheet: Text {
    result.has(sheet) == any id in ids {
      @changes.row((project, id)) is some(change) and change.markups.has(sheet)
    }
  }

  var sheets = Set<Text>()
  for id in ids {
    if @changes.get((project, id)) is some(change) { sheets.extend(change.markups.keys()) }
  }

  sheets
}

inline fn issues_only_changed_sheets(before: State, after: State) -> Bool {
  all_new_issues(before, after, ((project, _), issue) => {
    changed = before.sheets_with_any(project, issue.changes)
    issue.revisions.all((sheet, _) => changed.has(sheet))
  })
}

fn State.changes_open_on(self, project: Str, sheets: [Text]) -> Set<Text> {
  claim every id: Text {
    result.has(id) == any sheet in sheets { @is_open_on(project, id, sheet) }
  }

  var ids = Set<Text>()
  for sheet in sheets {
    ids.extend(
      @changes.all_with_key(it => it.open_on_sheet, (project, sheet)).keys().map(key => key.1)
    )
  }

  ids
}

// Whether a change is outside the project's cut-off, and names one of its sheets.
fn State.cuts_out(self, project: Str, change: Change) -> Bool {
  claim result
    == (change.cut_off is none and any sheet, _ in change.markups { @closes(project, sheet) })

  change.cut_off is none
    and change.markups.any((sheet, _) => @changes.count_by(it => it.closing, (project, sheet)) > 0)
}

fn is_unclaimed(change: Change) -> Bool {
  change.markups.all((_, markup) => markup.drafters.is_empty())
}

// It's the cut-off before the issue that counts, since the issue may end it.
inline fn leaves_only_deferred_behind(before: State, after: State) -> Bool {
  all_new_issues(before, after, ((project, _), issue) => {
    after.changes_open_on(project, issue.revisions.keys()).all(id => {
      after.changes.get((project, id)) is some(left)
        and before.cuts_out(project, left)
        and is_unclaimed(left)
    })
  })
}

inline fn issues_only_accepted(before: State, after: State) -> Bool {
  after.changes.all_changes(before.changes, (_, _, now) => {
    change = now else return true
    change.status is not :issued or change.markups.all((_, markup) => markup.stage is :accepted)
  })
}

// A revision takes two rules, since either table could be edited without the other.
inline fn raises_revisions_by_one(before: State, after: State) -> Bool {
  all_new_issues(before, after, ((project, _), issue) => {
    issue.revisions.all((sheet, revision) => {
      before.sheets.get((project, sheet))?.revision == revision - 1
        and after.sheets.get((project, sheet))?.revision == revision
    })
  })
}

inline fn revises_only_by_issue(before: State, after: State) -> Bool {
  after.sheets.all_changes(before.sheets, ((project, sheet), was, now) => {
    was is none
      or now is none
      or now?.revision == was?.revision
      or new_issue_has(before, after, project, issue => issue.revisions.has(sheet))
  })
}

inline fn skips_no_stage(before: State, after: State) -> Bool {
  all_markup_edits(before, after, (_, was, now) => match now.stage {
    :drafted => was.stage is :drafting
    :accepted => was.stage is :drafted
    :pending | :drafting | :returned => true
  })
}

inline fn undone_only_by_return(before: State, after: State) -> Bool {
  all_markup_edits(before, after, (_, was, now) => match now.stage {
    :pending | :drafting => was.stage is not :drafted | :accepted
    :returned => was.stage is :drafted | :accepted
    :drafted | :accepted => true
  })
}

// Only a return or a back-out undoes a hand-in, so with `backs_out_all_claimed` this gives each
// hand-in a round of its own.
inline fn counts_rounds(before: State, after: State) -> Bool {
  all_markup_edits(before, after, (_, was, now) => {
    if now.stage is :returned { now.round == was.round + 1 } else { now.round == was.round }
  })
}

fn State.is_member(self, project: Str, member: Str) -> Bool {
  @people.get((project, member)) is some(person) and not person.roles.is_empty()
}

// people_set_by_manager covers the table of people.
inline fn edited_by_own_people(before: State, after: State, user: Str) -> Bool {
  after.projects.all_changes(
    before.projects,
    (id, was, _) => was is none or before.is_member(id, user),
  )
    and after.sheets.all_changes(before.sheets, (key, _, _) => before.is_member(key.0, user))
    and after.changes.all_changes(before.changes, (key, _, _) => before.is_member(key.0, user))
    and after.wordings.all_changes(before.wordings, (key, _, _) => before.is_member(key.0, user))
    and after.issues.all_changes(before.issues, (key, _, _) => before.is_member(key.0, user))
}

fn State.is_manager_or_engineer(self, project: Str, member: Str) -> Bool {
  @has_role(project, member, :manager) or @has_role(project, member, :engineer)
}

inline fn sheets_edited_in_role(before: State, after: State, user: Str) -> Bool {
  after.sheets.all_changes(before.sheets, ((project, _), was, now) => {
    if (was is none or now is none) and not before.is_manager_or_engineer(project, user) {
      return false
    }

    if now?.holder == was?.holder { return true }
    if now?.holder is not none { return before.has_role(project, user, :drafter) }
    was?.holder == user or before.has_role(project, user, :manager)
  })
}

inline fn changes_edited_in_role(before: State, after: State, user: Str) -> Bool {
  after.changes.all_changes(before.changes, ((project, _), was, now) => {
    if was is none {
      return before.has_role(project, user, :engineer) and now?.submitted_by == user
    }

    // A back-out is completed by an accept, which markups_edited_in_role covers.
    is_asked = was?.back_out == false and (now?.status == :withdrawn or now?.back_out == true)
    not is_asked or before.is_manager_or_engineer(project, user)
  })
}

inline fn additions_signed_by_engineer(before: State, after: State, user: Str) -> Bool {
  after.wordings.all_changes(before.wordings, ((project, id, _), was, now) => {
    if was is none and before.changes.has((project, id)) {
      before.has_role(project, user, :engineer) and now?.added_by == user
    } else {
      now?.added_by == was?.added_by
    }
  })
}

inline fn put_back_by_holder(before: State, after: State, user: Str) -> Bool {
  all_markup_edits(before, after, (sheet, _, now) => {
    now.stage is not :pending
      or before.sheets.get(sheet)?.holder == user
      or before.has_role(sheet.0, user, :manager)
  })
}

inline fn markups_edited_in_role(before: State, after: State, user: Str) -> Bool {
  all_markup_edits(before, after, ((project, _), _, now) => match now.stage {
    :drafting | :drafted => before.has_role(project, user, :drafter)
    :accepted | :returned => before.has_role(project, user, :checker)
    :pending => before.has_role(project, user, :drafter) or before.has_role(project, user, :manager)
  })
}

inline fn reasons_given_by_checker(before: State, after: State, user: Str) -> Bool {
  after.wordings.all_changes(before.wordings, ((project, id, sheet), was, now) => {
    now?.last_return == was?.last_return
      or (now?.last_return?.by == user
        and before.has_role(project, user, :checker)
        and before.changes.get((project, id)) is some(change)
        and change.markups.get(sheet) is some(markup)
        and not markup.drafters.has(user))
  })
}

inline fn issues_edited_in_role(before: State, after: State, user: Str) -> Bool {
  all_new_issues(before, after, ((project, _), issue) => {
    before.has_role(project, user, :manager) and issue.issued_by == user
  })
}

inline fn never_adds_to_cut_off(before: State, after: State) -> Bool {
  after.changes.all_changes(before.changes, ((project, _), old_change, new_change) => {
    now = new_change else return true
    if now.cut_off is none or before.changes.count_by(it => it.cut_off, project) == 0 {
      return true
    }

    was = old_change else return false
    was.cut_off == now.cut_off and now.markups.all((sheet, _) => {
      was.markups.has(sheet) or before.changes.count_by(it => it.closing, (project, sheet)) > 0
    })
  })
}

inline fn never_claims_deferred(before: State, after: State) -> Bool {
  after.changes.all_changes(before.changes, ((project, _), old_change, new_change) => {
    (some(was), some(now)) = (old_change, new_change) else return true
    is_first_claim = is_unclaimed(was) and not is_unclaimed(now)
    not (is_first_claim and before.cuts_out(project, was))
  })
}

// Every begun change on a closed sheet is in the cut-off.
spec fn State.cut_offs_have_all_begun(self) -> Bool {
  every project: Text, id: Text, sheet: Text {
    if @changes.row((project, id)) is some(change)
        and change.status == :open
        and change.markups.has(sheet)
        and change.was_claimed()
        and @closes(project, sheet) {
      change.cut_off is not none
    }
  }
}

// This covers a new store, and one that was saved before there were cut-offs.
pub proof fn holds_with_no_cut_off(state: State) {
  claim if every project: Text, id: Text { not state.is_cut_off(project, id) } {
    state.cut_offs_have_all_begun()
  }
}

inline fn lifts_whole_cut_off(before: State, after: State) -> Bool {
  after.changes.all_changes(before.changes, ((project, _), was, now) => {
    was?.cut_off is none
      or now?.cut_off is not none
      or after.changes.count_by(it => it.cut_off, project) == 0
  })
}

inline fn cut_off_edited_in_role(before: State, after: State, user: Str) -> Bool {
  after.changes.all_changes(before.changes, ((project, _), was, now) => {
    now?.cut_off == was?.cut_off
      or (before.has_role(project, user, :manager)
        and (now?.cut_off is none or now?.cut_off?.cut_by == user))
  })
}

fn guard_quotas(before: State, after: State, edit tx: Tx) {
  tx.guard_rule(
    "a member creates at most 100 projects",
    after.projects.count_by(it => it.creator, tx.user_id) <= 100,
    message: "You have created too many projects.",
  )

  tx.guard_rule(
    "a project has at most 1,000 people",
    after.people.all_changes(before.people, ((project, _), _, _) => {
      after.people.count_under(project) <= 1_000
    }),
    message: "This project has too many people.",
  )

  tx.guard_rule(
    "a project has at most 10,000 sheets",
    after.sheets.all_changes(before.sheets, ((project, _), _, _) => {
      after.sheets.count_under(project) <= 10_000
    }),
    message: "This project has too many sheets.",
  )

  // A whole group is issued in one write, and a sheet's markups are sent in one reply. These two
  // keep those within bounds.
  tx.guard_rule(
    "a project has at most 10,000 open markups",
    after.changes.all_changes(before.changes, ((project, _), _, _) => {
      after.changes.sum_by(it => it.open_markups, project) <= 10_000
    }),
    message: "This project has too many open markups.",
  )

  tx.guard_rule(
    "a sheet has at most 500 open markups",
    after.wordings.all_changes(before.wordings, ((project, _, sheet), _, _) => {
      after.changes.count_by(it => it.open_on_sheet, (project, sheet)) <= 500
    }),
    message: "One of these sheets has too many open markups.",
  )

  tx.guard_rule(
    "a change has at most 500 markups",
    after.wordings.all_changes(before.wordings, ((project, id, _), _, _) => {
      after.wordings.count_under((project, id)) <= 500
    }),
    message: "This change has too many markups.",
  )

  // Each takeover adds a name that later steps of work have to rewrite. A project that was saved
  // with more than this can still finish its work.
  tx.guard_rule(
    "a project's open markups have at most 100,000 takeovers",
    after.changes.all_changes(before.changes, ((project, _), _, _) => {
      takeovers = after.changes.sum_by(it => it.open_takeovers, project)
      takeovers <= 100_000 or takeovers <= before.changes.sum_by(it => it.open_takeovers, project)
    }),
    message: "This project's open markups have changed hands too many times.",
  )

  tx.guard_rule(
    "a project has at most 200,000 markups",
    after.changes.all_changes(before.changes, ((project, _), _, _) => {
      after.wordings.count_under(project) <= 200_000
    }),
    message: "This project has too many markups.",
  )
}
