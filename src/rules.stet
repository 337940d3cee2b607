// The rules that every edit of the stored data has to pass. Routes refuse a bad request themselves,
// so a rule with no message is only broken by a bug, and then the request gets 500. A rule with a
// message gets 409 and that text.
part of state

fn State.has_role(self, project: Str, member: Str, role: Role) -> Bool {
  @people.get((project, member)) is some(person) and person.roles.has(role)
}

fn guard_people(before: State, after: State, edit tx: Tx) {
  set_by_manager = after.people.all_changes(before.people, ((project, _), _, _) => {
    before.has_role(project, tx.user_id, :manager) or not before.projects.has(project)
  })

  tx.guard_rule("only a project's manager changes its people", set_by_manager)

  has_manager = after.people.all_changes(before.people, ((project, _), _, _) => {
    after.people.count_by(it => it.managers, project) > 0
  })

  tx.guard_rule("a project has a manager", has_manager, message: "A project needs a manager.")
}

// Whether `rule` holds of each markup that has been edited. It's given the key of the markup's
// sheet, and the markup as it was and as it is.
inline fn all_markup_edits(
  before: State,
  after: State,
  rule: fn((Text, Text), Markup, Markup) -> Bool,
) -> Bool {
  after.changes.all_changes(before.changes, ((project, _), old_change, new_change) => {
    (some(was), some(now)) = (old_change, new_change) else return true
    now.markups.all((sheet, markup) => {
      earlier = was.markups.get(sheet) else return true  // guard_changes refuses a new sheet.
      earlier == markup or rule((project, sheet), earlier, markup)
    })
  })
}

fn guard_drafting(before: State, after: State, edit tx: Tx) {
  one_holder = after.sheets.all_changes(before.sheets, (_, was, now) => {
    now?.holder == was?.holder
      or now?.holder is none
      or (was?.holder is none and now?.holder == tx.user_id)
  })

  tx.guard_rule("only a free sheet can be claimed", one_holder)

  by_holder = all_markup_edits(before, after, (sheet, _, now) => match now.stage {
    :drafting => after.sheets.get(sheet)?.holder == tx.user_id and now.drafters.has(tx.user_id)
    :drafted => before.sheets.get(sheet)?.holder == tx.user_id and now.drafters.has(tx.user_id)
    :pending | :returned | :accepted => true
  })

  tx.guard_rule("only a sheet's holder drafts on it, and they're recorded", by_holder)
}

fn guard_checking(before: State, after: State, edit tx: Tx) {
  remembered = all_markup_edits(before, after, (_, was, now) => {
    was.drafters.all(drafter => now.drafters.has(drafter))
  })

  tx.guard_rule("a markup's drafters are never forgotten", remembered)

  by_another = all_markup_edits(before, after, (_, was, now) => match now.stage {
    :accepted => now.accepted_by == tx.user_id and not was.drafters.has(tx.user_id)
    :returned => not was.drafters.has(tx.user_id)
    :pending | :drafting | :drafted => true
  })

  tx.guard_rule("nobody checks their own drafting", by_another)
}

fn guard_changes(before: State, after: State, edit tx: Tx) {
  keeps_sheets = after.changes.all_changes(
    before.changes,
    ((project, _), old_change, new_change) => {
      now = new_change else return false
      match old_change {
        some(was) => was.status is :open and was.markups.keys() == now.markups.keys()
        none => now.status is :open and now.markups.all((sheet, markup) => {
          markup.stage is :pending and after.sheets.has((project, sheet))
        })
      }
    },
  )

  tx.guard_rule(
    "a change begins undrafted, keeps its sheets, and is final once closed",
    keeps_sheets,
  )

  not_begun = after.changes.all_changes(before.changes, (_, _, now) => {
    change = now else return true
    change.status is not :withdrawn or change.markups.all((_, markup) => markup.drafters.is_empty())
  })

  tx.guard_rule("a change that has been begun can't be withdrawn", not_begun)
}

// Whether `rule` holds of each issue that's being made. It's given the issue's project too.
inline fn all_new_issues(before: State, after: State, rule: fn(Text, Issue) -> Bool) -> Bool {
  after.issues.all_changes(before.issues, ((project, _), _, now) => {
    now is some(issue) and rule(project, issue)
  })
}

// Whether the issue that's being made in this project passes `test`, or false if there's none.
inline fn new_issue_has(
  before: State,
  after: State,
  project: Str,
  test: fn(Issue) -> Bool,
) -> Bool {
  after.issues.read((project, before.issues.count_under(project) + 1), test) else false
}

fn guard_issues(before: State, after: State, edit tx: Tx) {
  only_added = after.issues.all_changes(before.issues, ((project, number), was, _) => {
    was is none and number == before.issues.count_under(project) + 1
  })

  tx.guard_rule("an issue takes the next number, and never changes", only_added)

  on_all_sheets = after.changes.all_changes(before.changes, ((project, _), _, now) => {
    change = now else return true
    number = change.issue else return true
    number == before.issues.count_under(project) + 1
      and new_issue_has(
        before,
        after,
        project,
        issue => change.markups.all((sheet, _) => issue.revisions.has(sheet)),
      )
  })

  tx.guard_rule("a change is issued on all of its sheets at once", on_all_sheets)

  none_left_behind = all_new_issues(before, after, (project, issue) => {
    issue.revisions.all(
      (sheet, _) => after.changes.count_by(it => it.open_on_sheet, (project, sheet)) == 0
    )
  })

  tx.guard_rule("no sheet is issued without one of its open changes", none_left_behind)

  all_accepted = after.changes.all_changes(before.changes, (_, _, now) => {
    change = now else return true
    change.status is not :issued or change.markups.all((_, markup) => markup.stage is :accepted)
  })

  tx.guard_rule("only accepted markups are issued", all_accepted)

  // A revision takes two rules, since either table could be edited without the other.
  rises_by_one = all_new_issues(before, after, (project, issue) => {
    issue.revisions.all((sheet, revision) => {
      before.sheets.get((project, sheet))?.revision == revision - 1
        and after.sheets.get((project, sheet))?.revision == revision
    })
  })

  tx.guard_rule("an issue raises each of its sheets' revisions by one", rises_by_one)

  only_by_issue = after.sheets.all_changes(before.sheets, ((project, sheet), was, now) => {
    was is none
      or now?.revision == was?.revision
      or new_issue_has(before, after, project, issue => issue.revisions.has(sheet))
  })

  tx.guard_rule("only an issue changes a sheet's revision", only_by_issue)
}

fn guard_quotas(before: State, after: State, edit tx: Tx) {
  tx.guard_rule(
    "a member creates at most 100 projects",
    after.projects.count_by(it => it.creator, tx.user_id) <= 100,
    message: "You have created too many projects.",
  )

  tx.guard_rule(
    "a project has at most 1,000 people",
    after.people.all_changes(before.people, ((project, _), _, _) => {
      after.people.count_under(project) <= 1_000
    }),
    message: "This project has too many people.",
  )

  tx.guard_rule(
    "a project has at most 10,000 sheets",
    after.sheets.all_changes(before.sheets, ((project, _), _, _) => {
      after.sheets.count_under(project) <= 10_000
    }),
    message: "This project has too many sheets.",
  )

  // A whole group is issued in one write, and a sheet's markups are sent in one reply. These two
  // keep those within bounds.
  tx.guard_rule(
    "a project has at most 10,000 open markups",
    after.changes.all_changes(before.changes, ((project, _), _, _) => {
      after.changes.sum_by(it => it.open_markups, project) <= 10_000
    }),
    message: "This project has too many open markups.",
  )

  tx.guard_rule(
    "a sheet has at most 500 open markups",
    after.wordings.all_changes(before.wordings, ((project, _, sheet), _, _) => {
      after.changes.count_by(it => it.open_on_sheet, (project, sheet)) <= 500
    }),
    message: "One of these sheets has too many open markups.",
  )

  tx.guard_rule(
    "a project has at most 200,000 markups",
    after.changes.all_changes(before.changes, ((project, _), _, _) => {
      after.wordings.count_under(project) <= 200_000
    }),
    message: "This project has too many markups.",
  )
}
