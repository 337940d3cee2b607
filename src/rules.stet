// The rules that every edit of the stored data has to pass. Routes refuse a bad request themselves,
// so a rule with no message is only broken by a bug, and then the request gets 500. A rule with a
// message gets 409 and that text.
part of state

fn State.has_role(self, project: Str, member: Str, role: Role) -> Bool {
  @people.get((project, member)) is some(person) and person.roles.has(role)
}

fn guard_people(before: State, after: State, edit tx: Tx) {
  set_by_manager = after.people.all_changes(before.people, ((project, _), _, _) => {
    before.has_role(project, tx.user_id, :manager) or not before.projects.has(project)
  })

  tx.guard_rule("only a project's manager changes its people", set_by_manager)

  has_manager = after.people.all_changes(before.people, ((project, _), _, _) => {
    after.people.count_by(it => it.managers, project) > 0
  })

  tx.guard_rule("a project has a manager", has_manager, message: "A project needs a manager.")
}

// Whether `rule` holds of each markup that has been edited. It's given the key of the markup's
// sheet, and the markup as it was and as it is.
inline fn all_markup_edits(
  before: State,
  after: State,
  rule: fn((Text, Text), Markup, Markup) -> Bool,
) -> Bool {
  after.changes.all_changes(before.changes, ((project, _), old_change, new_change) => {
    (some(was), some(now)) = (old_change, new_change) else return true
    every sheet, markup in now.markups {
      was.markups.get(sheet) is some(earlier)
        and (earlier == markup or rule((project, sheet), earlier, markup))
    }
  })
}

fn guard_drafting(before: State, after: State, edit tx: Tx) {
  one_holder = after.sheets.all_changes(before.sheets, (_, was, now) => {
    now?.holder == was?.holder
      or now?.holder is none
      or (was?.holder is none and now?.holder == tx.user_id)
  })

  tx.guard_rule("only a free sheet can be claimed", one_holder)

  by_holder = all_markup_edits(before, after, (sheet, _, now) => match now.stage {
    :drafting => after.sheets.get(sheet)?.holder == tx.user_id and now.drafters.has(tx.user_id)
    :drafted => before.sheets.get(sheet)?.holder == tx.user_id and now.drafters.has(tx.user_id)
    :pending | :returned | :accepted => true
  })

  tx.guard_rule("only a sheet's holder drafts on it, and they're recorded", by_holder)
}

fn guard_checking(before: State, after: State, edit tx: Tx) {
  remembered = all_markup_edits(before, after, (_, was, now) => {
    was.drafters.all(drafter => now.drafters.has(drafter))
  })

  tx.guard_rule("a markup's drafters are never forgotten", remembered)

  by_another = all_markup_edits(before, after, (_, was, now) => match now.stage {
    :accepted => now.accepted_by == tx.user_id and not was.drafters.has(tx.user_id)
    :returned => not was.drafters.has(tx.user_id)
    :pending | :drafting | :drafted => true
  })

  tx.guard_rule("nobody checks their own drafting", by_another)
}

fn guard_quotas(before: State, after: State, edit tx: Tx) {
  tx.guard_rule(
    "a member creates at most 100 projects",
    after.projects.count_by(it => it.creator, tx.user_id) <= 100,
    message: "You have created too many projects.",
  )

  tx.guard_rule(
    "a project has at most 1,000 people",
    after.people.all_changes(before.people, ((project, _), _, _) => {
      after.people.count_under(project) <= 1_000
    }),
    message: "This project has too many people.",
  )

  tx.guard_rule(
    "a project has at most 10,000 sheets",
    after.sheets.all_changes(before.sheets, ((project, _), _, _) => {
      after.sheets.count_under(project) <= 10_000
    }),
    message: "This project has too many sheets.",
  )

  // A whole group is issued in one write, and a sheet's markups are sent in one reply. These two
  // keep those within bounds.
  tx.guard_rule(
    "a project has at most 10,000 open markups",
    after.changes.all_changes(before.changes, ((project, _), _, _) => {
      after.changes.sum_by(it => it.open_markups, project) <= 10_000
    }),
    message: "This project has too many open markups.",
  )

  tx.guard_rule(
    "a sheet has at most 500 open markups",
    after.wordings.all_changes(before.wordings, ((project, _, sheet), _, _) => {
      after.changes.count_by(it => it.open_on_sheet, (project, sheet)) <= 500
    }),
    message: "One of these sheets has too many open markups.",
  )

  tx.guard_rule(
    "a project has at most 200,000 markups",
    after.changes.all_changes(before.changes, ((project, _), _, _) => {
      after.wordings.count_under(project) <= 200_000
    }),
    message: "This project has too many markups.",
  )
}
