// The limits on what a member or a project can store. These rules are checked and not proved, since
// an honest request can break them. It then gets 409 and the rule's message.
part of state

fn guard_limits(before: State, after: State, edit tx: Tx) {
  tx.guard_rule(
    "a member creates at most 100 projects",
    after.projects.count_by(it => it.creator, tx.user_id) <= 100,
    message: "You have created too many projects.",
  )

  tx.guard_rule(
    "a project has at most 1,000 people",
    after.people.all_changes(before.people, ((project, _), _, _) => {
      after.people.count_under(project) <= 1_000
    }),
    message: "This project has too many people.",
  )

  tx.guard_rule(
    "a project has at most 10,000 sheets",
    after.sheets.all_changes(before.sheets, ((project, _), _, _) => {
      after.sheets.count_under(project) <= 10_000
    }),
    message: "This project has too many sheets.",
  )

  // A whole group is issued in one write, and a sheet's markups are sent in one reply. These two
  // keep those within bounds.
  tx.guard_rule(
    "a project has at most 10,000 open markups",
    after.changes.all_changes(before.changes, ((project, _), _, _) => {
      after.changes.sum_by(it => it.open_markups, project) <= 10_000
    }),
    message: "This project has too many open markups.",
  )

  tx.guard_rule(
    "a sheet has at most 500 open markups",
    after.wordings.all_changes(before.wordings, ((project, _, sheet), _, _) => {
      after.changes.count_by(it => it.open_on_sheet, (project, sheet)) <= 500
    }),
    message: "One of these sheets has too many open markups.",
  )

  tx.guard_rule(
    "a change has at most 500 markups",
    after.wordings.all_changes(before.wordings, ((project, id, _), _, _) => {
      after.wordings.count_under((project, id)) <= 500
    }),
    message: "This change has too many markups.",
  )

  // The routes keep to this limit by themselves, so that a claim can be partial. The figure is
  // written again here so that a slip in `max_takeovers` can't change both, and the message is the
  // routes' own so that a client would see no difference. A project that was saved with more than
  // this can still finish its work.
  tx.guard_rule(
    "a project's open markups have at most 100,000 takeovers",
    after.changes.all_changes(before.changes, ((project, _), _, _) => {
      takeovers = after.changes.sum_by(it => it.open_takeovers, project)
      takeovers <= 100_000 or takeovers <= before.changes.sum_by(it => it.open_takeovers, project)
    }),
    message: "This project's open markups have changed hands too many times.",
  )

  tx.guard_rule(
    "a project has at most 200,000 markups",
    after.changes.all_changes(before.changes, ((project, _), _, _) => {
      after.wordings.count_under(project) <= 200_000
    }),
    message: "This project has too many markups.",
  )
}
