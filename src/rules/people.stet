// The stored rules on a project and its people. roles.stet has what each of them may do.
part of state

inline fn guard_people(before: State, after: State, edit tx: Tx) {
  kept_set_by_manager = tx.keeps_rule(
    "only a project's manager changes its people, though anyone may leave",
    people_set_by_manager(before, after, tx.user_id),
  )
  proved require kept_set_by_manager

  tx.guard_rule(
    "a project has a manager",
    keeps_a_manager(before, after),
    message: "A project needs a manager.",
  )

  kept_by_own_people = tx.keeps_rule(
    "only a project's own people change it",
    edited_by_own_people(before, after, tx.user_id),
  )
  proved require kept_by_own_people

  kept_names = tx.keeps_rule(
    "projects and people are never removed, and people keep their names",
    keeps_people(before, after),
  )
  proved require kept_names
}

inline fn people_set_by_manager(before: State, after: State, user: Str) -> Bool {
  after.people.all_changes(before.people, ((project, member), _, _) => {
    is_leaving =
      member == user and before.is_member(project, user) and not after.is_member(project, user)
    is_leaving or before.has_role(project, user, :manager) or not before.projects.has(project)
  })
}

inline fn keeps_a_manager(before: State, after: State) -> Bool {
  after.people.all_changes(before.people, ((project, _), _, _) => {
    after.people.count_by(it => it.managers, project) > 0
  })
}

// people_set_by_manager covers the table of people.
inline fn edited_by_own_people(before: State, after: State, user: Str) -> Bool {
  after.projects.all_changes(
    before.projects,
    (id, was, _) => was is none or before.is_member(id, user),
  )
    and after.sheets.all_changes(before.sheets, (key, _, _) => before.is_member(key.0, user))
    and after.changes.all_changes(before.changes, (key, _, _) => before.is_member(key.0, user))
    and after.wordings.all_changes(before.wordings, (key, _, _) => before.is_member(key.0, user))
    and after.issues.all_changes(before.issues, (key, _, _) => before.is_member(key.0, user))
}

// Someone who leaves just loses their roles, since an issue list goes on showing their name.
inline fn keeps_people(before: State, after: State) -> Bool {
  after.projects.all_changes(before.projects, (_, _, now) => now is not none)
    and after.people.all_changes(
      before.people,
      (_, was, now) => was is none or now?.name == was?.name,
    )
}
