// The stored rules on which role each write takes. They say again what core/roles.stet tells the
// routes.
part of state

inline fn guard_roles(before: State, after: State, edit tx: Tx) {
  kept_sheet_roles = tx.keeps_rule(
    "sheets are registered, removed, claimed and freed by those who may",
    sheets_edited_in_role(before, after, tx.user_id),
  )
  proved require kept_sheet_roles

  kept_change_roles = tx.keeps_rule(
    "changes are submitted and withdrawn by those who may",
    changes_edited_in_role(before, after, tx.user_id),
  )
  proved require kept_change_roles

  kept_adder_roles = tx.keeps_rule(
    "only an engineer adds a sheet, and just that markup is in their name",
    additions_signed_by_engineer(before, after, tx.user_id),
  )
  proved require kept_adder_roles

  kept_markup_roles = tx.keeps_rule(
    "drafters draft, and checkers check",
    markups_edited_in_role(before, after, tx.user_id),
  )
  proved require kept_markup_roles

  kept_issue_roles = tx.keeps_rule(
    "only a manager makes an issue, in their own name",
    issues_edited_in_role(before, after, tx.user_id),
  )
  proved require kept_issue_roles

  kept_cut_off_roles = tx.keeps_rule(
    "only a manager lifts a cut-off, or makes one in their own name",
    cut_off_edited_in_role(before, after, tx.user_id),
  )
  proved require kept_cut_off_roles
}

inline fn sheets_edited_in_role(before: State, after: State, user: Str) -> Bool {
  after.sheets.all_changes(before.sheets, ((project, _), was, now) => {
    if (was is none or now is none) and not before.is_manager_or_engineer(project, user) {
      return false
    }

    if now?.holder == was?.holder { return true }
    if now?.holder is not none { return before.has_role(project, user, :drafter) }
    was?.holder == user or before.has_role(project, user, :manager)
  })
}

fn State.is_manager_or_engineer(self, project: Str, member: Str) -> Bool {
  @has_role(project, member, :manager) or @has_role(project, member, :engineer)
}

inline fn changes_edited_in_role(before: State, after: State, user: Str) -> Bool {
  after.changes.all_changes(before.changes, ((project, _), was, now) => {
    if was is none {
      return before.has_role(project, user, :engineer) and now?.submitted_by == user
    }

    // A back-out is completed by an accept, which markups_edited_in_role covers.
    is_asked = was?.back_out == false and (now?.status == :withdrawn or now?.back_out == true)
    not is_asked or before.is_manager_or_engineer(project, user)
  })
}

inline fn additions_signed_by_engineer(before: State, after: State, user: Str) -> Bool {
  after.wordings.all_changes(before.wordings, ((project, id, _), was, now) => {
    if was is none and before.changes.has((project, id)) {
      before.has_role(project, user, :engineer) and now?.added_by == user
    } else {
      now?.added_by == was?.added_by
    }
  })
}

inline fn markups_edited_in_role(before: State, after: State, user: Str) -> Bool {
  all_markup_edits(before, after, ((project, _), _, now) => match now.stage {
    :drafting | :drafted => before.has_role(project, user, :drafter)
    :accepted | :returned => before.has_role(project, user, :checker)
    :pending => before.has_role(project, user, :drafter) or before.has_role(project, user, :manager)
  })
}

inline fn issues_edited_in_role(before: State, after: State, user: Str) -> Bool {
  all_new_issues(before, after, ((project, _), issue) => {
    before.has_role(project, user, :manager) and issue.issued_by == user
  })
}

inline fn cut_off_edited_in_role(before: State, after: State, user: Str) -> Bool {
  after.changes.all_changes(before.changes, ((project, _), was, now) => {
    now?.cut_off == was?.cut_off
      or (before.has_role(project, user, :manager)
        and (now?.cut_off is none or now?.cut_off?.cut_by == user))
  })
}
