// What the stored rules of several subjects have in common.
part of state

fn State.is_member(self, project: Str, member: Str) -> Bool {
  @people.get((project, member)) is some(person) and not person.roles.is_empty()
}

fn State.has_role(self, project: Str, member: Str, role: Role) -> Bool {
  @people.get((project, member)) is some(person) and person.roles.has(role)
}

fn begins_back_out(was: Change, now: Change) -> Bool { now.back_out and not was.back_out }

fn is_unclaimed(change: Change) -> Bool {
  change.markups.all((_, markup) => markup.drafters.is_empty())
}

// Whether a change is outside the project's cut-off, and names one of its sheets.
fn State.cuts_out(self, project: Str, change: Change) -> Bool {
  claim result
    == (change.cut_off is none and any sheet, _ in change.markups { @closes(project, sheet) })

  change.cut_off is none
    and change.markups.any((sheet, _) => @changes.count_by(it => it.closing, (project, sheet)) > 0)
}

// Whether `rule` holds of each markup that has been edited. It's given the key of the markup's
// sheet, and the markup as it was and as it is. The start of a back-out is left to
// `backs_out_all_claimed`, which says exactly what it does to each.
inline fn all_markup_edits(
  before: State,
  after: State,
  rule: fn((Text, Text), Markup, Markup) -> Bool,
) -> Bool {
  after.changes.all_changes(before.changes, ((project, _), old_change, new_change) => {
    (some(was), some(now)) = (old_change, new_change) else return true
    begins_back_out(was, now) or now.markups.all((sheet, markup) => {
      earlier = was.markups.get(sheet) else return true  // A new sheet has rules of its own.
      earlier == markup or rule((project, sheet), earlier, markup)
    })
  })
}

// Whether `rule` holds of each issue that's being made. It's given the issue's project and number.
inline fn all_new_issues(
  before: State,
  after: State,
  rule: fn((Text, Int), Issue) -> Bool,
) -> Bool {
  after.issues.all_changes(before.issues, (key, _, now) => now is some(issue) and rule(key, issue))
}
