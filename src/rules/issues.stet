// The stored rules on issues and revisions.
part of state

inline fn guard_issues(before: State, after: State, edit tx: Tx) {
  kept_only_added = tx.keeps_rule(
    "an issue takes the next number, and never changes",
    only_adds_issues(before, after),
  )
  proved require kept_only_added

  kept_on_all_sheets = tx.keeps_rule(
    "a change is issued on all of its sheets at once",
    issued_on_all_sheets(before, after),
  )
  proved require kept_on_all_sheets

  kept_listed = tx.keeps_rule(
    "an issue lists just the changes that go out in it",
    lists_its_changes(before, after),
  )
  proved require kept_listed

  kept_carried = tx.keeps_rule(
    "each of an issue's sheets carries one of its changes",
    issues_only_changed_sheets(before, after),
  )
  proved require kept_carried

  kept_only_deferred = tx.keeps_rule(
    "a change that's left on an issued sheet is deferred, and has never been claimed",
    leaves_only_deferred_behind(before, after),
  )
  proved require kept_only_deferred

  kept_all_accepted =
    tx.keeps_rule("only accepted markups are issued", issues_only_accepted(before, after))
  proved require kept_all_accepted

  kept_rises_by_one = tx.keeps_rule(
    "an issue raises each of its sheets' revisions by one",
    raises_revisions_by_one(before, after),
  )
  proved require kept_rises_by_one

  kept_only_by_issue =
    tx.keeps_rule("only an issue changes a sheet's revision", revises_only_by_issue(before, after))
  proved require kept_only_by_issue
}

inline fn only_adds_issues(before: State, after: State) -> Bool {
  after.issues.all_changes(before.issues, ((project, number), was, _) => {
    was is none and number == before.issues.count_under(project) + 1
  })
}

inline fn issued_on_all_sheets(before: State, after: State) -> Bool {
  after.changes.all_changes(before.changes, ((project, _), _, now) => {
    change = now else return true
    number = change.issue else return true
    number == before.issues.count_under(project) + 1
      and new_issue_has(
        before,
        after,
        project,
        issue => change.markups.all((sheet, _) => issue.revisions.has(sheet)),
      )
  })
}

// Whether the issue that's being made in this project passes `test`, or false if there's none.
inline fn new_issue_has(
  before: State,
  after: State,
  project: Str,
  test: fn(Issue) -> Bool,
) -> Bool {
  after.issues.read((project, before.issues.count_under(project) + 1), test) else false
}

inline fn lists_its_changes(before: State, after: State) -> Bool {
  all_new_issues(before, after, ((project, number), issue) => {
    listed = Set.of(issue.changes)
    all_go_out = issue.changes.all(id => {
      before.changes.get((project, id))?.status == :open
        and after.changes.get((project, id))?.issue == number
    })

    no_others_do = after.changes.all_changes(before.changes, (key, _, now) => {
      key.0 != project or now?.issue != number or listed.has(key.1)
    })

    not issue.changes.is_empty() and all_go_out and no_others_do
  })
}

inline fn issues_only_changed_sheets(before: State, after: State) -> Bool {
  all_new_issues(before, after, ((project, _), issue) => {
    changed = before.sheets_with_any(project, issue.changes)
    issue.revisions.all((sheet, _) => changed.has(sheet))
  })
}

fn State.sheets_with_any(self, project: Str, ids: [Text]) -> Set<Text> {
  claim every sheet: Text {
    result.has(sheet) == any id in ids {
      @changes.row((project, id)) is some(change) and change.markups.has(sheet)
    }
  }

  var sheets = Set<Text>()
  for id in ids {
    if @changes.get((project, id)) is some(change) { sheets.extend(change.markups.keys()) }
  }

  sheets
}

// It's the cut-off before the issue that counts, since the issue may end it.
inline fn leaves_only_deferred_behind(before: State, after: State) -> Bool {
  all_new_issues(before, after, ((project, _), issue) => {
    after.changes_open_on(project, issue.revisions.keys()).all(id => {
      after.changes.get((project, id)) is some(left)
        and before.cuts_out(project, left)
        and is_unclaimed(left)
    })
  })
}

fn State.changes_open_on(self, project: Str, sheets: [Text]) -> Set<Text> {
  claim every id: Text {
    result.has(id) == any sheet in sheets { @is_open_on(project, id, sheet) }
  }

  var ids = Set<Text>()
  for sheet in sheets {
    ids.extend(
      @changes.all_with_key(it => it.open_on_sheet, (project, sheet)).keys().map(key => key.1)
    )
  }

  ids
}

inline fn issues_only_accepted(before: State, after: State) -> Bool {
  after.changes.all_changes(before.changes, (_, _, now) => {
    change = now else return true
    change.status is not :issued or change.markups.all((_, markup) => markup.stage is :accepted)
  })
}

// A revision takes two rules, since either table could be edited without the other.
inline fn raises_revisions_by_one(before: State, after: State) -> Bool {
  all_new_issues(before, after, ((project, _), issue) => {
    issue.revisions.all((sheet, revision) => {
      before.sheets.get((project, sheet))?.revision == revision - 1
        and after.sheets.get((project, sheet))?.revision == revision
    })
  })
}

inline fn revises_only_by_issue(before: State, after: State) -> Bool {
  after.sheets.all_changes(before.sheets, ((project, sheet), was, now) => {
    was is none
      or now is none
      or now?.revision == was?.revision
      or new_issue_has(before, after, project, issue => issue.revisions.has(sheet))
  })
}
