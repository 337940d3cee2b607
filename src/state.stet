// The stored data. Rows are kept in memory, and each change is synced to a log on disk before its
// response is sent. access.stet reads and edits the tables, and rules.stet checks every edit.
part access, rules

import error
import server/http { SignedIn }
import server/saved_state { Tx }
import server/store
import ./core/change { Change, OpenChange, Status }
import ./core/issue { Issue }
import ./core/markup { Markup }
import ./core/roles { Action, Role, may }
import ./core/sheet { Sheet }
import ./core/words { Remark, Title }

pub data Project { name: Title, created_by: Text }

data ProjectIndexes { creator: store.Index<Text> }

ProjectIndexes is store.Indexes<Text, Project> {
  fn add_keys(edit self, _id: Text, project: Project) { @creator.add(project.created_by) }
}

// Someone who has left a project keeps a row with no roles, so that their work still has a name.
pub data Person { name: Text, roles: List<Role> }

data PersonIndexes { member: store.Index<Text>, managers: store.Index<Text> }

PersonIndexes is store.Indexes<(Text, Text), Person> {
  fn add_keys(edit self, key: (Text, Text), person: Person) {
    (project, member) = key
    if not person.roles.is_empty() { @member.add(member) }
    if person.roles.has(:manager) { @managers.add(project) }
  }
}

data SheetIndexes { holder: store.Index<(Text, Text)> }

SheetIndexes is store.Indexes<(Text, Text), Sheet> {
  fn add_keys(edit self, key: (Text, Text), sheet: Sheet) {
    if sheet.holder is some(holder) { @holder.add((key.0, holder)) }
  }
}

// `open_on_sheet` finds the changes that are waiting on a sheet, and `open_markups` adds up a
// project's backlog.
data ChangeIndexes {
  status: store.Index<(Text, Text)>,
  open_on_sheet: store.Index<(Text, Text)>,
  open_markups: store.Index<Text>,
}

ChangeIndexes is store.Indexes<(Text, Text), Change> {
  fn add_keys(edit self, key: (Text, Text), change: Change) {
    (project, _) = key
    @status.add((project, change.status.name))
    if change.status is not :open { return }

    @open_markups.add_amount(project, change.markups.size)
    for sheet, _ in change.markups { @open_on_sheet.add((project, sheet)) }
  }
}

// A markup's text. It's kept apart from its change, whose row is rewritten at each step of work.
pub data Wording { instruction: Remark, last_return: Return? = none }
pub data Return { by: Text, reason: Remark }

// Every key begins with a project's id. The tables are private, so a handler can only reach a row
// through a Viewer of its project.
pub type State {
  projects: store.Table<Text, Project, store.InMemory, ProjectIndexes> = store.Table(),
  people: store.Table<(Text, Text), Person, store.InMemory, PersonIndexes> = store.Table(),
  sheets: store.Table<(Text, Text), Sheet, store.InMemory, SheetIndexes> = store.Table(),
  changes: store.Table<(Text, Text), Change, store.InMemory, ChangeIndexes> = store.Table(),
  wordings: store.Table<(Text, Text, Text), Wording> = store.Table(),  // then by change and sheet
  issues: store.Table<(Text, Int), Issue> = store.Table(),
}

pub State is store.Tables

pub const database = saved_state.Database<State>.new()

pub State is saved_state.Stored {
  keeps_members = true

  // This runs after every change, whichever route made it. If a rule is broken, nothing is saved.
  fn rules(before: State, after: State, edit tx: Tx) {
    // A new table won't compile until it's listed here, as a reminder to give it rules.
    State { projects: _, people: _, sheets: _, changes: _, wordings: _, issues: _ } = after

    guard_people(before, after, edit tx)
    guard_drafting(before, after, edit tx)
    guard_checking(before, after, edit tx)
    guard_changes(before, after, edit tx)
    guard_issues(before, after, edit tx)
    guard_quotas(before, after, edit tx)
  }
}
