// The stored data. Rows are kept in memory, and each change is synced to a log on disk before its
// response is sent. access.stet, claiming.stet, cutting.stet and issuing.stet read and edit the
// tables, and the files in rules/ check every edit.
part access, claiming, cutting, issuing
part rules/terms, rules/people, rules/register, rules/changes, rules/drafting, rules/checking
part rules/back_outs, rules/issues, rules/cut_offs, rules/roles, rules/limits

import error
import server/http { SignedIn }
import server/saved_state { Tx }
import server/store
import ./core/change { Change, CutOff, OpenChange, Status }
import ./core/cut_off { changes_to_cut_off }
import ./core/groups { Group, can_split, overlap }
import ./core/issue { Issue, changes_to_issue, is_accepted, require_changes_on }
import ./core/markup { Markup, Step }
import ./core/roles { Action, Role, may }
import ./core/sheet { Sheet }
import ./core/takeovers { Share, Waiting, max_takeovers }
import ./core/words { Remark, Title }

pub data Project { name: Title, created_by: Text }

data ProjectIndexes { creator: store.Index<Text> }

ProjectIndexes is store.Indexes<Text, Project> {
  fn add_keys(edit self, _id: Text, project: Project) { @creator.add(project.created_by) }
}

// Someone who has left a project keeps a row with no roles, so that their work still has a name.
pub data Person { name: Text, roles: List<Role> }

data PersonIndexes { member: store.Index<Text>, managers: store.Index<Text> }

PersonIndexes is store.Indexes<(Text, Text), Person> {
  fn add_keys(edit self, key: (Text, Text), person: Person) {
    (project, member) = key
    if not person.roles.is_empty() { @member.add(member) }
    if person.roles.has(:manager) { @managers.add(project) }
  }
}

data SheetIndexes { holder: store.Index<(Text, Text)> }

SheetIndexes is store.Indexes<(Text, Text), Sheet> {
  fn add_keys(edit self, key: (Text, Text), sheet: Sheet) {
    if sheet.holder is some(holder) { @holder.add((key.0, holder)) }
  }
}

// `open_on_sheet` finds the changes that are waiting on a sheet. `open_markups` and
// `open_takeovers` add up a project's backlog. `cut_off` finds the open changes of a project's
// cut-off, and `closing` those on one sheet.
data ChangeIndexes {
  status: store.Index<(Text, Text)>,
  open_on_sheet: store.Index<(Text, Text)>,
  open_markups: store.Index<Text>,
  open_takeovers: store.Index<Text>,
  cut_off: store.Index<Text>,
  closing: store.Index<(Text, Text)>,
}

ChangeIndexes is store.Indexes<(Text, Text), Change> {
  fn add_keys(edit self, key: (Text, Text), change: Change) {
    // A change is found under its own project and status, and no other.
    claim every found: (Text, Text) {
      @status.has(found)
        == ((old @status).has(found) or (found.0 == key.0 and found.1 == change.status.name))
    }

    // While it's open, it's found on each of its sheets, and no others.
    claim every found: (Text, Text) {
      @open_on_sheet.has(found)
        == ((old @open_on_sheet).has(found)
          or (found.0 == key.0 and change.status == :open and change.markups.has(found.1)))
    }

    // The same goes for a cut-off's changes, which no others are found with.
    claim every found: Text {
      @cut_off.has(found)
        == ((old @cut_off).has(found) or (found == key.0 and change.is_in_cut_off()))
    }

    claim every found: (Text, Text) {
      @closing.has(found)
        == ((old @closing).has(found)
          or (found.0 == key.0 and change.is_in_cut_off() and change.markups.has(found.1)))
    }

    (project, _) = key
    @status.add((project, change.status.name))
    if change.status is not :open { return }

    @open_markups.add_amount(project, change.markups.size)
    @open_takeovers.add_amount(project, change.takeovers())
    if change.is_in_cut_off() { @cut_off.add(project) }
    spec before = self
    for sheet, _ in change.markups {
      invariant every found: (Text, Text) {
        @open_on_sheet.has(found)
          == (before.open_on_sheet.has(found)
            or (found.0 == project and change.markups.has(found.1) and not _rest.has(found.1)))
      }

      invariant every found: (Text, Text) {
        @closing.has(found)
          == (before.closing.has(found)
            or (change.is_in_cut_off()
              and found.0 == project
              and change.markups.has(found.1)
              and not _rest.has(found.1)))
      }

      @open_on_sheet.add((project, sheet))
      if change.is_in_cut_off() { @closing.add((project, sheet)) }
    }
  }
}

// A markup's text. It's kept apart from its change, whose row is rewritten at each step of work.
// `added_by` is the engineer who added the markup, if it wasn't submitted with the change.
pub data Wording { instruction: Remark, last_return: Return? = none, added_by: Text? = none }
pub data Return { by: Text, reason: Remark }

// Every key begins with a project's id. The tables are private, so a handler can only reach a row
// through a Viewer of its project.
pub type State {
  projects: store.Table<Text, Project, store.InMemory, ProjectIndexes> = store.Table(),
  people: store.Table<(Text, Text), Person, store.InMemory, PersonIndexes> = store.Table(),
  sheets: store.Table<(Text, Text), Sheet, store.InMemory, SheetIndexes> = store.Table(),
  changes: store.Table<(Text, Text), Change, store.InMemory, ChangeIndexes> = store.Table(),
  wordings: store.Table<(Text, Text, Text), Wording> = store.Table(),  // then by change and sheet
  issues: store.Table<(Text, Int), Issue> = store.Table(),
}

pub State is store.Tables

pub const database = saved_state.Database<State>.new()

pub State is saved_state.Stored {
  keeps_members = true

  // This runs after every change, whichever route made it. If a rule is broken, nothing is saved.
  // Routes refuse a bad request themselves, so a rule with no message is only broken by a bug, and
  // then the request gets 500. A rule with a message gets 409 and that text.
  //
  // Each subject has a file in rules/, which names its rules and then defines them in that order.
  // They call none of the helpers that the routes decide by, so that one slip can't get into both.
  fn rules(before: State, after: State, edit tx: Tx) {
    // A new table won't compile until it's listed here, as a reminder to give it rules.
    State { projects: _, people: _, sheets: _, changes: _, wordings: _, issues: _ } = after

    guard_people(before, after, edit tx)
    guard_register(before, after, edit tx)
    guard_changes(before, after, edit tx)
    guard_drafting(before, after, edit tx)
    guard_checking(before, after, edit tx)
    guard_back_outs(before, after, edit tx)
    guard_issues(before, after, edit tx)
    guard_cut_offs(before, after, edit tx)
    guard_roles(before, after, edit tx)
    guard_limits(before, after, edit tx)

    // These are about all of the stored rows, so they're proved and never run. Keep them here: the
    // subjects' `proved require` lines only reach the routes if this function has one of its own.
    if not tx.skips_proof {
      proved require if before.drafts_are_held() { after.drafts_are_held() }
      proved require if before.cut_offs_have_all_begun() { after.cut_offs_have_all_begun() }
    }
  }
}
