// The stored data. Rows are kept in memory, and each change is synced to a log on disk before its
// response is sent. access.stet, cutting.stet and issuing.stet read and edit the tables, and
// rules.stet checks every edit.
part access, cutting, issuing, rules

import error
import server/http { SignedIn }
import server/saved_state { Tx }
import server/store
import ./core/change { Change, CutOff, OpenChange, Status }
import ./core/cut_off { changes_to_cut_off }
import ./core/groups { Group, can_split, overlap }
import ./core/issue { Issue, changes_to_issue, is_accepted, require_changes_on }
import ./core/markup { Markup, Step }
import ./core/roles { Action, Role, may }
import ./core/sheet { Sheet }
import ./core/takeovers { max_takeovers }
import ./core/words { Remark, Title }

pub data Project { name: Title, created_by: Text }

data ProjectIndexes { creator: store.Index<Text> }

ProjectIndexes is store.Indexes<Text, Project> {
  fn add_keys(edit self, _id: Text, project: Project) { @creator.add(project.created_by) }
}

// Someone who has left a project keeps a row with no roles, so that their work still has a name.
pub data Person { name: Text, roles: List<Role> }

data PersonIndexes { member: store.Index<Text>, managers: store.Index<Text> }

PersonIndexes is store.Indexes<(Text, Text), Person> {
  fn add_keys(edit self, key: (Text, Text), person: Person) {
    (project, member) = key
    if not person.roles.is_empty() { @member.add(member) }
    if person.roles.has(:manager) { @managers.add(project) }
  }
}

data SheetIndexes { holder: store.Index<(Text, Text)> }

SheetIndexes is store.Indexes<(Text, Text), Sheet> {
  fn add_keys(edit self, key: (Text, Text), sheet: Sheet) {
    if sheet.holder is some(holder) { @holder.add((key.0, holder)) }
  }
}

// `open_on_sheet` finds the changes that are waiting on a sheet. `open_markups` and
// `open_takeovers` add up a project's backlog. `cut_off` finds the open changes of a project's
// cut-off, and `closing` those on one sheet.
data ChangeIndexes {
  status: store.Index<(Text, Text)>,
  open_on_sheet: store.Index<(Text, Text)>,
  open_markups: store.Index<Text>,
  open_takeovers: store.Index<Text>,
  cut_off: store.Index<Text>,
  closing: store.Index<(Text, Text)>,
}

ChangeIndexes is store.Indexes<(Text, Text), Change> {
  fn add_keys(edit self, key: (Text, Text), change: Change) {
    // A change is found under its own project and status, and no other.
    claim every found: (Text, Text) {
      @status.has(found)
        == ((old @status).has(found) or (found.0 == key.0 and found.1 == change.status.name))
    }

    // While it's open, it's found on each of its sheets, and no others.
    claim every found: (Text, Text) {
      @open_on_sheet.has(found)
        == ((old @open_on_sheet).has(found)
          or (found.0 == key.0 and change.status == :open and change.markups.has(found.1)))
    }

    // The same goes for a cut-off's changes, which no others are found with.
    claim every found: Text {
      @cut_off.has(found)
        == ((old @cut_off).has(found) or (found == key.0 and change.is_in_cut_off()))
    }

    claim every found: (Text, Text) {
      @closing.has(found)
        == ((old @closing).has(found)
          or (found.0 == key.0 and change.is_in_cut_off() and change.markups.has(found.1)))
    }

    (project, _) = key
    @status.add((project, change.status.name))
    if change.status is not :open { return }

    @open_markups.add_amount(project, change.markups.size)
    @open_takeovers.add_amount(project, change.takeovers())
    if change.is_in_cut_off() { @cut_off.add(project) }
    spec before = self
    for sheet, _ in change.markups {
      invariant every found: (Text, Text) {
        @open_on_sheet.has(found)
          == (before.open_on_sheet.has(found)
            or (found.0 == project and change.markups.has(found.1) and not _rest.has(found.1)))
      }

      invariant every found: (Text, Text) {
        @closing.has(found)
          == (before.closing.has(found)
            or (change.is_in_cut_off()
              and found.0 == project
              and change.markups.has(found.1)
              and not _rest.has(found.1)))
      }

      @open_on_sheet.add((project, sheet))
      if change.is_in_cut_off() { @closing.add((project, sheet)) }
    }
  }
}

// A markup's text. It's kept apart from its change, whose row is rewritten at each step of work.
// `added_by` is the engineer who added the markup, if it wasn't submitted with the change.
pub data Wording { instruction: Remark, last_return: Return? = none, added_by: Text? = none }
pub data Return { by: Text, reason: Remark }

// Every key begins with a project's id. The tables are private, so a handler can only reach a row
// through a Viewer of its project.
pub type State {
  projects: store.Table<Text, Project, store.InMemory, ProjectIndexes> = store.Table(),
  people: store.Table<(Text, Text), Person, store.InMemory, PersonIndexes> = store.Table(),
  sheets: store.Table<(Text, Text), Sheet, store.InMemory, SheetIndexes> = store.Table(),
  changes: store.Table<(Text, Text), Change, store.InMemory, ChangeIndexes> = store.Table(),
  wordings: store.Table<(Text, Text, Text), Wording> = store.Table(),  // then by change and sheet
  issues: store.Table<(Text, Int), Issue> = store.Table(),
}

pub State is store.Tables

pub const database = saved_state.Database<State>.new()

pub State is saved_state.Stored {
  keeps_members = true

  // This runs after every change, whichever route made it. If a rule is broken, nothing is saved.
  // Routes refuse a bad request themselves, so a rule with no message is only broken by a bug, and
  // then the request gets 500. A rule with a message gets 409 and that text.
  fn rules(before: State, after: State, edit tx: Tx) {
    // A new table won't compile until it's listed here, as a reminder to give it rules.
    State { projects: _, people: _, sheets: _, changes: _, wordings: _, issues: _ } = after

    kept_set_by_manager = tx.keeps_rule(
      "only a project's manager changes its people, though anyone may leave",
      people_set_by_manager(before, after, tx.user_id),
    )
    proved require kept_set_by_manager

    tx.guard_rule(
      "a project has a manager",
      keeps_a_manager(before, after),
      message: "A project needs a manager.",
    )

    kept_one_holder = tx.keeps_rule(
      "only a free sheet can be claimed",
      claims_only_free_sheets(before, after, tx.user_id),
    )
    proved require kept_one_holder

    // Whoever hands a markup in was recorded by an earlier write, so this proof needs a fact about
    // what was stored before.
    is_by_holder = drafted_by_holder(before, after, tx.user_id)
    tx.guard_rule("only a sheet's holder drafts on it, and they're recorded", is_by_holder)
    if not tx.skips_proof {
      proved require if before.drafts_are_held() { after.drafts_are_held() }
      proved require if before.drafts_are_held() { is_by_holder }
    }

    kept_remembered =
      tx.keeps_rule("a markup's drafters are never forgotten", remembers_drafters(before, after))
    proved require kept_remembered

    kept_by_another = tx.keeps_rule(
      "nobody checks their own drafting",
      checked_by_another(before, after, tx.user_id),
    )
    proved require kept_by_another

    kept_whole = tx.keeps_rule(
      "a change begins undrafted, keeps its sheets, and is final once closed",
      keeps_changes_whole(before, after),
    )
    proved require kept_whole

    kept_others = tx.keeps_rule(
      "adding a sheet leaves every other markup, and the work on it, as it was",
      adds_and_nothing_else(before, after),
    )
    proved require kept_others

    // An issue list is shown from the current rows, so the next three keep it from changing too.
    kept_registered = tx.keeps_rule(
      "a sheet that a change has ever named stays in the register",
      keeps_named_sheets(before, after),
    )
    proved require kept_registered

    kept_names =
      tx.keeps_rule("names and titles are never rewritten or removed", keeps_names(before, after))
    proved require kept_names

    kept_wordings = tx.keeps_rule(
      "each markup has an instruction, which is never rewritten",
      keeps_wordings(before, after),
    )
    proved require kept_wordings

    kept_started_over = tx.keeps_rule(
      "a back-out starts over on just the markups that were ever claimed",
      backs_out_all_claimed(before, after),
    )
    proved require kept_started_over

    kept_backing_out = tx.keeps_rule(
      "a back-out is never issued or called off",
      never_issues_back_out(before, after),
    )
    proved require kept_backing_out

    kept_undrawn = tx.keeps_rule(
      "a change that has been begun can't be withdrawn until its back-out is accepted",
      withdraws_only_undrawn(before, after),
    )
    proved require kept_undrawn

    kept_only_added = tx.keeps_rule(
      "an issue takes the next number, and never changes",
      only_adds_issues(before, after),
    )
    proved require kept_only_added

    kept_on_all_sheets = tx.keeps_rule(
      "a change is issued on all of its sheets at once",
      issued_on_all_sheets(before, after),
    )
    proved require kept_on_all_sheets

    kept_listed = tx.keeps_rule(
      "an issue lists just the changes that go out in it",
      lists_its_changes(before, after),
    )
    proved require kept_listed

    kept_carried = tx.keeps_rule(
      "each of an issue's sheets carries one of its changes",
      issues_only_changed_sheets(before, after),
    )
    proved require kept_carried

    kept_only_deferred = tx.keeps_rule(
      "a change that's left on an issued sheet is deferred, and has never been claimed",
      leaves_only_deferred_behind(before, after),
    )
    proved require kept_only_deferred

    kept_all_accepted =
      tx.keeps_rule("only accepted markups are issued", issues_only_accepted(before, after))
    proved require kept_all_accepted

    kept_rises_by_one = tx.keeps_rule(
      "an issue raises each of its sheets' revisions by one",
      raises_revisions_by_one(before, after),
    )
    proved require kept_rises_by_one

    kept_only_by_issue = tx.keeps_rule(
      "only an issue changes a sheet's revision",
      revises_only_by_issue(before, after),
    )
    proved require kept_only_by_issue

    kept_in_order = tx.keeps_rule(
      "a markup is claimed before it's handed in, and handed in before it's accepted",
      skips_no_stage(before, after),
    )
    proved require kept_in_order

    kept_until_returned = tx.keeps_rule(
      "only a return undoes a hand-in, and only what's handed in is returned",
      undone_only_by_return(before, after),
    )
    proved require kept_until_returned

    kept_rounds = tx.keeps_rule(
      "a return raises a round by one, and no other step of work changes it",
      counts_rounds(before, after),
    )
    proved require kept_rounds

    kept_by_own_people = tx.keeps_rule(
      "only a project's own people change it",
      edited_by_own_people(before, after, tx.user_id),
    )
    proved require kept_by_own_people

    kept_sheet_roles = tx.keeps_rule(
      "sheets are registered, removed, claimed and freed by those who may",
      sheets_edited_in_role(before, after, tx.user_id),
    )
    proved require kept_sheet_roles

    kept_change_roles = tx.keeps_rule(
      "changes are submitted and withdrawn by those who may",
      changes_edited_in_role(before, after, tx.user_id),
    )
    proved require kept_change_roles

    kept_adder_roles = tx.keeps_rule(
      "only an engineer adds a sheet, and just that markup is in their name",
      additions_signed_by_engineer(before, after, tx.user_id),
    )
    proved require kept_adder_roles

    kept_markup_roles = tx.keeps_rule(
      "drafters draft, and checkers check",
      markups_edited_in_role(before, after, tx.user_id),
    )
    proved require kept_markup_roles

    kept_until_released = tx.keeps_rule(
      "only a sheet's holder or a manager puts its markups back",
      put_back_by_holder(before, after, tx.user_id),
    )
    proved require kept_until_released

    kept_issue_roles = tx.keeps_rule(
      "only a manager makes an issue, in their own name",
      issues_edited_in_role(before, after, tx.user_id),
    )
    proved require kept_issue_roles

    kept_reasons = tx.keeps_rule(
      "a return's reason is signed by its checker, who didn't draft the markup",
      reasons_given_by_checker(before, after, tx.user_id),
    )
    proved require kept_reasons

    kept_from_growing = tx.keeps_rule(
      "a running cut-off never gains a change or a sheet",
      never_adds_to_cut_off(before, after),
    )
    proved require kept_from_growing

    kept_waiting =
      tx.keeps_rule("a deferred change is never claimed", never_claims_deferred(before, after))
    proved require kept_waiting

    // So nothing outside a cut-off holds up its groups, as `active_changes` claims.
    if not tx.skips_proof {
      proved require if before.cut_offs_have_all_begun() { after.cut_offs_have_all_begun() }
    }

    kept_until_lifted = tx.keeps_rule(
      "an open change stays in its cut-off until all of that is lifted",
      lifts_whole_cut_off(before, after),
    )
    proved require kept_until_lifted

    kept_cut_off_roles = tx.keeps_rule(
      "only a manager lifts a cut-off, or makes one in their own name",
      cut_off_edited_in_role(before, after, tx.user_id),
    )
    proved require kept_cut_off_roles

    guard_quotas(before, after, edit tx)
  }
}
