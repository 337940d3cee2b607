// With claiming.stet, cutting.stet and issuing.stet, the only ways for a handler to read or edit
// the tables.
part of state

// One of a project's people. Only this module can make one.
pub check Viewer { pub readonly id: Text, project: Text, pub readonly roles: List<Role> }

// Anyone else gets 404, as if the project didn't exist.
fn State.admit(self, member: Str, project: Str) -> Viewer {
  claim succeeds == (@people.row((project, member)) is some(row) and not row.roles.is_empty())
  claim if succeeds { result.id == member and result.project == project }

  person = error.found(@people.get((project, member)))
  if person.roles.is_empty() { fail error.not_found() }
  Viewer { id: member, project, roles: person.roles }
}

// An outsider's refusal is the same whatever is stored, and whether or not the project exists.
pub fn refusal_shows_nothing(one: State, other: State, member: Str, project: Str) -> ProofOnly<Bool>
    fails nothing {
  claim result

  if one.is_member(project, member) or other.is_member(project, member) { return proof_only(true) }
  first = one.refusal(member, project)
  second = other.refusal(member, project)
  proof_only(first is not none and identical(first, second))
}

fn State.refusal(self, member: Str, project: Str) -> error.Error? {
  _ = @admit(member, project) catch refusal { return refusal }
  none
}

pub fn State.viewer(self, caller: SignedIn<Text>, project: Str) -> Viewer {
  @admit(caller.id, project)
}

pub fn State.admits(self, caller: SignedIn<Text>, project: Str) -> Bool {
  @refusal(caller.id, project) is none
}

// Whoever a change is made for, provided that one of their roles allows the action.
pub fn State.actor(self, tx: Tx, project: Str, action: Action) -> Viewer {
  claim succeeds == Role.all.any(role => @has_role(project, tx.user_id, role) and may(role, action))
  claim if succeeds { result.id == tx.user_id and result.project == project }
  claim if succeeds {
    @people.row((project, tx.user_id)) is some(person) and result.roles == person.roles
  }

  viewer = @admit(tx.user_id, project)
  viewer.permit(action)
  viewer
}

pub fn Viewer.permit(self, action: Action) {
  if not @roles.any(role => may(role, action)) {
    fail error.forbidden("none of your roles allows this", code: "not_allowed")
  }
}

// ## Projects

// Returns the new project's id. Its creator is its first manager.
pub fn State.add_project(edit self, edit tx: Tx, name: Title) -> Text {
  creator = tx.members.get(tx.user_id) else panic("a signed-in caller is a member")
  id = tx.new_id()
  @projects.insert(id, Project { name, created_by: tx.user_id })
  @people.insert((id, tx.user_id), Person { name: creator.name, roles: [:manager] })
  id
}

pub data Membership { project_id: Text, project_name: Text, roles: List<Role> }

pub fn State.memberships(
  self,
  caller: SignedIn<Text>,
  cursor: Str,
  limit: Int,
) -> store.Page<Membership> {
  @people.all_with_key(it => it.member, caller.id).page(cursor, limit, ((id, _), person) => {
    project = @projects.get(id) else panic("projects are never removed")
    Membership { project_id: id, project_name: project.name, roles: person.roles }
  })
}

// ## People

pub fn State.current_people(self, viewer: Viewer) -> List<Person> {
  @people.all().under(viewer.project).values().filter(person => not person.roles.is_empty())
}

pub fn State.person(self, viewer: Viewer, id: Str) -> Person? { @people.get((viewer.project, id)) }

pub fn State.name_of(self, viewer: Viewer, id: Str) -> Text {
  @person(viewer, id)?.name else panic("those who have worked on a project keep their rows")
}

// Someone who is already in the project, or once was, keeps the name that their work is under.
pub fn State.set_roles(edit self, viewer: Viewer, id: Str, name: Str, take roles: List<Role>) {
  @people.put((viewer.project, id), Person { name: @person(viewer, id)?.name else name, roles })
}

// ## Sheets

pub fn State.sheet(self, viewer: Viewer, number: Str) -> Sheet? {
  @sheets.get((viewer.project, number))
}

pub fn State.sheets_of(self, viewer: Viewer) -> store.Iter<(Text, Text), Sheet> {
  from self
  claim not result.has_started

  @sheets.all().under(viewer.project)
}

pub fn State.sheets_held_by(self, viewer: Viewer, holder: Str) -> List<Text> {
  claim every number: Text {
    result.has(number) == (@sheets.row((viewer.project, number))?.holder == holder)
  }

  @sheets.all_with_key(it => it.holder, (viewer.project, holder)).keys().map(key => key.1)
}

// For a number that came from the stored data, and not from a request.
pub fn State.known_sheet(self, viewer: Viewer, number: Str) -> Sheet {
  @sheet(viewer, number) else panic("a sheet that a change has named is never removed")
}

pub fn State.put_sheet(edit self, viewer: Viewer, number: Str, take sheet: Sheet) {
  @sheets.put((viewer.project, number), sheet)
}

// Whether any change has ever had a markup on this sheet. Even one that a back-out dropped keeps
// its wording. Few sheets are removed, and an index for this would take memory for every markup.
pub fn State.was_named(self, viewer: Viewer, number: Str) -> Bool {
  claim result == any id: Text { @wordings.row((viewer.project, id, number)) is not none }

  for row in @wordings.all().under(viewer.project) {
    (_, id, sheet) = row.key()
    if sheet == number {
      prove @wordings.row((viewer.project, id, number)) is not none
      return true
    }
  }

  false
}

pub fn State.remove_sheet(edit self, viewer: Viewer, number: Str) {
  @sheets.remove((viewer.project, number))
}

// ## Changes

pub fn State.change(self, viewer: Viewer, id: Str) -> Change? { @changes.get((viewer.project, id)) }

pub fn State.is_open(self, viewer: Viewer, id: Str) -> Bool {
  @changes.read((viewer.project, id), change => change.status) == :open
}

// Fails with 404 if there's no such change, or 409 if it has been issued or withdrawn.
pub fn State.open_change(self, viewer: Viewer, id: Str) -> Change {
  change = error.found(@change(viewer, id))
  if change.status is not :open {
    fail error.conflict("this change is no longer open", code: "not_open")
  }

  change
}

pub fn State.add_change(edit self, viewer: Viewer, id: Str, take change: Change) {
  @changes.insert((viewer.project, id), change)
}

pub fn State.put_change(edit self, viewer: Viewer, id: Str, take change: Change) {
  @changes.put((viewer.project, id), change)
}

// Adds a sheet to an open change that isn't being backed out, and returns the change as it now is.
pub fn State.add_markup(
  edit self,
  engineer: Viewer,
  id: Str,
  sheet: Str,
  instruction: Remark,
) -> Change {
  var change = @change(engineer, id) else panic("the caller has just found it")

  // allow(slow-guard): the check only loops over a back-out, and this isn't one.
  change.markups[sheet] = Markup()
  @put_change(engineer, id, change)
  @wordings.insert((engineer.project, id, sheet), Wording { instruction, added_by: engineer.id })
  change
}

// ## Finding changes
// Ids are in the order of submission, so each of these lists has the oldest change first.

pub fn State.changes_with(
  self,
  viewer: Viewer,
  status: Status,
) -> store.Iter<(Text, Text), Change, store.InMemory, store.ByIndex<(Text, Text)>> {
  from self
  claim not result.has_started

  @changes.all_with_key(it => it.status, (viewer.project, status.name))
}

pub fn State.open_changes(self, viewer: Viewer) -> List<OpenChange> {
  // These are open changes of the viewer's project, as they're stored.
  claim every entry in result {
    @changes.row((viewer.project, entry.id)) is some(row)
      and identical(row, entry.change)
      and row.status == :open
  }

  // None is left out.
  claim every id: Text {
    if @changes.row((viewer.project, id))?.status == :open {
      any entry in result { entry.id == id }
    }
  }

  @changes_with(viewer, :open).map(row => OpenChange { id: row.key().1, change: row.value() })
}

spec fn State.is_open_on(self, project: Text, id: Text, sheet: Text) -> Bool {
  @changes.row((project, id)) is some(change)
    and change.status == :open
    and change.markups.has(sheet)
}

// The ids of the open changes that have a markup on this sheet.
pub fn State.open_ids_on(self, viewer: Viewer, sheet: Str) -> List<Text> {
  claim every id: Text { result.has(id) == @is_open_on(viewer.project, id, sheet) }

  @changes.all_with_key(it => it.open_on_sheet, (viewer.project, sheet)).keys().map(key => key.1)
}

pub fn State.has_open_changes_on(self, viewer: Viewer, sheet: Str) -> Bool {
  claim result == any id: Text { @is_open_on(viewer.project, id, sheet) }

  @changes.count_by(it => it.open_on_sheet, (viewer.project, sheet)) > 0
}

// ## Wordings

pub fn State.wording(self, viewer: Viewer, change: Str, sheet: Str) -> Wording {
  @wordings.get((viewer.project, change, sheet)) else panic("every markup has its wording")
}

pub fn State.add_wording(edit self, viewer: Viewer, change: Str, sheet: Str, instruction: Remark) {
  @wordings.insert((viewer.project, change, sheet), Wording { instruction })
}

pub fn State.record_return(edit self, checker: Viewer, change: Str, sheet: Str, reason: Remark) {
  last_return = Return { by: checker.id, reason }
  wording = Wording { ..@wording(checker, change, sheet), last_return }
  @wordings.put((checker.project, change, sheet), wording)
}

// ## Issues
// A project's issues are numbered from 1.

pub fn State.issue_count(self, viewer: Viewer) -> Int { @issues.count_under(viewer.project) }

pub fn State.issue(self, viewer: Viewer, number: Int) -> Issue? {
  @issues.get((viewer.project, number))
}

pub fn State.issues_of(self, viewer: Viewer) -> store.Iter<(Text, Int), Issue> {
  from self
  claim not result.has_started

  @issues.all().under(viewer.project)
}
