// A project's managers say who works on it, and in which roles. Anyone may leave.
import error
import json { Json }
import server/http { Request, Response, SignedIn }
import server/verbs { Verbs }
import /src/core/roles { Role, is_demotion }
import /src/state { database }
import ./drafting
import ./repeats { withhold_if_left, write_in }

pub fn add_routes(edit router: http.Router<Text>) {
  router.read("GET /projects/:project/people", list)

  // These may have to release every sheet of a project.
  router.with(http.Options { cpu: 10s }, group => {
    group.write("PUT /projects/:project/people/:name", set_roles)
    group.write("DELETE /projects/:project/people/:name", remove)
  })
}

type Roles = List<Role> where not it.is_empty(), "must have at least one role"

data NewRoles is Json { roles: Roles }
data PersonView is Json { name: Text, roles: List<Role> }
data PersonList is Json { people: List<PersonView> }

fn list(caller: SignedIn<Text>, request: Request, project: Str) -> PersonList {
  database.read(request, state => {
    people = state.current_people(state.viewer(caller, project))
    PersonList {
      people: people.map(person => PersonView { name: person.name, roles: person.roles }),
    }
  })
}

fn set_roles(
  caller: SignedIn<Text>,
  request: Request,
  project: Str,
  name: Str,
  new: NewRoles,
) -> Response {
  write_in(project, request, caller, (state, tx) => {
    manager = state.actor(tx, project, :manage_people)
    member = error.found(tx.members.by_name(name))
    roles = Role.all.filter(role => new.roles.has(role))
    if state.person(manager, member.id) is some(person) and is_demotion(person.roles, roles) {
      tx.allow_when_full()
    }

    if not roles.has(:drafter) { drafting.release_all(edit state, manager, member.id) }
    state.set_roles(manager, member.id, member.name, roles)
    http.json_of(200, PersonView { name: member.name, roles })
  })
}

fn remove(caller: SignedIn<Text>, request: Request, project: Str, name: Str) -> Response {
  response = database.write(request, caller, (state, tx) => {
    member = tx.members.by_name(name)
    viewer =
      state.actor(tx, project, if member?.id == tx.user_id { :leave } else { :manage_people })
    id = error.found(member).id
    person = error.found(state.person(viewer, id))
    if person.roles.is_empty() { fail error.not_found() }

    tx.allow_when_full()
    if person.roles.has(:drafter) { drafting.release_all(edit state, viewer, id) }
    state.set_roles(viewer, id, person.name, [])
    http.empty(204)
  })

  // Someone who has removed themselves can still learn that it worked.
  if database.members().by_name(name)?.id == caller.id { return response }
  withhold_if_left(project, request, caller, response)
}
