import tasks
import server/scenarios
import /src/office { Office, new_office, open_office, sign_up, with_server }
import /src/clinic { open_clinic, standing, submit_as }

with scenarios

test "a manager sets someone's roles, and each role counts once" {
  with_server(() => {
    office = open_office()
    reply =
      office.manager.put("{office.path}/people/DAN", `{"roles":["checker","drafter","checker"]}`)
    expect reply.body == `{"name":"dan","roles":["drafter","checker"]}`
    expect office.drafter.get("/projects").json_at("projects.0.your_roles")
      == `["drafter","checker"]`

    expect office.manager.put("{office.path}/people/dan", `{"roles":[]}`).status() == 400
    expect office.manager.put("{office.path}/people/zed", `{"roles":["drafter"]}`).status() == 404
    expect office.pat.put("{office.path}/people/pat", `{"roles":["manager"]}`).status() == 403
  })
}

test "a project is hidden from strangers and from those who have left" {
  with_server(() => {
    office = open_office()
    expect office.get("people", office.drafter).int_at("people.size") == 5
    expect office.manager.delete("{office.path}/people/dan").status() == 204
    expect office.manager.delete("{office.path}/people/dan").status() == 404
    expect office.get("people").int_at("people.size") == 4

    for outsider in [office.drafter, sign_up("bo")] {
      expect office.get("people", outsider).status() == 404
      expect outsider.get("/projects").int_at("projects.size") == 0
    }
  })
}

test "anyone may leave, whatever their role, and nobody but a manager removes another" {
  with_server(() => {
    office = open_office()
    for (name, person) in [
      ("eve", office.engineer),
      ("DAN", office.drafter),
      ("cy", office.checker),
    ] {
      for other in ["pat", "mia", "nobody"] {
        expect person.delete("{office.path}/people/{other}").status() == 403
      }

      expect person.delete("{office.path}/people/{name}").status() == 204
      expect person.delete("{office.path}/people/{name}").status() == 404
      expect person.get("/projects").int_at("projects.size") == 0
    }

    expect office.get("people").int_at("people.size") == 2
    expect sign_up("bo").delete("{office.path}/people/bo").status() == 404
  })
}

test "a drafter who leaves releases their sheets, and no others" {
  with_server(() => {
    office = open_office()
    office.add_sheets(["A", "B"])
    _ = office.submit(["A", "B"])
    expect office.on_sheet(office.drafter, "claim", "A").status() == 200
    expect office.on_sheet(office.pat, "claim", "B").status() == 200

    expect office.drafter.delete("{office.path}/people/dan").status() == 204
    expect office.stages("A") == ["pending"] and office.stages("B") == ["drafting"]
    expect not office.get("sheets/A").contains("held_by")
  })
}

test "when both of a project's managers leave at once, one has to stay" {
  with_server(() => {
    office = open_office()
    expect office.manager.put("{office.path}/people/pat", `{"roles":["manager"]}`).status() == 200
    (mia, pat) = simulate(
      only: [],
      () => tasks.all(
        () => office.manager.delete("{office.path}/people/mia"),
        () => office.pat.delete("{office.path}/people/pat"),
      ),
    )

    expect (mia.status(), pat.status()) is (204, 409) | (409, 204)
  })
}

test "the last manager can't leave or step down" {
  with_server(() => {
    office = open_office()
    expect office.manager.delete("{office.path}/people/mia").status() == 409
    expect office.manager.put("{office.path}/people/mia", `{"roles":["drafter"]}`).status() == 409
    expect office.manager.put("{office.path}/people/pat", `{"roles":["manager"]}`).status() == 200
    expect office.manager.delete("{office.path}/people/mia").status() == 204
  })
}

test "someone leaves a stranger's project, and keeps their place and their retries in their own" {
  with_server(() => {
    clinic = open_clinic()
    ann = clinic.manager
    keyed = Office { ..clinic, engineer: ann.with_header("idempotency-key", "k1") }
    first = submit_as(keyed, "Door", ["A-1", "A-2"])
    expect first.status() == 201 and standing(first) == "open, back_out false"

    mal = sign_up("mal")
    place = "{new_office(mal, "Trap").path}/people/ann"
    expect mal.put(place, `{"roles":["checker"]}`).status() == 200
    expect mal.delete(place).status() == 204
    again = submit_as(keyed, "Door", ["A-1", "A-2"])
    expect again.status() == 201 and again.body == first.body
    expect clinic.get("changes").int_at("changes.size") == 1

    expect mal.put(place, `{"roles":["checker"]}`).status() == 200
    expect ann.delete(place).status() == 204
    projects = ann.get("/projects")
    expect projects.int_at("projects.size") == 1 and projects.text_at("projects.0.name") == "Clinic"
    expect ann.delete("{clinic.path}/people/ann").status() == 409
    expect clinic.drafter.delete("{clinic.path}/people/cy").status() == 403
  })
}
