// Tests of the whole server. The first two find each route by themselves.
import tasks
import server/access_test { Customer }
import server/request_search
import server/scenarios { TestClient, anonymous, as_user }
import server/two_worlds
import ./office {
  Office, change_body, markup_body, new_office, open_office, refusal, send_passwords, sign_up,
  with_server,
}

fn set_up_customer(name: Str) -> Customer {
  office = open_office(name)
  spare = office.hire("{name}sam", ["manager", "engineer", "drafter", "checker"])
  office.add_sheets(["A", "B", "C", "D", "E"])

  // Each request is sent once, and the project is left where it would work again.
  expect office.remove_sheet("E").status() == 204
  office.add_sheets(["E"])
  door = office.submit(["A", "B"])
  for verb in ["claim", "release", "claim", "hand-in"] {
    expect office.on_sheet(office.drafter, verb, "A").status() == 200
  }

  // A verdict only works once, and is only tried as those whom the set-up is done with. So Max does
  // the rest of the drafting and managing.
  deputy = office.hire("{name}max", ["manager", "drafter"])
  rest = Office { ..office, manager: deputy, drafter: deputy }
  expect rest.accept(rest.checker, door, "A").status() == 200
  expect rest.send_back(rest.checker, door, "A").status() == 200
  rest.draft(rest.drafter, "A")

  for turn in 0..2 {
    _ = rest.submit(["C", "D"])
    for sheet in ["C", "D"] { rest.finish(sheet) }
    if turn == 0 { expect rest.issue(["C", "D"]).status() == 201 }
  }

  duct = rest.submit(["A"])
  expect rest.add_markup(duct, "B").status() == 201
  expect rest.on_sheet(rest.drafter, "claim", "A").status() == 200
  expect rest.withdraw(rest.submit(["B"])).status() == 200
  expect rest.cut_off(["A", "B"]).status() == 201 and rest.lift().status() == 204
  expect rest.cut_off(changes: [door, duct]).status() == 201

  // Lee's password stays the same, so that the request would work again.
  password = "{name}lee password"
  lee = as_user("{name}lee").with_login(send_passwords(sign_up("{name}lee"), password, password))

  Customer {
    people: [
      office.manager,
      deputy,
      office.pat,
      office.engineer,
      office.drafter,
      office.checker,
      lee,
    ],
    refused: [
      (office.pat, "PUT DELETE /projects/:project/people/*"),
      (office.pat, "POST /projects/:project/issues"),
      (office.pat, "POST DELETE /projects/:project/cut-off"),
      (office.engineer, "POST /projects/:project/sheets/:number/*"),
      (office.engineer, "POST /projects/:project/queue/claim"),
      (office.drafter, "POST /projects/:project/changes/*"),
      (office.drafter, "DELETE /projects/:project/sheets/*"),
      (office.checker, "POST DELETE /projects/:project/sheets/*"),
      (office.manager, "POST /projects/:project/changes/:id/markups"),
      (office.manager, "POST /projects/:project/changes/:id/markups/*"),
    ],
    leavers: [(spare, office.manager.new_request("DELETE", "{office.path}/people/{name}sam", ""))],
  }
}

test "each route keeps projects apart" with scenarios {
  set_time_limit(5m)

  // A manager may add any account to their own project, by its name.
  anyone_may_be_added: access_test.Exception =
    :shared_input("PUT /projects/:project/people/:name", "name")
  access_test.run(with_server, set_up_customer, [anyone_may_be_added])
}

test "no sequence of requests breaks a rule" (seed: request_search.Seed) with scenarios {
  request_search.run(with_server, seed, set_up_customer)
}

// A project where one person has every role. The next two tests try every name and id in their
// scenes on every route, so those have as few as they can.
fn solo_office(name: Str, person: TestClient) -> Office {
  office = new_office(person)
  office.set_roles(name, ["manager", "engineer", "drafter", "checker"])
  office
}

// Their inputs have to agree with each other, so two_worlds can't make these requests up.
fn try_each_step(office: Office, outsider: TestClient, change: Str) {
  for verb in ["claim", "hand-in", "release"] { _ = office.on_sheet(outsider, verb, "A") }
  _ = (office.accept(outsider, change, "A"), office.send_back(outsider, change, "A"))
  _ = outsider.post("{office.path}/changes/{change}/markups", markup_body("A"))
  _ = outsider.post("{office.path}/issues", `{"sheets":["A"]}`)
  _ = outsider.post("{office.path}/cut-off", `{"sheets":["A"]}`)
  _ = outsider.delete("{office.path}/people/ann")
  _ = outsider.delete("{office.path}/sheets/A")
  _ = send_passwords(outsider, "ann password", "a fresh secret")
}

// Bo used to be in Ann's project, and his own has a sheet with the same number.
test "nothing that an outsider is sent depends on a project's work" with scenarios {
  set_time_limit(5m)
  two_worlds.run(with_server, worlds => {
    (ann, bo) = (sign_up("ann"), sign_up("bo"))
    (anns, bos) = (solo_office("ann", ann), solo_office("bo", bo))
    anns.set_roles("bo", ["checker"])
    expect ann.delete("{anns.path}/people/bo").status() == 204
    bos.set_roles("ann", ["checker"])

    secret = worlds.secretly(owner: ann, outsiders: [bo], () => {
      anns.add_sheets(["A"])
      change = ann.post("{anns.path}/changes", change_body(["A"]))
      expect anns.on_sheet(ann, "claim", "A").status() == 200
      expect anns.cut_off(["A"]).status() == 201
      change
    })

    try_each_step(anns, bo, secret.text_at("id"))
    bos.add_sheets(["A"])
    expect bos.remove_sheet("A").status() == 204
    bos.add_sheets(["A"])
    change = bos.submit(["A"])
    for verb in ["claim", "release"] { expect bos.on_sheet(bo, verb, "A").status() == 200 }
    expect bos.cut_off(["A"]).status() == 201 and bos.lift().status() == 204
    bos.draft(bo, "A")
    expect bos.accept(ann, change, "A").status() == 200
    expect bos.issue(["A"]).status() == 201
  })
}

test "an outsider can't tell whether a project exists" with scenarios {
  set_time_limit(5m)
  two_worlds.run(with_server, worlds => {
    (ann, bo) = (sign_up("ann"), sign_up("bo"))
    bos = solo_office("bo", bo)
    secret = worlds.secretly(owner: ann, outsiders: [bo, anonymous()], () => {
      ann.post("/projects", `{"name":"Clinic"}`)
    })

    anns = Office { ..bos, path: "/projects/{secret.text_at("id")}" }
    try_each_step(anns, bo, "door")
  })
}

// Two changes have been accepted, across sheets A, B and C.
fn office_ready_to_issue() -> Office {
  office = open_office()
  office.add_sheets(["A", "B", "C", "D"])
  _ = (office.submit(["A", "B"]), office.submit(["B", "C"]))
  for sheet in ["A", "B", "C"] { office.finish(sheet) }
  office
}

test "whatever fails, a group is issued whole or not at all, and a retry doesn't issue it twice"
    with scenarios {
  with_server(() => {
    office = office_ready_to_issue()
    manager = office.manager.with_header("idempotency-key", "issue")
    first = simulate(() => manager.post("{office.path}/issues", `{"sheets":["A"]}`))

    issues = office.get("issues").int_at("issues.size")
    expect issues == 1 or (issues == 0 and first.end is not :status(201))
    expect office.revisions() == [issues, issues, issues, 0]
    expect office.stages("B").size == if issues == 1 { 0 } else { 2 }

    expect manager.post("{office.path}/issues", `{"sheets":["A"]}`).int_at("number") == 1
    expect office.revisions() == [1, 1, 1, 0]
  })
}

test "when two requests issue the same group at once, it goes out once" with scenarios {
  with_server(() => {
    office = office_ready_to_issue()
    sheets: List<Text> = ["A", "C"]
    statuses = simulate(only: [], () => tasks.map_index(2, i => office.issue([sheets[i]]).status()))
    expect statuses.sorted() == [201, 409]
    expect office.revisions() == [1, 1, 1, 0]
  })
}

test "a change that races an issue either holds up the whole group, or waits for the next one"
    with scenarios {
  with_server(() => {
    office = office_ready_to_issue()
    (issued, _) = simulate(only: [], () => {
      tasks.all(() => office.issue(["A"]), () => office.submit(["C", "D"]))
    })

    if issued.status() == 201 {
      expect office.revisions() == [1, 1, 1, 0] and office.stages("C") == ["pending"]
    } else {
      expect refusal(issued) == (409, "not_ready")
      expect office.revisions() == [0, 0, 0, 0] and office.stages("C") == ["accepted", "pending"]
    }
  })
}

test "of a return and an issue that race, just one succeeds" with scenarios {
  with_server(() => {
    office = office_ready_to_issue()
    change = office.get("sheets/C", office.checker).text_at("markups.0.change")
    (issued, returned) = simulate(only: [], () => {
      tasks.all(() => office.issue(["A"]), () => office.send_back(office.checker, change, "C"))
    })

    expect (issued.status(), returned.status()) is (201, 409) | (409, 200)
  })
}

test "a change whose withdrawal races an issue either goes out or is backed out" with scenarios {
  with_server(() => {
    office = office_ready_to_issue()
    change = office.get("sheets/C", office.checker).text_at("markups.0.change")
    (issued, withdrawn) = simulate(only: [], () => {
      tasks.all(() => office.issue(["A"]), () => office.withdraw(change))
    })

    expect (issued.status(), withdrawn.status()) is (201, 409) | (409, 200)
    expect office.revisions() == if issued.status() == 201 { [1, 1, 1, 0] } else { [0, 0, 0, 0] }
  })
}

test "of a first claim and a withdrawal that race, just one succeeds" with scenarios {
  with_server(() => {
    office = open_office()
    office.add_sheets(["A"])
    change = office.submit(["A"])
    (claimed, withdrawn) = simulate(only: [], () => {
      tasks.all(() => office.on_sheet(office.drafter, "claim", "A"), () => office.withdraw(change))
    })

    expect (claimed.status(), withdrawn.status()) is (200, 409) | (409, 200)
  })
}

test "a change whose first claim races a cut-off is either taken in, or deferred and unclaimed"
    with scenarios {
  with_server(() => {
    office = open_office()
    office.add_sheets(["A", "B"])
    (door, duct) = (office.submit(["A"]), office.submit(["A", "B"]))
    (claimed, made) = simulate(only: [], () => {
      tasks.all(
        () => office.on_sheet(office.drafter, "claim", "B"),
        () => office.cut_off(changes: [door]),
      )
    })

    expect (claimed.status(), made.int_at("changes.size")) is (200, 2) | (409, 1)
    shown = office.get("changes/{duct}", office.drafter)
    expect (shown.json_at("deferred"), shown.json_at("markups.1.drafters"))
      == if claimed.status() == 200 { ("false", `["dan"]`) } else { ("true", "[]") }
  })
}

test "of two cut-offs that race, just one is made" with scenarios {
  with_server(() => {
    office = open_office()
    office.add_sheets(["A", "B"])
    changes = [office.submit(["A"]), office.submit(["B"])]
    statuses = simulate(only: [], () => {
      tasks.map_index(2, i => office.cut_off(changes: [changes[i]]).status())
    })

    expect statuses.sorted() == [201, 409]
    expect office.get("cut-off", office.drafter).int_at("changes.size") == 1
  })
}

test "an issue that races the lifting of its cut-off either goes out or is held up" with scenarios {
  with_server(() => {
    office = office_ready_to_issue()
    expect office.cut_off(["A"]).status() == 201
    _ = office.submit(["C", "D"])
    (issued, lifted) =
      simulate(only: [], () => { tasks.all(() => office.issue(["A"]), () => office.lift()) })

    expect (issued.status(), lifted.status()) is (201, 404) | (409, 204)
    expect office.revisions() == if issued.status() == 201 { [1, 1, 1, 0] } else { [0, 0, 0, 0] }
  })
}

test "whatever fails, a cut-off is made whole or not at all" with scenarios {
  with_server(() => {
    office = office_ready_to_issue()
    keyed = Office { ..office, manager: office.manager.with_header("idempotency-key", "cut") }
    first = simulate(() => keyed.cut_off(["A"]))

    shown = office.get("cut-off", office.drafter)
    if shown.status() == 404 {
      expect first.end is not :status(201)
    } else {
      expect shown.int_at("changes.size") == 2
    }

    expect keyed.cut_off(["A"]).status() == 201
  })
}

test "an addition that races an issue either holds up the whole group, or is too late"
    with scenarios {
  with_server(() => {
    office = office_ready_to_issue()
    change = office.get("sheets/C", office.checker).text_at("markups.0.change")
    (issued, added) = simulate(only: [], () => {
      tasks.all(() => office.issue(["A"]), () => office.add_markup(change, "D"))
    })

    if issued.status() == 201 {
      expect refusal(added) == (409, "not_open")
      expect office.revisions() == [1, 1, 1, 0] and office.stages("D").is_empty()
    } else {
      expect refusal(issued) == (409, "not_ready") and added.status() == 201
      expect office.revisions() == [0, 0, 0, 0] and office.stages("D") == ["pending"]
    }
  })
}

test "additions that race each other and a claim lose nothing, and add a sheet once"
    with scenarios {
  with_server(() => {
    office = open_office()
    office.add_sheets(["A", "B", "C"])
    door = office.submit(["A"])
    sheets: List<Text> = ["B", "B", "C"]
    (statuses, _) = simulate(
      only: [],
      () => tasks.all(
        () => tasks.map(sheets, 3, sheet => office.add_markup(door, sheet).status()),
        () => office.on_sheet(office.drafter, "claim", "A"),
      ),
    )

    expect statuses.sorted() == [201, 201, 400]
    expect ["A", "B", "C"].map(sheet => office.stages(sheet).join(" "))
      == ["drafting", "pending", "pending"]
  })
}

test "a change can't both gain a closed sheet and get its first claim" with scenarios {
  with_server(() => {
    office = open_office()
    office.add_sheets(["A", "B"])
    expect office.cut_off(changes: [office.submit(["A"])]).status() == 201
    lamp = office.submit(["B"])
    (claimed, added) = simulate(only: [], () => {
      tasks.all(
        () => office.on_sheet(office.drafter, "claim", "B"),
        () => office.add_markup(lamp, "A"),
      )
    })

    expect (claimed.status(), added.status()) is (200, 409) | (409, 201)
  })
}

test "whatever fails, a sheet is added whole or not at all, and a retry doesn't add it twice"
    with scenarios {
  with_server(() => {
    office = open_office()
    office.add_sheets(["A", "B"])
    door = office.submit(["A"])
    keyed = Office { ..office, engineer: office.engineer.with_header("idempotency-key", "add") }
    first = simulate(() => keyed.add_markup(door, "B"))

    added = office.get("changes/{door}", office.drafter).int_at("markups.size") - 1
    expect added == 1 or (added == 0 and first.end is not :status(201))
    expect office.stages("B").size == added

    expect keyed.add_markup(door, "B").status() == 201 and office.stages("B") == ["pending"]
  })
}
