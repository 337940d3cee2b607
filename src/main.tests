// Tests of the whole server. The first two find each route by themselves.
import tasks
import server/access_test { Customer }
import server/request_search
import server/scenarios
import ./office { Office, hire, open_office, with_server }

fn set_up_customer(name: Str) -> Customer {
  office = open_office(name)
  spare =
    hire(office.manager, office.path, "{name}sam", ["manager", "engineer", "drafter", "checker"])
  office.add_sheets(["A", "B", "C", "D"])

  // Each request is sent once, and the project is left where it would work again.
  door = office.submit(["A", "B"])
  for verb in ["claim", "release", "claim", "hand-in"] {
    expect office.on_sheet(office.drafter, verb, "A").status() == 200
  }

  expect office.accept(office.checker, door, "A").status() == 200
  expect office.send_back(office.checker, door, "A").status() == 200
  office.draft(office.drafter, "A")

  for round in 0..2 {
    _ = office.submit(["C", "D"])
    for sheet in ["C", "D"] { office.finish(sheet) }
    if round == 0 { expect office.issue(["C", "D"]).status() == 201 }
  }

  _ = office.submit(["A", "B"])
  expect office.on_sheet(office.drafter, "claim", "A").status() == 200
  expect office.withdraw(office.submit(["B"])).status() == 200

  Customer {
    people: [office.manager, office.pat, office.engineer, office.drafter, office.checker],
    refused: [
      (office.pat, "PUT DELETE /projects/:project/people/*"),
      (office.pat, "POST /projects/:project/issues"),
      (office.engineer, "POST /projects/:project/sheets/:number/*"),
      (office.engineer, "POST /projects/:project/queue/claim"),
      (office.drafter, "POST /projects/:project/changes/*"),
      (office.checker, "POST /projects/:project/sheets/*"),
      (office.manager, "POST /projects/:project/changes/:id/markups/*"),
    ],
    leavers: [(spare, office.manager.new_request("DELETE", "{office.path}/people/{name}sam", ""))],
  }
}

test "each route keeps projects apart" with scenarios {
  set_time_limit(5m)

  // A manager may add any account to their own project, by its name.
  anyone_may_be_added: access_test.Exception =
    :shared_input("PUT /projects/:project/people/:name", "name")
  access_test.run(with_server, set_up_customer, [anyone_may_be_added])
}

test "no sequence of requests breaks a rule" (seed: request_search.Seed) with scenarios {
  request_search.run(with_server, seed, set_up_customer)
}

// Two changes have been accepted, across sheets A, B and C.
fn office_ready_to_issue() -> Office {
  office = open_office()
  office.add_sheets(["A", "B", "C", "D"])
  _ = (office.submit(["A", "B"]), office.submit(["B", "C"]))
  for sheet in ["A", "B", "C"] { office.finish(sheet) }
  office
}

test "whatever fails, a group is issued whole or not at all, and a retry doesn't issue it twice"
    with scenarios {
  with_server(() => {
    office = office_ready_to_issue()
    manager = office.manager.with_header("idempotency-key", "issue")
    first = simulate(() => manager.post("{office.path}/issues", `{"sheets":["A"]}`))

    issues = office.manager.get("{office.path}/issues").int_at("issues.size")
    expect issues == 1 or (issues == 0 and first.end is not :status(201))
    expect office.revisions() == [issues, issues, issues, 0]
    expect office.stages("B").size == if issues == 1 { 0 } else { 2 }

    expect manager.post("{office.path}/issues", `{"sheets":["A"]}`).int_at("number") == 1
    expect office.revisions() == [1, 1, 1, 0]
  })
}

test "when two requests issue the same group at once, it goes out once" with scenarios {
  with_server(() => {
    office = office_ready_to_issue()
    sheets: List<Text> = ["A", "C"]
    statuses = simulate(only: [], () => tasks.map_index(2, i => office.issue([sheets[i]]).status()))
    expect statuses.sorted() == [201, 409]
    expect office.revisions() == [1, 1, 1, 0]
  })
}

test "a change that races an issue either holds up the whole group, or waits for the next one"
    with scenarios {
  with_server(() => {
    office = office_ready_to_issue()
    (issued, _) = simulate(only: [], () => {
      tasks.all(() => office.issue(["A"]), () => office.submit(["C", "D"]))
    })

    if issued.status() == 201 {
      expect office.revisions() == [1, 1, 1, 0] and office.stages("C") == ["pending"]
    } else {
      expect issued.text_at("error") == "not_ready"
      expect office.revisions() == [0, 0, 0, 0] and office.stages("C") == ["accepted", "pending"]
    }
  })
}

test "of a return and an issue that race, just one succeeds" with scenarios {
  with_server(() => {
    office = office_ready_to_issue()
    change = office.checker.get("{office.path}/sheets/C").text_at("markups.0.change")
    (issued, returned) = simulate(only: [], () => {
      tasks.all(() => office.issue(["A"]), () => office.send_back(office.checker, change, "C"))
    })

    expect (issued.status(), returned.status()) is (201, 409) | (409, 200)
  })
}
