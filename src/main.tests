// Tests of the whole server. The first two find each route by themselves.
import server/access_test { Customer }
import server/request_search
import server/scenarios
import ./office { hire, open_office, with_server }

fn set_up_customer(name: Str) -> Customer {
  office = open_office(name)
  spare =
    hire(office.manager, office.path, "{name}sam", ["manager", "engineer", "drafter", "checker"])
  office.add_sheets(["A", "B", "C", "D"])

  // Each request is sent once, and the project is left where it would work again.
  door = office.submit(["A", "B"])
  for verb in ["claim", "release", "claim", "hand-in"] {
    expect office.on_sheet(office.drafter, verb, "A").status() == 200
  }

  expect office.accept(office.checker, door, "A").status() == 200
  expect office.send_back(office.checker, door, "A").status() == 200
  office.draft(office.drafter, "A")

  for round in 0..2 {
    _ = office.submit(["C", "D"])
    for sheet in ["C", "D"] { office.finish(sheet) }
    if round == 0 { expect office.issue(["C", "D"]).status() == 201 }
  }

  _ = office.submit(["A", "B"])
  expect office.on_sheet(office.drafter, "claim", "A").status() == 200
  expect office.withdraw(office.submit(["B"])).status() == 200

  Customer {
    people: [office.manager, office.pat, office.engineer, office.drafter, office.checker],
    refused: [(office.pat, "PUT DELETE /projects/:project/people/*")],
    leavers: [(spare, office.manager.new_request("DELETE", "{office.path}/people/{name}sam", ""))],
  }
}

test "each route keeps projects apart" with scenarios {
  set_time_limit(5m)

  // A manager may add any account to their own project, by its name.
  anyone_may_be_added: access_test.Exception =
    :shared_input("PUT /projects/:project/people/:name", "name")
  access_test.run(with_server, set_up_customer, [anyone_may_be_added])
}

test "no sequence of requests breaks a rule" (seed: request_search.Seed) with scenarios {
  request_search.run(with_server, seed, set_up_customer)
}
