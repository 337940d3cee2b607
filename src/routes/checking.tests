import tasks
import server/scenarios { Reply, TestClient, kill, start }
import /src/office { Office, column, open_office, refusal, with_server }
import /src/clinic { issue_list, open_clinic, submit_as }

with scenarios

test "each markup on a sheet is judged by itself, and only a returned one is drafted again" {
  with_server(() => {
    office = open_office()
    office.add_sheets(["A"])
    (door, duct) = (office.submit(["A"]), office.submit(["A"]))
    expect refusal(office.accept(office.checker, door, "A")) == (409, "not_drafted")

    office.draft(office.drafter, "A")
    expect refusal(office.accept(office.engineer, door, "A")) == (403, "not_allowed")
    expect office.accept(office.checker, door, "B").status() == 404
    expect office.accept(office.checker, door, "A").text_at("accepted_by") == "cy"
    expect refusal(office.accept(office.pat, door, "A")) == (409, "already_accepted")
    expect office.send_back(office.checker, duct, "A").status() == 200
    expect office.stages("A") == ["accepted", "returned"]

    claimed = office.on_sheet(office.drafter, "claim", "A")
    expect claimed.json_at("markups.1.last_return") == `{"by":"cy","reason":"Wrong swing"}`
    expect office.stages("A") == ["accepted", "drafting"]
  })
}

test "an accepted markup can still be returned" {
  with_server(() => {
    office = open_office()
    office.add_sheets(["A"])
    door = office.submit(["A"])
    office.draft(office.drafter, "A")
    expect office.accept(office.checker, door, "A").status() == 200
    returned = office.send_back(office.pat, door, "A")
    expect returned.text_at("stage") == "returned" and not returned.contains("accepted_by")
  })
}

test "a return's reason and round outlast a release, and the next return replaces them" {
  with_server(() => {
    clinic = open_clinic()
    (dee, cy, col) = (clinic.drafter, clinic.checker, clinic.hire("col", ["checker"]))
    sink = submit_as(clinic, "Sink", ["A-1"]).text_at("id")
    clinic.draft(dee, "A-1")
    expect clinic.send_back(cy, sink, "A-1", reason: "Too low").status() == 200
    for verb in ["claim", "release"] { expect clinic.on_sheet(dee, verb, "A-1").status() == 200 }

    released = clinic.get("changes/{sink}")
    expect stage_and_round(released, "markups.0.") == "pending at 1"
    expect released.json_at("markups.0.drafters") == `["dee"]`
    expect released.json_at("markups.0.last_return") == `{"by":"cy","reason":"Too low"}`

    clinic.draft(dee, "A-1")
    expect clinic.send_back(col, sink, "A-1", round: 1, reason: "Too high").status() == 200
    returned = clinic.get("changes/{sink}")
    expect stage_and_round(returned, "markups.0.") == "returned at 2"
    expect returned.json_at("markups.0.last_return") == `{"by":"col","reason":"Too high"}`
    expect not returned.contains("Too low")
  })
}

test "nobody checks a markup that they've worked on, even if someone else finished it" {
  with_server(() => {
    office = open_office()
    office.add_sheets(["A", "B"])
    door = office.submit(["A", "B"])
    expect office.on_sheet(office.pat, "claim", "A").status() == 200
    match each(0..3) {
      0 => expect office.on_sheet(office.pat, "hand-in", "A").status() == 200
      1 => {
        expect office.on_sheet(office.pat, "release", "A").status() == 200
        office.draft(office.drafter, "A")
      }
      else => {
        expect office.on_sheet(office.pat, "hand-in", "A").status() == 200
        expect office.send_back(office.checker, door, "A").status() == 200
        office.draft(office.drafter, "A")
      }
    }

    expect refusal(office.accept(office.pat, door, "A")) == (403, "own_drafting")
    expect refusal(office.send_back(office.pat, door, "A")) == (403, "own_drafting")

    // The same change's other sheet is someone else's drafting.
    office.draft(office.drafter, "B")
    expect office.accept(office.pat, door, "B").status() == 200
  })
}

test "an accept doesn't pass work that was handed in after its checker looked" {
  with_server(() => {
    office = open_office()
    office.add_sheets(["A"])
    door = office.submit(["A"])
    office.draft(office.drafter, "A")
    expect office.get("checks", office.checker).text_at("markups.0.change") == door

    undone = if each(false, true) {
      office.withdraw(door)
    } else {
      office.send_back(office.pat, door, "A")
    }

    expect undone.status() == 200
    office.draft(office.drafter, "A")
    late = office.accept(office.checker, door, "A")
    expect refusal(late) == (409, "wrong_round")
    expect office.stages("A") == ["drafted"]
  })
}

test "a round has to be a whole number from 0 up" {
  with_server(() => {
    office = open_office()
    office.add_sheets(["A"])
    door = office.submit(["A"])
    office.draft(office.drafter, "A")
    for (verb, body) in [("accept", ""), ("return", `{"reason":"Wrong swing"}`)] {
      path = "{office.path}/changes/{door}/markups/A/{verb}"
      for round in ["", "-1", "x", "0.5", "0x0", "%200", "0&round=1"] {
        expect (round, office.checker.post("{path}?round={round}", body).status()) == (round, 400)
      }

      for round in ["1", "9223372036854775807", "18446744073709551616"] {
        expect refusal(office.checker.post("{path}?round={round}", body)) == (409, "wrong_round")
      }
    }

    expect office.stages("A") == ["drafted"]
  })
}

test "an accept that races a return and a new hand-in never passes the new one" {
  with_server(() => {
    office = open_office()
    office.add_sheets(["A"])
    door = office.submit(["A"])
    office.draft(office.drafter, "A")
    _ = simulate(
      only: [],
      () => tasks.all(
        () => office.accept(office.checker, door, "A", round: 0),
        () => {
          expect office.send_back(office.pat, door, "A", round: 0).status() == 200
          office.draft(office.drafter, "A")
        },
      ),
    )

    expect office.stages("A") == ["drafted"]
  })
}

// ## The owner's worked case

fn stage_and_round(markup: Reply, at: Str = "") -> Text {
  "{markup.text_at("{at}stage")} at {markup.int_at("{at}round")}"
}

fn accept_too_late(clinic: Office, col: TestClient) {
  (dee, cy) = (clinic.drafter, clinic.checker)
  door = submit_as(clinic, "Door", ["A-1"]).text_at("id")
  clinic.draft(dee, "A-1")
  expect stage_and_round(clinic.get("checks", cy), "markups.0.") == "drafted at 0"
  expect stage_and_round(clinic.send_back(col, door, "A-1")) == "returned at 1"
  expect refusal(clinic.accept(cy, door, "A-1")) == (409, "not_drafted")
  clinic.draft(dee, "A-1")
  kill()
  start([])

  for round in [none, some(0), some(2)] {
    expect refusal(clinic.accept(cy, door, "A-1", round)) == (409, "wrong_round")
  }

  for round in ["-1", "x"] {
    expect cy.post("{clinic.path}/changes/{door}/markups/A-1/accept?round={round}", "").status()
      == 400
  }

  expect refusal(clinic.send_back(cy, door, "A-1")) == (409, "wrong_round")
  expect clinic.get("changes/{door}").text_at("markups.0.last_return.by") == "col"
  expect refusal(clinic.issue(["A-1"])) == (409, "not_ready")
  expect clinic.accept(cy, door, "A-1", round: 1).status() == 200
  expect issue_list(clinic, "A-1") == "Door: A-1 at 1"
}

fn check_a_back_out(clinic: Office) {
  (dee, cy) = (clinic.drafter, clinic.checker)
  sink = submit_as(clinic, "Sink", ["A-1", "A-2"]).text_at("id")
  clinic.draft(dee, "A-1")
  shown = clinic.withdraw(sink)
  expect column(shown, "markups", "sheet") == ["A-1"]
  expect stage_and_round(shown, "markups.0.") == "pending at 1"

  clinic.draft(dee, "A-1")
  expect refusal(clinic.accept(cy, sink, "A-1")) == (409, "wrong_round")
  expect clinic.get("changes/{sink}").text_at("status") == "open"
  expect stage_and_round(clinic.send_back(cy, sink, "A-1", round: 1)) == "returned at 2"
  clinic.draft(dee, "A-1")
  expect clinic.accept(cy, sink, "A-1", round: 2).status() == 200
  expect clinic.get("changes/{sink}").text_at("status") == "withdrawn"
}

test "Clinic's checkers pass only the round that they saw" {
  with_server(() => {
    clinic = open_clinic(["A-1", "A-2"])
    accept_too_late(clinic, clinic.hire("col", ["checker"]))
    check_a_back_out(clinic)
  })
}
