// Adding a missed sheet to a change. cut_offs.tests has the additions that a cut-off refuses.
import json
import tasks
import server/scenarios { Reply, kill, start, wait }
import /src/office {
  Office, column, markup_body, new_office, office_ready_to_issue, open_office, refusal, with_server,
}
import /src/clinic { accept_on, group_list, issue_list, open_clinic, standing, submit_as }

with scenarios

test "an added markup comes last, and the rest of its change and its sheet's claim are as they were" {
  with_server(() => {
    office = open_office()
    office.add_sheets(["A", "B", "C", "D"])
    (door, _) = (office.submit(["D", "C", "B"]), office.submit(["A"]))
    for sheet in ["B", "C"] { office.finish(sheet) }
    expect office.send_back(office.checker, door, "C").status() == 200
    for sheet in ["A", "D"] {
      expect office.on_sheet(office.drafter, "claim", sheet).status() == 200
    }

    before = office.get("changes/{door}", office.drafter)

    wait(1h)
    added = Office { ..office, engineer: office.pat }.add_markup(door, "A")
    expect added.status() == 201 and column(added, "markups", "sheet") == ["D", "C", "B", "A"]
    expect added.body.replace(",{added.json_at("markups.3")}", "") == before.body
    expect added.text_at("markups.3.instruction") == "Redraw this too"
    expect added.json_at("markups.3.drafters") == "[]"
    expect office.get("changes/{door}", office.drafter).body == added.body

    expect office.on_sheet(office.drafter, "hand-in", "A").status() == 200
    expect office.stages("A") == ["pending", "drafted"]
  })
}

test "an added markup has its engineer's name wherever it's shown, even once they have left" {
  with_server(() => {
    office = open_office()
    office.add_sheets(["A", "B"])
    door = office.submit(["A"])
    expect office.add_markup(door, "B").text_at("markups.1.added_by") == "eve"
    expect office.engineer.delete("{office.path}/people/eve").status() == 204

    for verb in ["claim", "release", "claim", "hand-in"] {
      expect office.on_sheet(office.drafter, verb, "B").text_at("markups.0.added_by") == "eve"
    }

    expect office.get("checks", office.checker).text_at("markups.0.added_by") == "eve"
    expect office.accept(office.checker, door, "B").text_at("added_by") == "eve"
    expect office.send_back(office.checker, door, "B").text_at("added_by") == "eve"
    expect not office.get("sheets/A", office.checker).contains("added_by")

    for sheet in ["A", "B"] { office.finish(sheet) }
    expect office.issue(["A"]).status() == 201
    listed = office.get("changes?status=issued", office.checker)
    expect listed.text_at("changes.0.markups.1.added_by") == "eve"
  })
}

test "a refused addition changes nothing" {
  with_server(() => {
    (office, other) = (open_office(), open_office("x"))
    office.add_sheets(["A", "B"])
    other.add_sheets(["A", "Z"])
    (door, dropped, undone) =
      (office.submit(["A"]), office.submit(["A"]), office.submit(["A", "B"]))
    office.draft(office.drafter, "B")
    for id in [dropped, undone] { expect office.withdraw(id).status() == 200 }
    before = office.get("changes", office.drafter).body

    path = "{office.path}/changes/{door}/markups"
    for person in [office.manager, office.drafter, office.checker] {
      expect person.post(path, markup_body("B")).status() == 403
    }

    too_long = markup_body("B", "é".repeat(2_001))
    for body in [`{"sheet":"B"}`, markup_body("b"), markup_body("B", " "), too_long] {
      expect office.engineer.post(path, body).status() == 400
    }

    for (sheet, code) in [("Z", "unknown_sheet"), ("A", "repeated_sheet")] {
      refused = office.add_markup(door, sheet)
      expect refusal(refused) == (400, code)
      expect refused.text_at("field") == "sheet"
    }

    // What's wrong with the change comes before what's wrong with the sheet.
    for sheet in ["A", "B", "Z"] {
      expect office.add_markup(other.submit(["A"]), sheet).status() == 404
      for (id, code) in [(dropped, "not_open"), (undone, "backing_out")] {
        refused = office.add_markup(id, sheet)
        expect refusal(refused) == (409, code)
      }
    }

    expect office.get("changes", office.drafter).body == before
    expect office.engineer.post(path, markup_body("B", "é".repeat(2_000))).status() == 201
  })
}

// ## Races and faults

test "an addition that races an issue either holds up the whole group, or is too late" {
  with_server(() => {
    office = office_ready_to_issue()
    change = office.get("sheets/C", office.checker).text_at("markups.0.change")
    (issued, added) = simulate(only: [], () => {
      tasks.all(() => office.issue(["A"]), () => office.add_markup(change, "D"))
    })

    if issued.status() == 201 {
      expect refusal(added) == (409, "not_open")
      expect office.revisions() == [1, 1, 1, 0] and office.stages("D").is_empty()
    } else {
      expect refusal(issued) == (409, "not_ready") and added.status() == 201
      expect office.revisions() == [0, 0, 0, 0] and office.stages("D") == ["pending"]
    }
  })
}

test "additions that race each other and a claim lose nothing, and add a sheet once" {
  with_server(() => {
    office = open_office()
    office.add_sheets(["A", "B", "C"])
    door = office.submit(["A"])
    sheets: List<Text> = ["B", "B", "C"]
    (statuses, _) = simulate(
      only: [],
      () => tasks.all(
        () => tasks.map(sheets, 3, sheet => office.add_markup(door, sheet).status()),
        () => office.on_sheet(office.drafter, "claim", "A"),
      ),
    )

    expect statuses.sorted() == [201, 201, 400]
    expect ["A", "B", "C"].map(sheet => office.stages(sheet).join(" "))
      == ["drafting", "pending", "pending"]
  })
}

test "whatever fails, a sheet is added whole or not at all, and a retry doesn't add it twice" {
  with_server(() => {
    office = open_office()
    office.add_sheets(["A", "B"])
    door = office.submit(["A"])
    keyed = Office { ..office, engineer: office.engineer.with_header("idempotency-key", "add") }
    first = simulate(() => keyed.add_markup(door, "B"))

    added = office.get("changes/{door}", office.drafter).int_at("markups.size") - 1
    expect added == 1 or (added == 0 and first.end is not :status(201))
    expect office.stages("B").size == added

    expect keyed.add_markup(door, "B").status() == 201 and office.stages("B") == ["pending"]
  })
}

// ## The owner's worked case

// Each of a reply's markups, as in "Door on A-1, pending, added by eve".
fn markups_in(reply: Reply) -> List<Text> {
  List.filled_by(reply.int_at("markups.size"), i => {
    markup = json.parse(reply.json_at("markups.{i}"))
    (title, sheet) = (markup.at("change_title").text(), markup.at("sheet").text())
    line: Text = "{title} on {sheet}, {markup.at("stage").text()}"
    if not reply.json_at("markups.{i}").contains("added_by") { return line }
    "{line}, added by {markup.at("added_by").text()}"
  })
}

// Returns the id of Door.
fn miss_a_sheet(clinic: Office, as_eve: Office) -> Text {
  door = submit_as(clinic, "Door", ["A-2"]).text_at("id")
  clinic.finish("A-2")
  expect clinic.get("groups").json_at("groups.0.ready") == "true"

  (eve, path) = (as_eve.engineer, "{clinic.path}/changes/{door}/markups")
  added = eve.post(path, markup_body("A-1", "Move the switch"))
  expect added.status() == 201 and added.text_at("submitted_by") == "ann"
  expect markups_in(added) == ["Door on A-2, accepted", "Door on A-1, pending, added by eve"]
  expect added.text_at("markups.1.instruction") == "Move the switch"
  expect refusal(clinic.issue(["A-2"])) == (409, "not_ready")
  expect column(clinic.get("queue"), "sheets", "number") == ["A-1"]

  expect clinic.drafter.post(path, markup_body("A-3")).status() == 403
  expect refusal(as_eve.add_markup(door, "A-9")) == (400, "unknown_sheet")
  expect refusal(as_eve.add_markup(door, "A-2")) == (400, "repeated_sheet")
  expect eve.post(path, markup_body("A-3", " ")).status() == 400
  expect as_eve.add_markup("nothing", "A-3").status() == 404
  expect clinic.get("changes/{door}").body == added.body
  door
}

// Returns the id of Lamp.
fn add_a_held_sheet(clinic: Office, door: Str) -> Text {
  lamp = submit_as(clinic, "Lamp", ["A-3"]).text_at("id")
  expect clinic.on_sheet(clinic.drafter, "claim", "A-3").status() == 200
  keyed = Office { ..clinic, engineer: clinic.engineer.with_header("idempotency-key", "k1") }
  first = keyed.add_markup(door, "A-3")
  kill()
  start([])
  again = keyed.add_markup(door, "A-3")
  expect (first.status(), again.status()) == (201, 201) and again.body == first.body
  expect column(clinic.get("changes/{door}"), "markups", "sheet") == ["A-2", "A-1", "A-3"]

  expect group_list(clinic) == ["Door and Lamp, cut_off false"]
  expect clinic.get("groups").json_at("groups.0.sheets") == `["A-1","A-2","A-3"]`
  sheet = clinic.get("sheets/A-3")
  expect sheet.text_at("held_by") == "dee"
  expect markups_in(sheet) == ["Door on A-3, pending, added by ann", "Lamp on A-3, drafting"]
  expect markups_in(clinic.on_sheet(clinic.drafter, "hand-in", "A-3"))
    == ["Door on A-3, pending, added by ann", "Lamp on A-3, drafted"]
  lamp
}

fn issue_the_added_sheets(clinic: Office, door: Str, lamp: Str) {
  for sheet in ["A-1", "A-3"] { clinic.draft(clinic.drafter, sheet) }
  expect markups_in(clinic.get("checks", clinic.checker)) == [
    "Door on A-1, drafted, added by eve",
    "Door on A-3, drafted, added by ann",
    "Lamp on A-3, drafted",
  ]

  accept_on(clinic, door, ["A-1", "A-3"])
  accept_on(clinic, lamp, ["A-3"])
  expect issue_list(clinic, "A-2") == "Door and Lamp: A-1 at 1, A-2 at 1, A-3 at 1"
  before = clinic.get("issues/1").body
  expect refusal(clinic.add_markup(door, "A-4")) == (409, "not_open")
  expect clinic.get("issues/1").body == before
}

fn back_out_an_added_sheet(clinic: Office, as_eve: Office) {
  sink = submit_as(clinic, "Sink", ["A-4"]).text_at("id")
  for sheet in ["A-1", "A-2"] { expect as_eve.add_markup(sink, sheet).status() == 201 }
  clinic.draft(clinic.drafter, "A-1")
  shown = clinic.withdraw(sink)
  expect standing(shown) == "open, back_out true"
  expect markups_in(shown) == ["Sink on A-1, pending, added by eve"]
  expect refusal(as_eve.add_markup(sink, "A-4")) == (409, "backing_out")

  clinic.finish("A-1")
  expect standing(clinic.get("changes/{sink}")) == "withdrawn, back_out true"
  expect refusal(as_eve.add_markup(sink, "A-4")) == (409, "not_open")
}

fn add_up_to_the_limits(clinic: Office) {
  school = new_office(clinic.manager, "School")
  school.set_roles("ann", ["manager", "engineer"])
  numbers = List.filled_by(501, n => Text("B-{n + 1}"))
  sheets = numbers.map(number => number[..])
  school.add_sheets(sheets)

  grid = submit_as(school, "Grid", sheets[..499]).text_at("id")
  expect school.add_markup(grid, "B-500").status() == 201
  expect school.add_markup(grid, "B-501").status() == 409

  pile = List.filled_by(500, _ => school.submit(["B-501"]))
  stair = submit_as(school, "Stair", ["B-1"]).text_at("id")
  expect school.add_markup(stair, "B-501").status() == 409
  expect school.get("changes/{stair}").int_at("markups.size") == 1
  expect school.withdraw(pile[0]).status() == 200
  expect school.add_markup(stair, "B-501").status() == 201
}

test "Clinic's engineers add the sheets that they missed" {
  set_time_limit(120s)
  with_server(() => {
    clinic = open_clinic()
    clinic.add_sheets(["A-4"])
    as_eve = Office { ..clinic, engineer: clinic.hire("eve", ["engineer"]) }
    door = miss_a_sheet(clinic, as_eve)
    lamp = add_a_held_sheet(clinic, door)
    issue_the_added_sheets(clinic, door, lamp)
    back_out_an_added_sheet(clinic, as_eve)
    add_up_to_the_limits(clinic)
  })
}
