// Runs generated work on both the server and a plain list of markups, which shares no code with it.
import json
import server/scenarios { TestClient, kill, start }
import ./office { Office, hire, open_office, with_server }

type Drawing = a | b | c | d

// Both are drafters and checkers.
type Worker = pat | sam

type Step =
  | submit(Drawing, Drawing)
  | claim(Worker, Drawing)
  | hand_in(Worker, Drawing)
  | release(Worker, Drawing)
  | judge(Worker, Drawing, Bool)  // accepts, or returns, each open markup on the sheet
  | work_through(Worker)          // drafts every sheet, and has the other worker accept it all
  | withdraw_newest
  | issue(Drawing)
  | crash

type Steps = List<Step> where it.size <= 24

// `stage` is the server's word for it.
data Row { change: Text, sheet: Drawing, stage: Text = "pending", drafters: List<Worker> = [] }

type Model {
  office: Office,
  workers: List<TestClient>,
  rows: List<Row> = [],
  holders: Map<Drawing, Worker> = Map(),
  revisions: List<Int> = [0, 0, 0, 0],
}

fn Drawing.number(self) -> Text { @name.upper_ascii() }

fn Model.submit(edit self, sheets: [Drawing]) {
  change = @office.submit(sheets.map(sheet => sheet.number()).map(number => number[..]))
  for sheet in sheets { @rows.push(Row { change, sheet }) }
}

fn Model.claim(edit self, worker: Worker, sheet: Drawing) {
  is_waiting = @rows.any(row => row.sheet == sheet and ["pending", "returned"].has(row.stage))
  works = if @holders.get(sheet) is some(holder) { holder == worker } else { is_waiting }
  reply = @office.on_sheet(@workers[Int(worker)], "claim", sheet.number())
  expect reply.status() == if works { 200 } else { 409 }
  if not works { return }

  @holders[sheet] = worker
  for edit row in @rows {
    if row.sheet == sheet and ["pending", "returned"].has(row.stage) {
      row.stage = "drafting"
      row.drafters.push(worker)
    }
  }
}

fn Model.give_up(edit self, worker: Worker, sheet: Drawing, verb: Str, next_stage: Str) {
  reply = @office.on_sheet(@workers[Int(worker)], verb, sheet.number())
  if @holders.get(sheet) != worker {
    expect reply.status() == if verb == "release" and @holders.has(sheet) { 403 } else { 409 }
    return
  }

  expect reply.status() == 200
  _ = @holders.swap_remove(sheet)
  for edit row in @rows {
    if row.sheet == sheet and row.stage == "drafting" { row.stage = next_stage }
  }
}

fn Model.judge(edit self, worker: Worker, sheet: Drawing, accepts: Bool) {
  checker = @workers[Int(worker)]
  for edit row in @rows {
    if row.sheet != sheet { continue }

    reply = if accepts {
      @office.accept(checker, row.change, sheet.number())
    } else {
      @office.send_back(checker, row.change, sheet.number())
    }

    if row.drafters.has(worker) {
      expect reply.status() == 403
    } else if row.stage == "drafted" or (row.stage == "accepted" and not accepts) {
      expect reply.status() == 200
      row.stage = if accepts { "accepted" } else { "returned" }
    } else {
      expect reply.status() == 409
    }
  }
}

fn Model.withdraw_newest(edit self) {
  change = copy (@rows.last() else return).change
  is_untouched = @rows.all(row => row.change != change or row.drafters.is_empty())
  expect @office.withdraw(change).status() == if is_untouched { 200 } else { 409 }
  if is_untouched { @rows.retain(row => row.change != change) }
}

// The sheets that have to go out with this one, in order.
fn Model.group_of(self, first: Drawing) -> List<Drawing> {
  var sheets: List<Drawing> = [first]
  for _ in Drawing.all {
    for row in @rows {
      if @rows.any(other => other.change == row.change and sheets.has(other.sheet)) {
        sheets.push_unique(row.sheet)
      }
    }
  }

  Drawing.all.filter(sheet => sheets.has(sheet))
}

fn Model.left_in_group(self, sheet: Drawing) -> Int {
  sheets = @group_of(sheet)
  @rows.count(row => sheets.has(row.sheet) and row.stage != "accepted")
}

fn Model.issue(edit self, first: Drawing) {
  works = @rows.any(row => row.sheet == first) and @left_in_group(first) == 0
  reply = @office.issue([first.number()])
  expect reply.status() == if works { 201 } else { 409 }
  if not works { return }

  sheets = @group_of(first)
  expect reply.int_at("sheets.size") == sheets.size
  for i, sheet in sheets {
    @revisions[Int(sheet)] += 1
    changes = @rows.filter(row => row.sheet == sheet).map(row => row.change)
    expect reply.text_at("sheets.{i}.number") == sheet.number()
    expect reply.int_at("sheets.{i}.revision") == @revisions[Int(sheet)]
    expect reply.json_at("sheets.{i}.changes") == json.encode(changes)
  }

  @rows.retain(row => not sheets.has(row.sheet))
}

fn Model.take_step(edit self, step: Step) {
  match step {
    :submit(one, other) => if one == other { @submit([one]) } else { @submit([one, other]) }
    :claim(worker, sheet) => @claim(worker, sheet)
    :hand_in(worker, sheet) => @give_up(worker, sheet, "hand-in", "drafted")
    :release(worker, sheet) => @give_up(worker, sheet, "release", "pending")
    :judge(worker, sheet, accepts) => @judge(worker, sheet, accepts)
    :work_through(worker) => for sheet in Drawing.all {
      @claim(worker, sheet)
      @give_up(worker, sheet, "hand-in", "drafted")
      @judge(if worker is :pat { :sam } else { :pat }, sheet, true)
    }
    :withdraw_newest => @withdraw_newest()
    :issue(sheet) => @issue(sheet)
    :crash => {
      kill()
      start([])
    }
  }
}

fn Model.compare(self) {
  expect @office.revisions() == @revisions
  for sheet in Drawing.all {
    stages = @rows.filter(row => row.sheet == sheet).map(row => row.stage)
    expect @office.stages(sheet.number()) == stages
  }

  free = Drawing.all.filter(
    sheet => not @holders.has(sheet) and @rows.any(row => {
      row.sheet == sheet and ["pending", "returned"].has(row.stage)
    })
  )

  queue = @office.drafter.get("{@office.path}/queue")
  expect queue.int_at("total") == free.size
  for i, left in free.map(sheet => @left_in_group(sheet)).sorted() {
    sheet = free.first_where(sheet => sheet.number() == queue.text_at("sheets.{i}.number"))
    expect sheet is some(found) and @left_in_group(found) == left
    expect queue.int_at("sheets.{i}.left_in_group") == left
  }
}

test "the server agrees with a plain list of markups" (steps: Steps) with scenarios {
  set_time_limit(120s)
  with_server(() => {
    office = open_office()
    office.add_sheets(["A", "B", "C", "D"])
    sam = hire(office.manager, office.path, "sam", ["drafter", "checker"])
    var model = Model { office, workers: [office.pat, sam] }
    for step in steps {
      model.take_step(step)
      model.compare()
    }

    // Whatever is finished by now has to be able to go out.
    for sheet in Drawing.all { model.issue(sheet) }
    model.compare()
  })
}
