// Runs generated work on both the server and a plain list of markups, which shares no code with it.
import json
import server/scenarios { Reply, TestClient, kill, start }
import ./office { Office, column, open_office, refusal, with_server }

type Drawing = a | b | c | d

// Both are drafters and checkers.
type Worker = pat | sam

type Step =
  | correct(Drawing)  // removes the sheet, and registers it at another revision
  | submit(Drawing, Drawing)
  | add_to_newest(Drawing)
  | add_to_oldest(Drawing)
  | claim(Worker, Drawing)
  | claim_next(Worker)
  | hand_in(Worker, Drawing)
  | release(Worker, Drawing)
  | stand_down(Worker)            // stops being a drafter, and is then made one again
  | leave(Worker)                 // leaves the project, and is then brought back
  | judge(Worker, Drawing, Bool)  // accepts, or returns, each open markup on the sheet
  | work_through(Worker)          // drafts every sheet, and has the other worker accept it all
  | accept_the_rest               // by a checker who never drafts
  | withdraw_newest
  | withdraw_oldest
  | issue(Drawing)
  | issue_both(Drawing, Drawing)
  | cut_off(Drawing)
  | cut_off_newest
  | cut_off_oldest
  | lift
  | crash

type Steps = List<Step> where it.size <= 24

// `stage` is the server's word for it.
data Row {
  change: Text,
  sheet: Drawing,
  stage: Text = "pending",
  drafters: List<Worker> = [],
  round: Int = 0,
  handed_in_at: List<Int> = [],  // the round of each hand-in
  back_out: Bool = false,
  is_added: Bool = false,
}

fn Row.is_waiting(self) -> Bool { ["pending", "returned"].has(@stage) }

type Model {
  office: Office,
  workers: List<TestClient>,
  rows: List<Row> = [],
  holders: Map<Drawing, Worker> = Map(),
  ever_named: Set<Drawing> = Set(),
  revisions: List<Int> = [0, 0, 0, 0],
  issue_lists: List<Text> = [],  // as each was sent when it was made
  taken_in: List<Text> = [],     // by the latest cut-off, unless it was lifted
}

fn Model.cut_off_rows(self) -> List<Row> { @rows.filter(row => @taken_in.has(row.change)) }

fn Model.is_closed(self, sheet: Drawing) -> Bool { @cut_off_rows().any(row => row.sheet == sheet) }

// The changes that are deferred, oldest first.
fn Model.deferred(self) -> List<Text> {
  changes_in(@rows.filter(row => not @taken_in.has(row.change) and @is_closed(row.sheet)))
}

fn Model.active_rows(self) -> List<Row> {
  deferred = @deferred()
  @rows.filter(row => not deferred.has(row.change))
}

fn Drawing.number(self) -> Text { @name.upper_ascii() }

fn Model.correct(edit self, sheet: Drawing) {
  reply = @office.remove_sheet(sheet.number())
  if @ever_named.has(sheet) {
    expect refusal(reply) == (409, "sheet_in_use")
    return
  }

  expect reply.status() == 204 and @office.revisions().size == 3
  @revisions[Int(sheet)] += 10
  body = json.object()
    .put("number", sheet.number())
    .put("title", "Plan")
    .put("revision", @revisions[Int(sheet)])
  expect @office.manager.post("{@office.path}/sheets", body.finish()).status() == 201
}

fn Model.submit(edit self, sheets: [Drawing]) {
  change = @office.submit(sheets.map(sheet => sheet.number()).map(number => number[..]))
  for sheet in sheets { @rows.push(Row { change, sheet }) }
  @ever_named.extend(sheets)
}

// Makes the addition, and takes it back if a cut-off has gained a sheet or has begun work waiting.
fn Model.add_markup(edit self, change: Str, sheet: Drawing) {
  reply = @office.add_markup(change, sheet.number())
  last = @rows.find_last_where(row => row.change == change) else panic("the change is open")
  is_repeated = @rows.any(row => row.change == change and row.sheet == sheet)
  if @rows[last].back_out or is_repeated {
    expect refusal(reply)
      == if @rows[last].back_out { (409, "backing_out") } else { (400, "repeated_sheet") }
    return
  }

  was_closed = @is_closed(sheet)
  @rows.insert(last + 1, Row { change, sheet, is_added: true })
  if @is_closed(sheet) != was_closed or @deferred().any(waiting => @is_begun(waiting)) {
    expect refusal(reply) == (409, if was_closed { "sheet_closed" } else { "in_cut_off" })
    _ = @rows.remove(last + 1)
    return
  }

  expect reply.status() == 201 and reply.body == @get("changes/{change}").body
  @ever_named.add(sheet)
}

fn Model.claim(edit self, worker: Worker, sheet: Drawing) {
  is_waiting = @active_rows().any(row => row.sheet == sheet and row.is_waiting())
  works = if @holders.get(sheet) is some(holder) { holder == worker } else { is_waiting }
  reply = @office.on_sheet(@workers[Int(worker)], "claim", sheet.number())
  expect reply.status() == if works { 200 } else { 409 }
  if works { @give_to(worker, sheet) }
}

fn Model.claim_next(edit self, worker: Worker) {
  reply = @workers[Int(worker)].post("{@office.path}/queue/claim", "")
  queue = @queue()
  expect reply.status() == if queue.is_empty() { 409 } else { 200 }
  if queue.first() is some(sheet) {
    expect reply.text_at("number") == sheet.number()
    @give_to(worker, sheet)
  }
}

fn Model.give_to(edit self, worker: Worker, sheet: Drawing) {
  @holders[sheet] = worker
  deferred = @deferred()
  for edit row in @rows {
    if row.sheet == sheet and row.is_waiting() and not deferred.has(row.change) {
      row.stage = "drafting"
      row.drafters.push_unique(worker)
    }
  }
}

fn Model.give_up(edit self, worker: Worker, sheet: Drawing, verb: Str, next_stage: Str) {
  reply = @office.on_sheet(@workers[Int(worker)], verb, sheet.number())
  if @holders.get(sheet) != worker {
    expect reply.status() == if verb == "release" and @holders.has(sheet) { 403 } else { 409 }
    return
  }

  expect reply.status() == 200
  @free(sheet, next_stage)
}

fn Model.stand_down(edit self, worker: Worker) {
  @office.set_roles(worker.name, ["checker"])
  @office.set_roles(worker.name, ["drafter", "checker"])
  @free_all(worker)
}

fn Model.leave(edit self, worker: Worker) {
  expect @workers[Int(worker)].delete("{@office.path}/people/{worker.name}").status() == 204
  @office.set_roles(worker.name, ["drafter", "checker"])
  @free_all(worker)
}

fn Model.free_all(edit self, worker: Worker) {
  for sheet in Drawing.all {
    if @holders.get(sheet) == worker { @free(sheet, "pending") }
  }
}

fn Model.free(edit self, sheet: Drawing, next_stage: Str) {
  _ = @holders.swap_remove(sheet)
  for edit row in @rows {
    if row.sheet != sheet or row.stage != "drafting" { continue }

    row.stage = next_stage
    if next_stage == "drafted" {
      expect not row.handed_in_at.has(row.round)
      row.handed_in_at.push(row.round)
    }
  }
}

// Each verdict is first sent for every earlier round, and for the next one.
fn Model.judge(edit self, worker: Worker, sheet: Drawing, accepts: Bool) {
  checker = @workers[Int(worker)]
  for edit row in @rows {
    if row.sheet != sheet { continue }

    for round in List.filled_by(row.round, earlier => earlier) + [row.round + 1, row.round] {
      reply = if accepts {
        @office.accept(checker, row.change, sheet.number(), round)
      } else {
        @office.send_back(checker, row.change, sheet.number(), round)
      }

      if row.drafters.has(worker) {
        expect reply.status() == 403
      } else if row.stage != "drafted" and (row.stage != "accepted" or accepts) {
        expect reply.status() == 409 and reply.text_at("error") != "wrong_round"
      } else if round != row.round {
        expect refusal(reply) == (409, "wrong_round")
      } else {
        expect reply.status() == 200
        row.stage = if accepts { "accepted" } else { "returned" }
        if not accepts { row.round += 1 }
      }
    }
  }

  @end_back_outs()
}

fn Model.withdraw(edit self, change: Str) {
  rows = @rows.filter(row => row.change == change)
  reply = @office.withdraw(change)
  if rows.any(row => row.back_out or row.stage == "drafting") {
    expect refusal(reply) == (409, if rows[0].back_out { "backing_out" } else { "sheet_held" })
    return
  }

  is_begun = rows.any(row => not row.drafters.is_empty())
  expect reply.text_at("status") == if is_begun { "open" } else { "withdrawn" }
  expect reply.json_at("back_out") == "{is_begun}"
  @rows.retain(row => row.change != change or not row.drafters.is_empty())
  for edit row in @rows {
    if row.change == change {
      row = Row { ..row, stage: "pending", round: row.round + 1, back_out: true }
    }
  }
}

fn Model.end_back_outs(edit self) {
  for change in changes_in(@rows.filter(row => row.back_out)) {
    is_done = @rows.all(row => row.change != change or row.stage == "accepted")
    expect @get("changes/{change}").text_at("status") == if is_done { "withdrawn" } else { "open" }
    if is_done { @rows.retain(row => row.change != change) }
  }
}

fn Model.accept_the_rest(edit self) {
  for edit row in @rows {
    if row.stage != "drafted" { continue }

    expect @office.accept(@office.checker, row.change, row.sheet.number(), row.round).status()
      == 200
    row.stage = "accepted"
  }

  @end_back_outs()
}

// The sheets that have to go out with this one, in order.
fn Model.group_of(self, first: Drawing) -> List<Drawing> {
  var sheets: List<Drawing> = [first]
  rows = @active_rows()
  for _ in Drawing.all {
    for row in rows {
      if rows.any(other => other.change == row.change and sheets.has(other.sheet)) {
        sheets.push_unique(row.sheet)
      }
    }
  }

  Drawing.all.filter(sheet => sheets.has(sheet))
}

fn Model.left_in_group(self, sheet: Drawing) -> Int {
  sheets = @group_of(sheet)
  @active_rows().count(row => sheets.has(row.sheet) and row.stage != "accepted")
}

// The rows of each group, in the order that NOTES.md gives. `rows` has the oldest change first.
fn Model.groups(self) -> List<List<Row>> {
  groups = @active_rows().group_by(row => @group_of(row.sheet)).values()
  groups.sorted_by(
    rows => (
      not @taken_in.has(rows[0].change),
      rows.count(row => row.stage != "accepted"),
      rows.count(row => row.is_waiting()),
      @rows.find(rows[0]) else panic("a group is made of the model's rows"),
    )
  )
}

fn Model.queue(self) -> List<Drawing> {
  @groups().flat_map(rows => Drawing.all.filter(sheet => {
    not @holders.has(sheet) and rows.any(row => row.sheet == sheet and row.is_waiting())
  }))
}

fn changes_in(rows: [Row]) -> List<Text> { Set.of(rows.map(row => row.change)).keys() }

fn Model.issue(edit self, named: [Drawing]) {
  rows = @active_rows()
  has_changes = named.all(sheet => rows.any(row => row.sheet == sheet))
  works = has_changes and named.all(sheet => @left_in_group(sheet) == 0)
  reply = @office.issue(named.map(sheet => sheet.number()))
  expect reply.status() == if works { 201 } else { 409 }
  if not works {
    expect reply.text_at("error") == if has_changes { "not_ready" } else { "nothing_to_issue" }
    return
  }

  @issue_lists.push(reply.body)
  expect reply.int_at("number") == @issue_lists.size

  sheets = Drawing.all.filter(sheet => named.any(first => @group_of(first).has(sheet)))
  issued = changes_in(rows.filter(row => sheets.has(row.sheet)))
  expect column(reply, "changes", "id") == issued
  expect reply.int_at("sheets.size") == sheets.size
  for i, sheet in sheets {
    @revisions[Int(sheet)] += 1
    changes = rows.filter(row => row.sheet == sheet).map(row => row.change)
    expect reply.text_at("sheets.{i}.number") == sheet.number()
    expect reply.int_at("sheets.{i}.revision") == @revisions[Int(sheet)]
    expect reply.json_at("sheets.{i}.changes") == json.encode(changes)
  }

  @rows.retain(row => not issued.has(row.change))
  for left in @rows {
    if sheets.has(left.sheet) { expect not @is_begun(left.change) }
  }
}

fn Model.is_begun(self, change: Str) -> Bool {
  @rows.any(row => row.change == change and not row.drafters.is_empty())
}

// `named` has the changes that this request takes in, before any that are begun are added.
fn Model.cut_off(edit self, reply: Reply, named: List<Text>) {
  if not @cut_off_rows().is_empty() or named.is_empty() {
    expect refusal(reply)
      == (409, if @cut_off_rows().is_empty() { "nothing_to_issue" } else { "cut_off_running" })
    return
  }

  expect reply.status() == 201 and reply.body == @get("cut-off").body
  @taken_in = named
  while @deferred().first_where(change => @is_begun(change)) is some(change) {
    @taken_in.push(change)
  }
}

fn Model.cut_off_sheet(edit self, sheet: Drawing) {
  sheets = @group_of(sheet)
  @cut_off(
    @office.cut_off([sheet.number()]),
    changes_in(@rows.filter(row => sheets.has(row.sheet))),
  )
}

fn Model.cut_off_change(edit self, change: Text) {
  @cut_off(@office.cut_off(changes: [change]), [change])
}

fn Model.lift(edit self) {
  expect @office.lift().status() == if @cut_off_rows().is_empty() { 404 } else { 204 }
  @taken_in.clear()
}

fn Model.take_step(edit self, step: Step) {
  match step {
    :correct(sheet) => @correct(sheet)
    :submit(one, other) => if one == other { @submit([one]) } else { @submit([one, other]) }
    :add_to_newest(sheet) => if @rows.last() is some(row) { @add_markup(row.change, sheet) }
    :add_to_oldest(sheet) => if @rows.first() is some(row) { @add_markup(row.change, sheet) }
    :claim(worker, sheet) => @claim(worker, sheet)
    :claim_next(worker) => @claim_next(worker)
    :hand_in(worker, sheet) => @give_up(worker, sheet, "hand-in", "drafted")
    :release(worker, sheet) => @give_up(worker, sheet, "release", "pending")
    :stand_down(worker) => @stand_down(worker)
    :leave(worker) => @leave(worker)
    :judge(worker, sheet, accepts) => @judge(worker, sheet, accepts)
    :work_through(worker) => for sheet in Drawing.all {
      @claim(worker, sheet)
      @give_up(worker, sheet, "hand-in", "drafted")
      @judge(if worker is :pat { :sam } else { :pat }, sheet, true)
    }
    :accept_the_rest => @accept_the_rest()
    :withdraw_newest => if @rows.last() is some(row) { @withdraw(row.change) }
    :withdraw_oldest => if @rows.first() is some(row) { @withdraw(row.change) }
    :issue(sheet) => @issue([sheet])
    :issue_both(one, other) => @issue([one, other])
    :cut_off(sheet) => @cut_off_sheet(sheet)
    :cut_off_newest => if @rows.last() is some(row) { @cut_off_change(row.change) }
    :cut_off_oldest => if @rows.first() is some(row) { @cut_off_change(row.change) }
    :lift => @lift()
    :crash => {
      kill()
      start([])
    }
  }
}

fn Model.get(self, route: Str) -> Reply { @office.get(route, @office.drafter) }

fn Model.compare_sheet(self, sheet: Drawing) {
  reply = @get("sheets/{sheet.number()}")
  match @holders.get(sheet) {
    some(holder) => expect reply.text_at("held_by") == holder.name
    none => expect not reply.contains("held_by")
  }

  rows = @active_rows().filter(row => row.sheet == sheet)
  expect column(reply, "markups", "change") == rows.map(row => row.change)
  expect column(reply, "markups", "stage") == rows.map(row => row.stage)
  for i, row in rows {
    names = row.drafters.map(drafter => Text(drafter.name))
    expect reply.json_at("markups.{i}.drafters") == json.encode(names)
    expect reply.int_at("markups.{i}.round") == row.round
    expect reply.json_at("markups.{i}.back_out") == "{row.back_out}"
    expect reply.json_at("markups.{i}").contains("added_by") == row.is_added
  }
}

fn Model.compare_groups(self) {
  (reply, groups) = (@get("groups"), @groups())
  expect reply.int_at("groups.size") == groups.size
  for i, rows in groups {
    sheets = @group_of(rows[0].sheet).map(sheet => sheet.number())
    expect reply.json_at("groups.{i}.sheets") == json.encode(sheets)
    expect column(reply, "groups.{i}.changes", "id") == changes_in(rows)
    for j, change in changes_in(rows) {
      expect reply.json_at("groups.{i}.changes.{j}.back_out")
        == "{rows.any(row => row.change == change and row.back_out)}"
    }

    for row in rows {
      expect reply.json_at("groups.{i}.cut_off") == "{@taken_in.has(row.change)}"
    }

    expect reply.json_at("groups.{i}.ready") == "{rows.all(row => row.stage == "accepted")}"
    expect reply.json_at("groups.{i}.markups")
      == json.object()
        .put("to_draft", rows.count(row => row.is_waiting()))
        .put("being_drafted", rows.count(row => row.stage == "drafting"))
        .put("to_check", rows.count(row => row.stage == "drafted"))
        .put("accepted", rows.count(row => row.stage == "accepted"))
        .finish()
  }
}

fn Model.compare_queue(self) {
  (reply, queue) = (@get("queue"), @queue())
  expect reply.int_at("total") == queue.size
  expect column(reply, "sheets", "number") == queue.map(sheet => sheet.number())
  for i, sheet in queue {
    expect reply.int_at("sheets.{i}.left_in_group") == @left_in_group(sheet)
    expect reply.int_at("sheets.{i}.markups")
      == @active_rows().count(row => row.sheet == sheet and row.is_waiting())
  }
}

fn Model.compare_checks(self, worker: Worker) {
  reply = @office.get("checks", @workers[Int(worker)])
  offered = @groups().flat_map(rows => {
    rows.filter(row => row.stage == "drafted" and not row.drafters.has(worker))
  })

  expect reply.int_at("total") == offered.size
  expect column(reply, "markups", "change") == offered.map(row => row.change)
  expect column(reply, "markups", "sheet") == offered.map(row => row.sheet.number())
}

fn Model.compare_changes(self) {
  (open, deferred) = (@get("changes"), @deferred())
  expect column(open, "changes", "id") == changes_in(@rows)
  for i, change in changes_in(@rows) {
    expect open.json_at("changes.{i}.deferred") == "{deferred.has(change)}"
    expect column(open, "changes.{i}.markups", "sheet")
      == @rows.filter(row => row.change == change).map(row => row.sheet.number())
  }
}

fn Model.compare_cut_off(self) {
  (reply, rows) = (@get("cut-off"), @cut_off_rows())
  expect reply.status() == if rows.is_empty() { 404 } else { 200 }
  if rows.is_empty() { return }

  closed = Drawing.all.filter(sheet => @is_closed(sheet))
  expect column(reply, "changes", "id") == changes_in(rows)
  expect column(reply, "deferred", "id") == @deferred()
  expect reply.json_at("sheets") == json.encode(closed.map(sheet => sheet.number()))

  unfinished =
    closed.filter(sheet => rows.any(row => row.sheet == sheet and row.stage != "accepted"))
  expect reply.int_at("outstanding.size") == unfinished.size
  for i, sheet in unfinished {
    here = rows.filter(row => row.sheet == sheet)
    var expected = json.object().put("number", sheet.number())
    if @holders.get(sheet) is some(holder) { expected = expected.put("held_by", holder.name) }
    expect reply.json_at("outstanding.{i}")
      == expected
        .put("to_draft", here.count(row => row.is_waiting()))
        .put("being_drafted", here.count(row => row.stage == "drafting"))
        .put("to_check", here.count(row => row.stage == "drafted"))
        .finish()
  }
}

fn Model.compare(self) {
  expect @office.revisions() == @revisions
  for sheet in Drawing.all { @compare_sheet(sheet) }
  @compare_groups()
  @compare_queue()
  @compare_changes()
  @compare_cut_off()
  for worker in Worker.all { @compare_checks(worker) }
  for i, list in @issue_lists { expect @get("issues/{i + 1}").body == list }
}

fn compare_after_each(steps: [Step], check_end: fn(Model)) {
  with_server(() => {
    office = open_office()
    office.add_sheets(["A", "B", "C", "D"])
    sam = office.hire("sam", ["drafter", "checker"])
    var model = Model { office, workers: [office.pat, sam] }
    for step in steps {
      model.take_step(step)
      model.compare()
    }

    // Whatever is finished by now has to be able to go out.
    for sheet in Drawing.all { model.issue([sheet]) }
    model.compare()
    check_end(model)
    for sheet in Drawing.all { model.correct(sheet) }
  })
}

test "the server agrees with a plain list of markups" (steps: Steps) with scenarios {
  set_time_limit(120s)
  compare_after_each(steps, _ => {})
}

// Generated work is short, and seldom gets as far as this.
test "it agrees as groups tie, pass each other, merge and go out together" with scenarios {
  set_time_limit(120s)

  // Two groups tie, and the older one has the later sheets.
  var steps: List<Step> = [:submit(:d, :c), :submit(:b, :a)]

  // The newer has fewer for a drafter, and then they tie again.
  steps.append([:claim(:pat, :b), :claim(:sam, :d), :hand_in(:pat, :b), :hand_in(:sam, :d)])

  // The older has more left in all, though fewer for a drafter.
  steps.append([:submit(:d, :d), :claim(:sam, :d), :hand_in(:sam, :d), :judge(:sam, :b, false)])

  // Pat holds a sheet in each group, and loses them. Sam keeps the one that he holds.
  steps.append([:claim(:pat, :c), :claim(:pat, :a), :claim_next(:sam), :stand_down(:pat)])

  // Only one of the groups is finished, and then both are.
  steps.append([:work_through(:sam), :accept_the_rest, :submit(:a, :a), :issue_both(:c, :a)])
  steps.push(:work_through(:sam))

  // A new change joins them, and holds them up until it's withdrawn.
  steps.append([:submit(:b, :c), :issue(:d), :withdraw_newest, :issue_both(:d, :b)])

  // A second issue leaves the first one's list alone.
  steps.append([:submit(:c, :a), :work_through(:pat), :issue(:a), :crash])

  compare_after_each(steps, model => {
    expect model.issue_lists.size == 2 and model.revisions == [2, 1, 2, 1]
  })
}

test "it agrees as changes are backed out" with scenarios {
  set_time_limit(120s)

  // The oldest change is accepted on A and drafted on B. Its sheet is held for a later change.
  var steps: List<Step> = [:submit(:a, :b), :submit(:b, :c), :claim(:pat, :a), :withdraw_oldest]
  steps.append([:hand_in(:pat, :a), :judge(:sam, :a, true), :claim(:pat, :b), :hand_in(:pat, :b)])
  steps.append([:submit(:a, :d), :claim(:pat, :a), :withdraw_oldest, :withdraw_oldest])

  // That earlier claim doesn't cover the back-out.
  steps.append([:hand_in(:pat, :a), :accept_the_rest, :crash])

  // The newest is backed out too, and no longer links D.
  steps.append([:withdraw_newest, :submit(:d, :d), :claim(:sam, :a), :leave(:sam)])

  // Both are accepted on A, which completes the newest. The oldest is returned on B, and redone.
  steps.append([:claim(:pat, :a), :hand_in(:pat, :a), :accept_the_rest, :issue(:a)])
  steps.append([:claim(:pat, :b), :hand_in(:pat, :b), :judge(:sam, :b, false)])
  steps.append([:work_through(:pat), :accept_the_rest])

  compare_after_each(steps, model => {
    expect model.rows.is_empty() and model.revisions == [0, 1, 1, 1]
  })
}

// The oldest change is cut off, and brings the one that's begun on B. That defers the one on C and
// D.
fn cut_off_at_once() -> List<Step> {
  [
    :submit(:a, :b),
    :submit(:b, :c),
    :submit(:c, :d),
    :submit(:d, :d),
    :claim(:pat, :b),
    :cut_off_oldest,
  ]
}

test "it agrees on whatever follows a cut-off" (steps: Steps) with scenarios {
  set_time_limit(120s)
  compare_after_each(cut_off_at_once() + steps, _ => {})
}

test "it agrees as cut-offs shrink, end and are lifted" with scenarios {
  set_time_limit(120s)

  // A change on A arrives too late. D is drafted around the deferred change, and goes out first.
  var steps = cut_off_at_once()
  steps.append([
    :submit(:a, :a),
    :claim(:sam, :d),
    :hand_in(:sam, :d),
    :accept_the_rest,
    :issue(:d),
  ])

  // The oldest is backed out, which opens A. The late change is begun there, and stays outside.
  steps.append([:hand_in(:pat, :b), :withdraw_oldest, :claim(:sam, :a), :cut_off(:a), :crash])

  // The rest is finished, and goes out together with work from outside the cut-off.
  steps.append([:work_through(:sam), :accept_the_rest, :submit(:b, :a), :issue_both(:a, :c)])

  // A second cut-off is lifted while a sheet is held, and a third ends by a withdrawal.
  steps.append([:cut_off(:d), :submit(:d, :a), :claim(:pat, :d), :lift, :lift, :claim(:pat, :d)])
  steps.append([:submit(:b, :b), :cut_off_newest, :withdraw_newest])

  compare_after_each(steps, model => {
    expect model.cut_off_rows().is_empty() and model.revisions == [1, 1, 1, 1]
  })
}

test "it agrees as changes gain sheets, inside a cut-off and outside it" with scenarios {
  set_time_limit(120s)

  // A ready change gains a sheet that's held for a later one, which joins their groups.
  var steps: List<Step> = [:submit(:b, :b), :work_through(:pat), :submit(:a, :a), :claim(:sam, :a)]
  steps.append([:add_to_oldest(:a), :add_to_oldest(:a), :hand_in(:sam, :a), :issue(:b), :crash])

  // Once both are cut off, they can gain each other's sheets and no more.
  steps.append([:cut_off_oldest, :add_to_newest(:c), :add_to_newest(:b)])

  // A begun change outside can't gain a closed sheet, and one that isn't begun is deferred by it.
  steps.append([:submit(:c, :c), :claim(:pat, :c), :add_to_newest(:a), :add_to_newest(:d)])
  steps.append([:submit(:d, :d), :add_to_newest(:a), :add_to_newest(:c), :hand_in(:pat, :c)])
  steps.append([:work_through(:pat), :accept_the_rest, :issue_both(:a, :d)])

  // That one is backed out on just the added sheet that was claimed, and gains no more.
  steps.append([:claim(:sam, :a), :release(:sam, :a), :withdraw_newest, :add_to_newest(:d)])
  steps.push(:work_through(:sam))

  compare_after_each(steps, model => {
    expect model.rows.is_empty() and model.revisions == [1, 1, 1, 1]
  })
}

test "it agrees on which sheets can still be corrected" with scenarios {
  set_time_limit(120s)

  // A is named by a change that's withdrawn, and C is added to one and dropped by its back-out.
  var steps: List<Step> = [:correct(:a), :submit(:a, :a), :correct(:a), :withdraw_newest]
  steps.append([:submit(:b, :b), :correct(:c), :add_to_newest(:c), :claim(:pat, :b)])
  steps.append([:release(:pat, :b), :withdraw_newest, :crash, :correct(:a), :correct(:c)])

  // An addition that's refused doesn't name D.
  steps.append([:add_to_newest(:d), :correct(:d), :submit(:d, :d), :work_through(:pat)])

  compare_after_each(steps, model => {
    expect model.rows.is_empty() and model.revisions == [10, 0, 10, 11]
  })
}
