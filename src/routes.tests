// Makes generated calls to the real server, and compares it with a model that's written from
// NOTES.md and README.md. The store's rules would all hold if every call were refused, so this
// checks as well that each fair call is accepted, and does what was asked.
import calls { Seen }
import server/scenarios { kill, start, wait }
import ../share/checklist { Work }
import ../share/examples { monday, only }
import ../share/steps { StepDetails }
import ./decisions { Question }
import ./main { play }
import ./scenes { Crew, planned, side_by_side }

type Person = lena | ann | bo
type Pick = Int where 0 <= it <= 5   // A step, counting round again if there are fewer.
type Tens = Int where 1 <= it <= 12  // Tens of minutes.

type Action =
  | start(Pick)
  | finish(Pick)
  | take_back(Pick)
  | start_undo(Pick)
  | finish_undo(Pick)
  | add
  | remove(Pick)
  | move_last(Pick)
  | move_up(Pick)
  | wait_for_all(Pick)
  | wait_for_none(Pick)
  | wait_for(Pick, Pick)
  | lengthen_undo(Pick, Tens)
  | give(Pick, Person)
  | put_off_reopening(Tens)
  | bring_start_forward
  | give_go_ahead(Pick)
  | withdraw_go_ahead
  | retreat
  | complete

// ## The model

type Stage = waiting | doing | done | undoing | undone

// `chosen` has the titles that it waits for, unless that's every one above. `turn` says how many
// had started before it. `runner` is its owner at the retreat, if it was running then.
type Job {
  title: Text,
  owner: Person,
  to_do: Int,
  to_undo: Int,
  chosen: List<Text>? = none,
  stage: Stage = :waiting,
  turn: Int = 0,
  due: Time = (0, 0),
  finish_minute: Int = 0,
  runner: Person? = none,
}

// A scene's clock is always a moment past the minute, and a little further with each call. So this
// is a minute, and how many calls had been accepted.
type Time = (Int, Int)
type Decision = undecided | retreat | complete

// Times are minutes after 9:00.
type Model {
  jobs: List<Job> = [
    Job { title: "Freeze", owner: :ann, to_do: 30, to_undo: 10 },
    Job { title: "Copy", owner: :bo, to_do: 60, to_undo: 40 },
    Job { title: "Switch", owner: :ann, to_do: 75, to_undo: 50 },
    Job { title: "Check", owner: :bo, to_do: 20, to_undo: 5 },
  ],
  minute: Int = 0,
  calls: Int = 0,
  reopening: Int = 240,
  has_go_ahead: Bool = false,
  decision: Decision = :undecided,
}

fn Model.started(self) -> Int { @jobs.count(job => job.stage is not :waiting) }

fn Model.way_back(self) -> Int {
  @jobs.filter(job => job.stage is not :waiting).sum(job => job.to_undo)
}

fn Model.awaited(self, i: Int) -> List<Int> {
  List
    .filled_by(i, above => above)
    .filter(above => @jobs[i].chosen?.has(@jobs[above].title) else true)
}

fn Model.is_ready(self, i: Int) -> Bool {
  @jobs[i].stage is :waiting and @awaited(i).all(above => @jobs[above].stage is :done)
}

// When each job would end. One that's over is given now.
fn Model.ends(self) -> List<Time> {
  var ends = List<Time>()
  now = (@minute, @calls)
  for i, job in @jobs {
    (minute, calls) = @awaited(i).map(above => ends[above]).max() else now
    ends.push(match job.stage {
      :waiting => (minute + job.to_do, calls)
      :doing => max(job.due, now)
      else => now
    })
  }

  ends
}

// A tie doesn't fit, since it's really a moment later.
fn Model.would_cross(self, i: Int) -> Bool {
  ends = @ends()
  any other in 0..@jobs.size {
    (other == i or @jobs[other].stage is :doing)
      and ends[other].0 + @way_back() + @jobs[i].to_undo >= @reopening
  }
}

fn Model.asked_about(self) -> Int? {
  ends = @ends()
  waiting = List.filled_by(@jobs.size, i => i).filter(i => @jobs[i].stage is :waiting)
  by_start = waiting.sorted_by(i => (ends[i].0 - @jobs[i].to_do, ends[i].1))
  (waiting.filter(i => @is_ready(i)) + by_start.first_items(1)).first_where(i => @would_cross(i))
}

// What a job would wait for, after an action that sets it.
fn Model.choice(self, action: Action) -> List<Text>? {
  match action {
    :wait_for(_, pick) => [@jobs[pick % @jobs.size].title]
    :wait_for_none(_) => []
    else => none
  }
}

fn chooses(job: Job, other: Job) -> Bool { job.chosen?.has(other.title) else false }

fn Model.accepts(self, person: Person, action: Action) -> Bool {
  (i, is_lead, is_open) = (position(action, @jobs.size), person is :lena, @decision is :undecided)
  stage = @jobs[i].stage
  may_record = is_lead or @jobs[i].owner == person
  may_plan = is_lead or @started() == 0
  is_over = @decision is :complete or (@decision is :retreat and are_clear(@jobs))
  match action {
    :start(_) => may_record and is_open and @is_ready(i) and (@has_go_ahead or not @would_cross(i))
    :finish(_) => may_record and is_open and stage is :doing
    // A pause of 10 minutes is too long, since it's really a moment more.
    :take_back(_) => may_record
      and is_open
      and stage is :done
      and @minute < @jobs[i].finish_minute + 10
      and every other in 0..@jobs.size {
        @jobs[other].stage is :waiting or not @awaited(other).has(i)
      }
    :start_undo(_) => may_record
      and @decision is :retreat
      and stage is :doing | :done
      and are_clear(@jobs.filter(job => job.turn > @jobs[i].turn))
    :finish_undo(_) => may_record and stage is :undoing
    :add => may_plan and is_open
    :remove(_) | :move_last(_) =>
      may_plan and is_open and stage is :waiting and not @jobs.any(job => chooses(job, @jobs[i]))
    :move_up(_) => may_plan
      and is_open
      and stage is :waiting
      and (i == 0 or (@jobs[i - 1].stage is :waiting and not chooses(@jobs[i], @jobs[i - 1])))
    :wait_for(_, pick) if pick % @jobs.size >= i => false
    :wait_for(_, _) | :wait_for_all(_) | :wait_for_none(_) =>
      may_plan and not is_over and (stage is :waiting or @choice(action) == @jobs[i].chosen)
    :lengthen_undo(_, _) | :give(_, _) => may_plan and not is_over
    :put_off_reopening(tens) => is_lead and not is_over and @reopening + 10 * tens > @minute
    :bring_start_forward => is_lead and not is_over and @started() == 0
    :give_go_ahead(_) => is_lead and is_open and not @has_go_ahead and @asked_about() == i
    :withdraw_go_ahead | :retreat => is_lead and is_open
    :complete => is_lead and is_open and are_done(@jobs)
  }
}

fn are_done(jobs: [Job]) -> Bool { jobs.all(job => job.stage is :done) }
fn are_clear(jobs: [Job]) -> Bool { jobs.all(job => job.stage is :waiting | :undone) }

fn Model.apply(edit self, action: Action) {
  i = position(action, @jobs.size)
  if @ends_go_ahead(action) { @has_go_ahead = false }
  match action {
    :start(_) => {
      @jobs[i].turn = @started()
      @jobs[i].due = (@minute + @jobs[i].to_do, @calls)
      @jobs[i].stage = :doing
    }
    :finish(_) => {
      @jobs[i].finish_minute = @minute
      @jobs[i].stage = :done
    }
    :take_back(_) => @jobs[i].stage = :doing
    :start_undo(_) => @jobs[i].stage = :undoing
    :finish_undo(_) => @jobs[i].stage = :undone
    :add => @jobs.push(Job { title: "Step {@calls}", owner: :bo, to_do: 5, to_undo: 0 })
    :move_up(_) => @jobs.swap(max(i - 1, 0), i)
    :wait_for(_, _) | :wait_for_all(_) | :wait_for_none(_) => @jobs[i].chosen = @choice(action)
    :remove(_) => _ = @jobs.remove(i)
    :move_last(_) => @jobs.push(@jobs.remove(i))
    :lengthen_undo(_, tens) => @jobs[i].to_undo += 10 * tens
    :give(_, owner) => @jobs[i].owner = owner
    :put_off_reopening(tens) => @reopening += 10 * tens
    :give_go_ahead(_) => @has_go_ahead = true
    :bring_start_forward | :withdraw_go_ahead => {}
    :retreat => {
      @decision = :retreat
      for edit job in @jobs {
        if job.stage is :doing { job.runner = job.owner }
      }
    }
    :complete => @decision = :complete
  }

  @calls += 1
}

fn Model.ends_go_ahead(self, action: Action) -> Bool {
  match action {
    :withdraw_go_ahead | :add | :remove(_) | :lengthen_undo(_, _) => true
    :put_off_reopening(_) | :bring_start_forward => true
    :move_last(_) => position(action, @jobs.size) < @jobs.size - 1
    :move_up(_) => position(action, @jobs.size) > 0
    :wait_for(_, _) | :wait_for_all(_) | :wait_for_none(_) =>
      @choice(action) != @jobs[position(action, @jobs.size)].chosen
    :give(_, owner) => owner != @jobs[position(action, @jobs.size)].owner
    :start(_) => not @would_cross(position(action, @jobs.size))
    :finish(_) | :take_back(_) | :start_undo(_) | :finish_undo(_) => false
    :give_go_ahead(_) | :retreat | :complete => false
  }
}

fn position(action: Action, step_count: Int) -> Int {
  match action {
    :start(pick)
      | :finish(pick)
      | :take_back(pick)
      | :start_undo(pick)
      | :finish_undo(pick)
      | :remove(pick)
      | :move_last(pick)
      | :move_up(pick)
      | :wait_for_all(pick)
      | :wait_for_none(pick)
      | :wait_for(pick, _)
      | :lengthen_undo(pick, _)
      | :give(pick, _)
      | :give_go_ahead(pick) => pick % step_count
    else => 0
  }
}

// What would move the work on, if anything would. `which` picks one if several would.
fn Model.whats_due(self, which: Int) -> Action? {
  var choices: List<Action> = [:complete]
  for pick in 0..=5 {
    choices.extend([
      :start(pick),
      :finish(pick),
      :start_undo(pick),
      :finish_undo(pick),
      :give_go_ahead(pick),
    ])
  }

  due = choices.filter(action => @accepts(:lena, action))
  if due.is_empty() { none } else { due[which % due.size] }
}

// ## The server

fn id_of(crew: Crew, person: Person) -> Text {
  [crew.lena_id, crew.ann_id, crew.bo_id][Int(person)]
}

// Returns the reply's status.
fn send(crew: Crew, person: Person, action: Action, new_title: Str) -> Int {
  (id, shown, client) = (crew.id, crew.board(), [crew.lena, crew.ann, crew.bo][Int(person)])
  step = shown.checklist.steps[position(action, shown.checklist.steps.size)]
  reply = match action {
    :start(_) => client.post_call(Server.work.start(id, Seen.of(step)))
    :finish(_) => client.post_call(Server.work.finish(id, step.id))
    :take_back(_) => {
      record = shown.checklist.work.first_where(it => it.step_id == step.id)
      made_up = Work { step_id: step.id, started_at: monday(9, 0), finished_at: monday(9, 0) }
      client.post_call(Server.work.take_back_finish(id, Seen.of(record else made_up)))
    }
    :start_undo(_) => client.post_call(Server.work.start_undo(id, Seen.of(step)))
    :finish_undo(_) => client.post_call(Server.work.finish_undo(id, step.id))
    :add => {
      added = StepDetails { title: new_title, owner_id: crew.bo_id, do_minutes: 5, undo_minutes: 0 }
      client.post_call(Server.plan.add(id, added))
    }
    :remove(_) => client.post_call(Server.plan.remove(id, Seen.of(step)))
    :move_last(_) => client.post_call(Server.plan.move(id, step.id, none))
    :move_up(_) => {
      above = shown.checklist.steps[max(position(action, shown.checklist.steps.size) - 1, 0)]
      client.post_call(Server.plan.move(id, step.id, above.id))
    }
    :wait_for_all(_) => client.post_call(crew.change_seen(step, it => it.waits_for = :all_above))
    :wait_for_none(_) => client.post_call(crew.change_seen(step, it => it.waits_for = :no_step))
    :wait_for(_, pick) => {
      chosen = shown.checklist.steps[pick % shown.checklist.steps.size]
      client.post_call(crew.change_seen(step, it => it.waits_for = only([chosen.id])))
    }
    :lengthen_undo(_, tens) =>
      client.post_call(crew.change_seen(step, it => it.undo_minutes += 10 * tens))
    :give(_, owner) =>
      client.post_call(crew.change_seen(step, it => it.owner_id = id_of(crew, owner)))
    :put_off_reopening(tens) =>
      client.post_call(crew.change_details(it => it.reopens_at += 10m * tens))
    :bring_start_forward => client.post_call(crew.change_details(it => it.starts_at -= 1m))
    :give_go_ahead(_) => {
      asked = Question { step, revision: shown.revision }
      client.post_call(Server.decisions.give_go_ahead(id, Seen.of(asked)))
    }
    :withdraw_go_ahead => client.post_call(Server.decisions.withdraw_go_ahead(id))
    :retreat => client.post_call(Server.decisions.call_retreat(id))
    :complete => client.post_call(Server.decisions.declare_complete(id))
  }

  reply.status()
}

fn try_on_both(crew: Crew, edit model: Model, person: Person, action: Action) {
  // Every call here names a step, so one is always kept.
  if action is :remove(_) and model.jobs.size == 1 { return }

  status = send(crew, person, action, "Step {model.calls}")
  if model.accepts(person, action) {
    expect status == 200
    model.apply(action)
  } else {
    expect status is 400 | 403  // It would be 500 if only a store's rule had stopped it.
  }

  checklist = crew.board().checklist
  expect checklist.steps.map(step => Text(step.details.title)) == model.jobs.map(job => job.title)
  expect checklist.work.size == model.started() and checklist.has_go_ahead == model.has_go_ahead
  expect has_go_ahead_by_log(crew) == model.has_go_ahead
  [summary] = crew.bo.send(Server.changeovers.list()).changeovers else never
  expect summary.turning_point == monday(9, model.reopening - model.way_back())
  started = model.jobs.filter(job => job.stage is not :waiting).sorted_by(job => -job.turn)
  expect checklist.undo_list().map(step => Text(step.details.title))
    == started.map(job => job.title)
  expect checklist.steps_to_stop().map(step => checklist.told_to_stop(step))
    == started
      .filter(job => job.stage is :doing)
      .filter_map(job => job.runner)
      .map(it => id_of(crew, it))
  last_stage = if model.decision is :retreat { Stage.undone } else { Stage.done }
  expect summary.finished == model.jobs.count(job => job.stage == last_stage)
}

// What someone who had only read the log would believe.
fn has_go_ahead_by_log(crew: Crew) -> Bool {
  crew.lines().first_where(line => line.text.contains("go-ahead"))?.text.starts_with("Gave") == true
}

// Calls at random seldom get far, so the lead may first move the work on.
type Turn { moves_on: Bool, pause: Tens?, person: Person, action: Action }

test "the server accepts just what the model does, and a restart loses nothing" (turns: [Turn; 24])
    with scenarios {
  set_time_limit(5m)
  play(() => take_turns(planned(), Model {}, turns))
}

test "it does with steps that run side by side too" (turns: [Turn; 24]) with scenarios {
  set_time_limit(5m)
  jobs: List<Job> = [
    Job { title: "Freeze", owner: :ann, to_do: 30, to_undo: 10 },
    Job { title: "Mail", owner: :ann, to_do: 90, to_undo: 30, chosen: ["Freeze"] },
    Job { title: "Files", owner: :bo, to_do: 40, to_undo: 20, chosen: ["Freeze"] },
    Job { title: "Shares", owner: :bo, to_do: 30, to_undo: 15, chosen: ["Files"] },
    Job { title: "Switch", owner: :ann, to_do: 45, to_undo: 25 },
  ]

  play(() => take_turns(side_by_side(), Model { jobs }, turns))
}

fn take_turns(crew: Crew, take model: Model, turns: [Turn]) {
  for count, turn in turns {
    if turn.moves_on and model.whats_due(position(turn.action, 6)) is some(due) {
      try_on_both(crew, edit model, :lena, due)
    }

    if turn.pause is some(tens) {
      wait(10m * tens, jumps: 1)
      model.minute += 10 * tens
    }

    if count == turns.size / 2 {
      kill()
      start([])
    }

    try_on_both(crew, edit model, turn.person, turn.action)
  }
}

// Few of the runs above get as far as a go-ahead, so these begin with one.
test "the server agrees with the model once the go-ahead has been given" with scenarios {
  action: Action = each(
    :start(0),
    :add,
    :remove(0),
    :move_last(0),
    :move_last(3),
    :move_up(1),
    :wait_for_all(1),
    :wait_for(1, 0),
    :lengthen_undo(0, 1),
    :give(0, :ann),
    :give(0, :bo),
    :put_off_reopening(1),
    :bring_start_forward,
    :give_go_ahead(0),
    :withdraw_go_ahead,
    :retreat,
  )

  play(() => {
    crew = planned()
    var model = Model { minute: 210 }
    wait(210m, jumps: 1)
    try_on_both(crew, edit model, :lena, :give_go_ahead(0))
    expect model.has_go_ahead
    for person in [Person.bo, Person.lena] { try_on_both(crew, edit model, person, action) }
  })
}

// Few of them try a finish soon enough either, so this tries every step after each move.
test "the server agrees with the model on which finishes can be taken back" with scenarios {
  ending: Action = each(:retreat, :complete)
  play(() => {
    crew = planned()
    var model = Model {}
    for pick in 0..4 {
      for action in [Action.start(pick), :finish(pick)] {
        try_on_both(crew, edit model, :lena, action)
        try_taking_back(crew, edit model)
      }
    }

    expect are_done(model.jobs)
    try_on_both(crew, edit model, :lena, ending)
    try_taking_back(crew, edit model)
  })
}

fn try_taking_back(crew: Crew, edit model: Model) {
  for pick in 0..4 {
    for person in Person.all {
      is_fair = model.accepts(person, :take_back(pick))
      try_on_both(crew, edit model, person, :take_back(pick))
      if is_fair { try_on_both(crew, edit model, person, :finish(pick)) }
    }
  }
}

// Nor do many give away a running step, so this does it before a retreat and twice during it.
test "the server agrees with the model on who has to stop a step" with scenarios {
  (first, second, third) = (each(Person.all), each(Person.all), each(Person.all))
  play(() => {
    crew = planned()
    var model = Model {}
    for action in [Action.start(0), :give(0, first), :retreat, :give(0, second), :give(0, third)] {
      try_on_both(crew, edit model, :lena, action)
    }

    for person in [Person.ann, :bo, :lena] { try_on_both(crew, edit model, person, :start_undo(0)) }
  })
}
