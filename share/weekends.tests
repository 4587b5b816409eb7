// Generated weekends, and a model of one that counts in whole minutes from 9:00. The model is
// written from NOTES.md and README.md, and shares no sums with the forecast.
import ./checklist { Checklist, Span, Work }
import ./details { Details }
import ./examples { merger, monday, only }
import ./forecast { Status }
import ./steps { Step, StepDetails }

// The numbers are small, so that ties are common.
pub type Few = Int where 0 <= it <= 12
pub type Window = Int where 1 <= it <= 90

pub data Estimate { to_do: Few, to_undo: Few } where to_do > 0

// `chosen` has a bit for each step above. If it's none, the step waits for them all.
pub data Job { estimate: Estimate, chosen: u8? }
pub type Jobs = List<Job> where 1 <= it.size <= 6
pub data Plan { jobs: Jobs, start: Few, window: Window }

pub type Event =
  // After that many minutes, a running job finishes or a ready one starts.
  | record_after(Few, Few)
  // After that many minutes, a finish is taken back, if any can be.
  | take_back_after(Few, Few)
  | wait(Few)
  | correct(Few, Estimate)
  | set_clock_back(Few)

type Record { position: Int, start: Int, end: Int? = none, taken_back: Int = 0 }

// Records are kept in the order that they were made.
pub type Weekend {
  plan: Plan,
  minute: Int = 0,
  done: List<Record> = [],
  undone: List<Record> = [],
  retreat_minute: Int? = none,
}

pub fn Weekend.new(plan: Plan) -> Weekend { Weekend { plan } }

pub fn Weekend.apply(edit self, event: Event) {
  match event {
    :record_after(minutes, which) => {
      @minute += minutes
      if @retreat_minute is not none { @record_undoing() } else { @record_work(which) }
    }
    :take_back_after(minutes, which) => {
      @minute += minutes
      @take_back(which)
    }
    :wait(minutes) => @minute += minutes
    :correct(which, estimate) => @plan.jobs[which % @plan.jobs.size].estimate = estimate
    :set_clock_back(minutes) => @minute -= minutes
  }
}

fn Weekend.record_work(edit self, which: Int) {
  choices = @positions().filter(i => @is_ready(i) or (@has_started(i) and not @has_finished(i)))
  if choices.is_empty() or @minute < @plan.start { return }
  position = choices[which % choices.size]
  match @done.find_where(it => it.position == position) {
    some(turn) => @done[turn].end = @minute
    none => @done.push(Record { position, start: @minute })
  }
}

fn Weekend.take_back(edit self, which: Int) {
  turns = List.filled_by(@done.size, turn => turn).filter(turn => @can_take_back(turn))
  if turns.is_empty() { return }
  edit record = @done[turns[which % turns.size]]
  record.end = none
  record.taken_back += 1
}

// `turn` says how many had started before that step.
pub fn Weekend.can_take_back(self, turn: Int) -> Bool {
  @retreat_minute is none
    and @done[turn].end is some(end)
    and end - 10 <= @minute <= end + 10
    and not @done.any(other => @awaited(other.position).has(@done[turn].position))
}

fn Weekend.record_undoing(edit self) {
  if @undone.last() is some(last) and last.end is none {
    @undone[@undone.size - 1].end = @minute
  } else if @done.get(@done.size - 1 - @undone.size) is some(next) {
    @undone.push(Record { position: next.position, start: @minute })
  }
}

fn Weekend.positions(self) -> List<Int> { List.filled_by(@plan.jobs.size, i => i) }
fn Weekend.estimate(self, i: Int) -> Estimate { @plan.jobs[i].estimate }
fn Weekend.has_started(self, i: Int) -> Bool { @done.any(it => it.position == i) }

fn Weekend.has_finished(self, i: Int) -> Bool {
  @done.any(it => it.position == i and it.end is not none)
}

fn Weekend.awaited(self, i: Int) -> List<Int> {
  @positions()[..i].filter(above => ((@plan.jobs[i].chosen else 255) >> above) % 2 == 1)
}

pub fn Weekend.is_ready(self, i: Int) -> Bool {
  not @has_started(i) and @awaited(i).all(above => @has_finished(above))
}

pub fn Weekend.call_retreat(edit self) { @retreat_minute = @minute }

// ## What the model expects

// A job's step's id, its status, its start and its end.
pub type Row = (Text, Status, Moment, Moment)

// Plays the rest of the work a minute at a time, and gives the records that would then be there.
fn Weekend.played(self) -> List<Record> {
  var records = copy @done, minute = @minute
  while records.size < @plan.jobs.size or records.any(it => it.end is none) {
    for edit it in records {
      if it.end is none and minute - it.start >= @estimate(it.position).to_do { it.end = minute }
    }

    for i in @positions() {
      is_free =
        @awaited(i).all(above => records.any(it => it.position == above and it.end is not none))
      if is_free and minute >= @plan.start and not records.any(it => it.position == i) {
        records.push(Record { position: i, start: minute })
      }
    }

    minute += 1
  }

  records
}

// They're in the order in which the steps start.
pub fn Weekend.step_rows(self) -> List<Row> {
  @played().map(it => ("{it.position}", @status(it.position), at(it.start), at(it.end else never)))
}

fn Weekend.status(self, i: Int) -> Status {
  if @has_finished(i) { :finished } else if @has_started(i) { :running } else { :waiting }
}

pub fn Weekend.undo_rows(self) -> List<Row> {
  var rows = List<Row>(), minute = @minute
  for i, Record { position, .. } in @done.reversed() {
    if @undone.get(i) is some(Record { start, end: some(end), .. }) {
      rows.push(("{position}", :finished, at(start), at(end)))
      continue
    }

    began = @undone.get(i)?.start else minute
    while minute - began < @estimate(position).to_undo { minute += 1 }
    rows.push(
      ("{position}", if i < @undone.size { :running } else { :waiting }, at(began), at(minute))
    )
  }

  rows
}

pub fn Weekend.last_time_to_turn_back(self) -> Moment { @last_minute_that_fits(@played()) }

// The step that crosses, whether it's another step's end that makes it, and the last minute to turn
// back.
pub fn Weekend.crossing(self) -> (Int, Bool, Moment)? {
  records = @played()
  var owed = 0, latest = Int.min_value()
  for Record { position, end, .. } in records {
    own_end = end else never
    owed += @estimate(position).to_undo
    if max(latest, own_end) + owed > @reopening() {
      return (position, latest > own_end, @last_minute_that_fits(records))
    }

    is_ahead_of_the_clock = @has_finished(position) and own_end > @minute
    if not is_ahead_of_the_clock { latest = max(latest, own_end) }
  }

  none
}

// Whether a step that hasn't started needs a go-ahead, if it starts when it's forecast to.
pub fn Weekend.needs_go_ahead(self, i: Int) -> Bool {
  involved = @played().filter(it => it.position == i or @has_started(it.position))
  owed = involved.sum(it => Int(@estimate(it.position).to_undo))
  involved.any(it => not @has_finished(it.position) and (it.end else never) + owed > @reopening())
}

pub fn Weekend.asked_about(self) -> Int? {
  ready = @positions().filter(i => @is_ready(i))
  next = @played().filter(it => not @has_started(it.position)).first_items(1).map(it => it.position)
  (ready + next).first_where(i => @needs_go_ahead(i))
}

fn Weekend.last_minute_that_fits(self, records: [Record]) -> Moment {
  var minute = @reopening()
  loop {
    var owed = 0
    for Record { position, start, .. } in records {
      if @has_started(position) or start < minute { owed += @estimate(position).to_undo }
    }

    if minute + owed <= @reopening() { return at(minute) }
    minute -= 1
  }
}

fn Weekend.reopening(self) -> Int { @plan.start + @plan.window }

// ## The same weekend, as the app holds it

fn at(minute: Int) -> Moment { monday(9, minute) }

pub fn Weekend.now(self) -> Moment { at(@minute) }

pub fn Weekend.details(self) -> Details {
  Details { ..merger(), starts_at: at(@plan.start), reopens_at: at(@reopening()) }
}

pub fn Weekend.checklist(self) -> Checklist {
  planned = @positions().map(i => {
    Estimate { to_do, to_undo } = @estimate(i)
    Step {
      id: "{i}",
      details: StepDetails {
        title: "Step",
        owner_id: "",
        do_minutes: to_do,
        undo_minutes: to_undo,
        waits_for: if @plan.jobs[i].chosen is none {
          :all_above
        } else {
          only(@awaited(i).map(it => "{it}"))
        },
      },
    }
  })

  Checklist {
    steps: planned,
    work: @done.map(it => Work {
      step_id: "{it.position}",
      started_at: at(it.start),
      finished_at: it.end.map(at),
      taken_back: it.taken_back,
    }),
    undoing: @undone.map(span_of),
    outcome: if @retreat_minute is some(minute) { :retreat(at(minute)) } else { :undecided },
  }
}

fn span_of(made: Record) -> Span {
  Span { started_at: at(made.start), finished_at: made.end.map(at) }
}
