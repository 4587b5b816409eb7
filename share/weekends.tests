// Generated weekends, and a model of one that counts in whole minutes from 9:00. The model is
// written from NOTES.md, and shares no sums with the forecast.
import ./checklist { Checklist, Span }
import ./details { Details }
import ./examples { from_the_top, merger, monday }
import ./forecast { Status }
import ./steps { Step, StepDetails }

// The numbers are small, so that ties are common.
pub type Few = Int where 0 <= it <= 12
pub type Window = Int where 1 <= it <= 90

pub data Estimate { to_do: Few, to_undo: Few } where to_do > 0
pub type Estimates = List<Estimate> where 1 <= it.size <= 6
pub data Plan { estimates: Estimates, start: Few, window: Window }

pub type Event =
  | record_after(Few)  // After that many minutes, the current job is finished or the next started.
  | wait(Few)
  | correct(Few, Estimate)
  | set_clock_back(Few)

type Record { start: Int, end: Int? = none }

// Records are kept in the order that they were made.
pub type Weekend {
  plan: Plan,
  minute: Int = 0,
  done: List<Record> = [],
  undone: List<Record> = [],
  retreat_minute: Int? = none,
}

pub fn Weekend.new(plan: Plan) -> Weekend { Weekend { plan } }

pub fn Weekend.apply(edit self, event: Event) {
  match event {
    :record_after(minutes) => {
      @minute += minutes
      if @retreat_minute is not none {
        record(edit @undone, @done.size, @minute)
      } else if @minute >= @plan.start {
        record(edit @done, @plan.estimates.size, @minute)
      }
    }
    :wait(minutes) => @minute += minutes
    :correct(which, estimate) => @plan.estimates[which % @plan.estimates.size] = estimate
    :set_clock_back(minutes) => @minute -= minutes
  }
}

fn record(edit records: List<Record>, job_count: Int, minute: Int) {
  if records.last() is some(last) and last.end is none {
    records[records.size - 1].end = minute
  } else if records.size < job_count {
    records.push(Record { start: minute })
  }
}

pub fn Weekend.call_retreat(edit self) { @retreat_minute = @minute }

// ## What the model expects

// A job's step's id, its status, its start and its end.
pub type Row = (Text, Status, Moment, Moment)

pub fn Weekend.step_rows(self) -> List<Row> {
  jobs = List.filled_by(@plan.estimates.size, i => (i, Int(@plan.estimates[i].to_do)))
  play_each_minute(jobs, @done, @minute, @plan.start)
}

pub fn Weekend.undo_rows(self) -> List<Row> {
  var jobs = List<(Int, Int)>()
  for i in reverse 0..@done.size { jobs.push((i, @plan.estimates[i].to_undo)) }
  play_each_minute(jobs, @undone, @minute, @minute)
}

// Each job is its step's position and its minutes.
fn play_each_minute(jobs: [(Int, Int)], records: [Record], now: Int, not_before: Int) -> List<Row> {
  var rows = List<Row>(), minute = now
  for i, (position, minutes) in jobs {
    if records.get(i) is some(Record { start, end: some(end) }) {
      rows.push(("{position}", :finished, at(start), at(end)))
      continue
    }

    is_running = i < records.size
    while not is_running and minute < not_before { minute += 1 }
    began = if is_running { records[i].start } else { minute }
    while minute - began < minutes { minute += 1 }
    rows.push(("{position}", if is_running { :running } else { :waiting }, at(began), at(minute)))
  }

  rows
}

pub fn Weekend.last_time_to_turn_back(self) -> Moment { @last_minute_that_fits(@step_rows()) }

// The first step after which there's too little time to undo, and the last minute to turn back.
pub fn Weekend.crossing(self) -> (Int, Moment)? {
  rows = @step_rows()
  var owed = 0
  for position, (_, _, _, ends_at) in rows {
    owed += @plan.estimates[position].to_undo
    if ends_at > at(@reopening() - owed) { return (position, @last_minute_that_fits(rows)) }
  }

  none
}

fn Weekend.last_minute_that_fits(self, rows: [Row]) -> Moment {
  var minute = @reopening()
  loop {
    var owed = 0
    for i, (_, status, starts_at, _) in rows {
      if status is not :waiting or starts_at < at(minute) { owed += @plan.estimates[i].to_undo }
    }

    if minute + owed <= @reopening() { return at(minute) }
    minute -= 1
  }
}

fn Weekend.reopening(self) -> Int { @plan.start + @plan.window }

// ## The same weekend, as the app holds it

fn at(minute: Int) -> Moment { monday(9, minute) }

pub fn Weekend.now(self) -> Moment { at(@minute) }

pub fn Weekend.details(self) -> Details {
  Details { ..merger(), starts_at: at(@plan.start), reopens_at: at(@reopening()) }
}

pub fn Weekend.checklist(self) -> Checklist {
  planned = List.filled_by(@plan.estimates.size, i => {
    Estimate { to_do, to_undo } = @plan.estimates[i]
    Step {
      id: "{i}",
      details: StepDetails {
        title: "Step",
        owner_id: "",
        do_minutes: to_do,
        undo_minutes: to_undo,
      },
    }
  })

  Checklist {
    steps: planned,
    work: from_the_top(planned, @done.map(span_of)),
    undoing: @undone.map(span_of),
    outcome: if @retreat_minute is some(minute) { :retreat(at(minute)) } else { :undecided },
  }
}

fn span_of(made: Record) -> Span {
  Span { started_at: at(made.start), finished_at: made.end.map(at) }
}
