// A changeover's steps, and how far the team has got with them.
import ./steps { Direction, Step, total_length }

// When a piece of work was recorded as started and as finished.
pub data Span { started_at: Moment, finished_at: Moment? = none }

// What the lead has decided, and when.
pub type Outcome = undecided | retreat(Moment) | complete(Moment)

// `work[i]` is the record of `steps[i]`, and `undoing[i]` is the record of `undo_list()[i]`. So
// there's no way to write down that a step was skipped, or that one was undone out of turn.
pub data Checklist {
  steps: List<Step> = [],
  work: List<Span> = [],
  undoing: List<Span> = [],
  outcome: Outcome = :undecided,
  has_go_ahead: Bool = false,  // The lead has agreed to go past the turning point.
} where undoing.size <= work.size <= steps.size

pub fn Checklist.undo_list(self) -> List<Step> {
  // It holds exactly the steps that were started, in reverse order.
  claim result.size == @work.size
  claim every i in 0..result.size { result[i] == @steps[@work.size - 1 - i] }

  @steps[..@work.size].reversed()
}

// The last time to turn back. A retreat that's called any later won't end by the reopening.
pub fn Checklist.turning_point(self, reopens_at: Moment) -> Moment {
  claim result == reopens_at - 1m * @steps[..@work.size].sum(step => Int(step.details.undo_minutes))

  reopens_at - total_length(@undo_list(), :back)
}

// The next step crosses the turning point if it starts any later. It's none if they've all started.
pub fn Checklist.latest_start(self, reopens_at: Moment) -> Moment? {
  claim (result is none) == (@work.size == @steps.size)
  claim if result is some(start_by) {
    minutes = @steps[@work.size].details.do_minutes
      + @steps[..@work.size + 1].sum(step => Int(step.details.undo_minutes))
    start_by == reopens_at - 1m * minutes
  }

  next = try @steps.get(@work.size)
  @turning_point(reopens_at) - next.length(:back) - next.length(:forward)
}

fn Checklist.spans(self, direction: Direction) -> [Span] {
  match direction {
    :forward => @work
    :back => @undoing
  }
}

pub fn is_running(spans: [Span]) -> Bool { spans.last() is some(span) and span.finished_at is none }

pub fn Checklist.finished_count(self, direction: Direction) -> Int {
  spans = @spans(direction)
  if is_running(spans) { spans.size - 1 } else { spans.size }
}

pub fn Checklist.is_all_done(self) -> Bool {
  not @steps.is_empty() and @finished_count(:forward) == @steps.size
}

// Whether a step was still running when the retreat was called.
pub fn Checklist.was_interrupted(self) -> Bool { @outcome is :retreat(_) and is_running(@work) }

pub type Phase = planning | under_way | retreating | rolled_back | complete

pub fn Checklist.phase(self) -> Phase {
  // The board says "Everything was undone" just when the first step's undo job has finished.
  claim (result is :rolled_back)
    == (@outcome is :retreat(_)
      and (@work.is_empty() or @undoing.get(@work.size - 1)?.finished_at is not none))

  match @outcome {
    :undecided => if @work.is_empty() { :planning } else { :under_way }
    :retreat(_) => if @finished_count(:back) < @work.size { :retreating } else { :rolled_back }
    :complete(_) => :complete
  }
}

pub fn Phase.is_over(self) -> Bool { self is :rolled_back | :complete }
