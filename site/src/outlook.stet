// The panel at the top of the board, which says how the team stands against the clock.
import locale
import ../../share/checklist { Checklist }
import ../../share/details { Details }
import ../../share/durations { against_reopening, countdown, in_words }
import ../../share/forecast { Crossing, Leg, Status }
import ./server_time
import ./times

// The panel turns amber this long before the team would reach the turning point.
const warning_time = 30m

pub view Outlook(checklist: Checklist, details: Details) {
  match checklist.outcome {
    :undecided => <Undecided checklist={checklist} details={details}/>
    :retreat(called_at) => <Retreat checklist={checklist} details={details} called_at={called_at}/>
    :complete(at) => {
      <section class="outlook" data-tone="good">
        <div>
          <h2>"Changeover complete"</h2>
          <p class="figure">{times.on_day(at)}</p>
          <p>
            "{details.first_department} and {details.second_department} were on one system {against_reopening(at, details.reopens_at)}."
          </p>
        </div>
      </section>
    }
  }
}

view Undecided(checklist: Checklist, details: Details) {
  live turning_point = checklist.turning_point(details.reopens_at)
  live left = @turning_point - server_time.now
  live way_back = details.reopens_at - @turning_point
  live legs = forecast.carrying_on(checklist, details, server_time.now)
  live crossing = forecast.crossing(@legs, details.reopens_at)
  live last_time = forecast.last_time_to_turn_back(@legs, details.reopens_at)
  live is_close = @last_time - server_time.now <= warning_time
  live tone = if @left < 0s { "late" } else if @is_close { "close" } else { "calm" }

  <section class="outlook" data-tone={@tone}>
    <div class="turning-point">
      <h2>"Last time to turn back, as things stand"</h2>
      <p class="figure">{times.on_day(@turning_point)}</p>
      <p class="countdown" role="timer">
        <time>
          if @left < 0s {
            "Passed {countdown(@left)} ago"
          } else if @left < 72h {
            "{countdown(@left)} left"
          } else {
            "{locale.moment_date(@turning_point, :month_and_day)}, in {@left / 24h} days"
          }
        </time>
      </p>
      if checklist.work.is_empty() {
        <p>
          "Nothing has started, so there's nothing to undo. Each step that starts will bring this forward."
        </p>
      } else {
        started = checklist.work.size.with_noun("started step", "started steps")
        <p>"That's the reopening, less {in_words(@way_back)} to undo {started}."</p>
        ends_at = forecast.retreat_ends_at(checklist, server_time.now)
        <p>"A retreat called now would end {against_reopening(ends_at, details.reopens_at)}."</p>
      }
    </div>
    if @legs.last() is some(last) {
      <CarryingOn
        checklist={checklist}
        last={last}
        crossing={@crossing}
        last_time={@last_time}
        reopens_at={details.reopens_at}
        is_past={@left < 0s}
      />
    }
  </section>
}

view CarryingOn(
  checklist: Checklist,
  last: Leg,
  crossing: Crossing?,
  last_time: Moment,
  reopens_at: Moment,
  is_past: Bool,
) {
  live is_finished = checklist.is_all_done()
  live ends_at = last.latest_end

  <div class="carrying-on">
    if crossing is some(ahead) and not is_past {
      <h2>"If you carry on as planned, that becomes"</h2>
      <p class="figure">{times.on_day(ahead.at)}</p>
      <p class="verdict">
        "{step_name(ahead)} would cross it{how_it_crosses(ahead.leg, checklist, reopens_at)}."
      </p>
    } else {
      <h2>"If you carry on as planned"</h2>
      <p class="verdict">
        match crossing {
          some(past) => {
            "{step_name(past)} {how_it_passed(past.leg.slot.status)}{other_end(past.leg, checklist)}."
          }
          none if @is_finished => "Every step is finished."
          none => "No step crosses the turning point."
        }
      </p>
      if crossing is none and not @is_finished {
        <p>
          "Even after the last step, a retreat would end {against_reopening(last.back_at(), reopens_at)}."
        </p>
        if last.slot.status is :waiting {
          <p>"The last time to turn back will then be {times.on_day(last_time)}."</p>
        }
      }
    }
    verb = if @is_finished { "ended" } else { "ends" }
    <p>"The work {verb} {times.on_day(@ends_at)}, {against_reopening(@ends_at, reopens_at)}."</p>
  </div>
}

fn step_name(crossing: Crossing) -> Text {
  "Step {crossing.leg.position + 1}, “{crossing.leg.slot.step.details.title}”,"
}

fn how_it_crosses(leg: Leg, checklist: Checklist, reopens_at: Moment) -> Text {
  if leg.leaves_until(reopens_at) <= leg.slot.starts_at {
    " just by starting{other_end(leg, checklist)}"
  } else if leg.ends_last == leg.position {
    " partway through"
  } else {
    other_end(leg, checklist)
  }
}

table how_it_passed(status: Status) -> Str {
  :waiting => "hadn't started when the turning point passed"
  _        => "crossed the turning point"
}

// Names the step whose end counts, unless that's the crossing step itself.
fn other_end(leg: Leg, checklist: Checklist) -> Text {
  if leg.ends_last == leg.position { return "" }
  title = checklist.steps[leg.ends_last].details.title
  ", with step {leg.ends_last + 1}, “{title}”, running until {times.on_day(leg.latest_end)}"
}

view Retreat(checklist: Checklist, details: Details, called_at: Moment) {
  live ends_at = forecast.retreat_ends_at(checklist, server_time.now)
  live is_over = checklist.phase().is_over()
  live never_started = checklist.steps.size - checklist.work.size

  if checklist.work.is_empty() {
    <section class="outlook" data-tone="calm">
      <div>
        <h2>"Called off"</h2>
        <p class="figure">{times.on_day(called_at)}</p>
        <p>"No step had started, so there was nothing to undo."</p>
      </div>
    </section>
    return
  }

  tone = if @ends_at > details.reopens_at { "late" } else if @is_over { "calm" } else { "retreat" }

  <section class="outlook" data-tone={tone}>
    <div>
      <h2>
        if @is_over { "Everything was undone" } else { "Everything undone by" }
      </h2>
      <p class="figure">{times.on_day(@ends_at)}</p>
      <p class="countdown">{against_reopening(@ends_at, details.reopens_at)}</p>
    </div>
    <div>
      <h2>"Retreat called {times.on_day(called_at)}"</h2>
      <p class="verdict">
        "{checklist.finished_count(:back)} of {checklist.work.size.with_noun("undo job", "undo jobs")} finished."
      </p>
      if @never_started > 0 {
        <p>"{@never_started.with_noun("step", "steps")} never started, and won't now."</p>
      }
    </div>
  </section>
}
