// The list of steps or of undo jobs, each with a bar that shows when it happens.
import icons { Icon }
import locale
import ../../share/durations { in_words }
import ../../share/forecast { Leg, Slot, Status }
import ../../share/steps { Direction }
import ../../src/board { Board }
import ./lookups
import ./scale { Scale }
import ./server_time
import ./step_parts { Instructions, Owner }
import ./times

// The bars share one scale, so those of steps that run together overlap. Each has a tail as long as
// a retreat, from when it and all that start before it have ended. The first step to start whose
// tail passes the reopening is the one that crosses the turning point.
pub view StepTimeline(board: Board, legs: [Leg]) {
  live reopens_at = board.details.reopens_at
  live is_undecided = board.checklist.outcome is :undecided
  live crossing = lookups.crossing_position(board, legs)
  live scale = Scale.fitting(legs.map(leg => leg.slot), @reopens_at)
  live turning_point = board.checklist.turning_point(@reopens_at)
  live last_time = forecast.last_time_to_turn_back(legs, @reopens_at)

  <section class="card timeline" aria-label="Steps">
    <Heading board={board} scale={@scale}>
      <h2>"Steps"</h2>
      <span class="key"><i class="bar"></i>"Doing it"</span>
      if @is_undecided {
        <span class="key"><i class="tail"></i>"A full retreat from there"</span>
        <span class="key turning">
          <i class="line turning-point-line"></i>
          "Last time to turn back, {times.on_day(@turning_point)}"
        </span>
        if @last_time != @turning_point {
          <span class="key turning">
            <i class="line carrying-on-line"></i>"If you carry on, {times.on_day(@last_time)}"
          </span>
        }
      }
    </Heading>
    <ol>
      for position, leg in legs.sorted_by(it => it.position) key leg.slot.step.id {
        and_last = lookups.and_last_to_end(board, leg)
        way_back = "A retreat after this step{and_last} takes {in_words(leg.way_back)}, and ends {times.on_day(leg.back_at())}."
        <li class.crossing={position == @crossing}>
          <Label
            board={board}
            slot={leg.slot}
            position={position}
            direction={:forward}
            remark={if @is_undecided { way_back } else { "" }}
          >
            if position == @crossing {
              <span class="badge warning">"Crosses the turning point"</span>
            }
          </Label>
          <Track board={board} scale={@scale} slot={leg.slot}>
            if @is_undecided {
              <i
                class="tail"
                class.too-long={leg.back_at() > @reopens_at}
                style.left="{@scale.percent(leg.latest_end)}%"
                style.width="{@scale.width(leg.latest_end, leg.back_at())}%"
                data-tip={way_back}
              ></i>
              <Line scale={@scale} at={@turning_point} class="line turning-point-line"/>
              if @last_time != @turning_point {
                <Line scale={@scale} at={@last_time} class="line carrying-on-line"/>
              }
            }
          </Track>
        </li>
      }
    </ol>
  </section>
}

pub view UndoTimeline(board: Board, slots: [Slot]) {
  live scale = Scale.fitting(slots, board.details.reopens_at)

  <section class="card timeline undoing" aria-label="Undo jobs">
    <Heading board={board} scale={@scale}><h2>"Undo jobs"</h2></Heading>
    <ol>
      for i, slot in slots key slot.step.id {
        <li>
          <Label
            board={board}
            slot={slot}
            position={board.checklist.position_started(slots.size - 1 - i)}
            direction={:back}
          />
          <Track board={board} scale={@scale} slot={slot}/>
        </li>
      }
    </ol>
  </section>
}

view Heading(board: Board, scale: Scale, children: view()) {
  <header>
    <div class="row">children()</div>
    <div class="axis" aria-hidden="true">
      if shows_now(board, scale, server_time.now) {
        <Flag class="now" percent={scale.percent(server_time.now)}>"Now"</Flag>
      }
      <Flag class="reopening" percent={scale.percent(board.details.reopens_at)}>
        "Reopens {times.on_day(board.details.reopens_at)}"
      </Flag>
      <Ticks scale={scale}/>
    </div>
  </header>
}

// The first tick of each day names it. One at the very end would have no room for its label.
view Ticks(scale: Scale) {
  live ticks = scale.ticks().filter(at => scale.percent(at) <= 90.0)
  live is_daily = scale.tick_length() >= 24h

  for i, at in @ticks key i {
    <div class="tick" style.left="{scale.percent(at)}%">
      if i == 0 or locale.local_date(at) != locale.local_date(@ticks[i - 1]) {
        <strong>{locale.moment_date(at, :short_weekday)}</strong>
      }
      <small>
        if @is_daily { {locale.moment_date(at, :month_and_day)} } else { {times.time_of_day(at)} }
      </small>
    </div>
  }
}

view Line(scale: Scale, at: Moment, ...i) {
  if scale.has(at) { <i style.left="{scale.percent(at)}%" ...></i> }
}

// A flag flies toward the middle, so that it stays inside the axis.
view Flag(percent: F64, children: view(), ...span) {
  <span class.flipped={percent > 50.0} style.left="{percent}%" ...>children()</span>
}

fn shows_now(board: Board, scale: Scale, now: Moment) -> Bool {
  not board.checklist.phase().is_over() and scale.has(now)
}

view Label(
  board: Board,
  slot: Slot,
  position: Int,
  direction: Direction,
  remark: Str = "",
  children: view(),
) {
  live step = slot.step

  <details>
    <summary>
      <StatusMark status={slot.status} position={position}/>
      <span class="step-name">
        <span>
          <b>
            if direction is :back { "Undo: " } {@step.details.title}
          </b>
          if @step.details.owner_id == board.my_id { <span class="badge primary">"Yours"</span> }
          children()
        </span>
        <span>
          <Owner board={board} step={@step}/>
          <small><time>{times.between(slot.starts_at, slot.ends_at)}</time></small>
        </span>
      </span>
    </summary>
    <Instructions step={@step} direction={:forward}/>
    <Instructions step={@step} direction={:back}/>
    if not remark.is_empty() { <p class="instructions muted">{remark}</p> }
  </details>
}

view StatusMark(status: Status, position: Int) {
  <span
    class="step-number {status.name}"
    role="img"
    aria-label="Step {position + 1}, {status.name}"
  >
    if status is :finished { <Icon name={icons.check}/> } else { "{position + 1}" }
  </span>
}

view Track(board: Board, scale: Scale, slot: Slot, children: view()) {
  <div class="track" aria-hidden="true">
    children()
    <i
      class="bar {slot.status.name}"
      style.left="{scale.percent(slot.starts_at)}%"
      style.width="{scale.width(slot.starts_at, slot.ends_at)}%"
    ></i>
    if shows_now(board, scale, server_time.now) {
      <i class="line now" style.left="{scale.percent(server_time.now)}%"></i>
    }
    <Line scale={scale} at={board.details.reopens_at} class="line reopening"/>
  </div>
}
