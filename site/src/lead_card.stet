// The decisions that are open to the lead. Everyone sees them, and only the lead gets the buttons.
import calls
import icons { Icon }
import widgets/dialog
import ../../share/durations { against_reopening }
import ../../share/forecast
import ../../share/steps { Step }
import ../../src/board { Board }
import ../../src/decisions { Question }
import ./lookups
import ./server_time
import ./times

pub view LeadCard(board: Board, work_ends_at: Moment) {
  live is_lead = board.allowed.has(:decide)
  live lead = lookups.lead_name(board)
  live held = forecast.held_step(board.checklist, board.details, server_time.now)

  <section class="card lead" class.needs-decision={@held is not none}>
    <h2 class="eyebrow">
      if @is_lead { "Your call" } else { "{@lead}'s call" }
    </h2>
    if @held is some(leg) {
      and_last = lookups.and_last_to_end(board, leg)
      <p>
        <b>"Go on, or turn back? "</b>
        "After “{leg.slot.step.details.title}”{and_last}, a retreat would end {against_reopening(leg.back_at(), board.details.reopens_at)}."
      </p>
      <GoingOn ends_at={work_ends_at} reopens_at={board.details.reopens_at}/>
      if @is_lead {
        <GoAheadButton
          key={leg.slot.step.id}
          board={board}
          step={leg.slot.step}
          work_ends_at={work_ends_at}
        />
      }
    } else if board.checklist.is_all_done() {
      <p>"Every step is finished. If all is well, the changeover can be declared complete."</p>
      if @is_lead { <CompleteButton board={board}/> }
    } else if board.checklist.has_go_ahead {
      <p>"The team has the go-ahead to pass the turning point."</p>
      if @is_lead {
        <button on.click={await Server.decisions.withdraw_go_ahead(board.id)}>
          "Withdraw the go-ahead"
        </button>
      }
    } else {
      <p>"A retreat stops all forward work, and turns the started steps into undo jobs."</p>
    }
    if @is_lead { <RetreatButton board={board}/> }
  </section>
}

view GoingOn(ends_at: Moment, reopens_at: Moment) {
  live is_late = ends_at > reopens_at

  <p class="going-on" class.alert={@is_late} class.danger={@is_late}>
    <span>
      if @is_late { <b>"Going on would miss the reopening. "</b> }
      "If you go on, the work would end {times.on_day(ends_at)}, {against_reopening(ends_at, reopens_at)}."
    </span>
  </p>
}

// The question is a dialog of its own, so that the end of the work keeps up while it's open.
view GoAheadButton(board: Board, step: Step, work_ends_at: Moment) {
  var asked_about: Text? = none
  live decision = calls.deciding_on(Question { step, revision: board.revision })

  action give() {
    skip if running

    @asked_about = none
    await Server.decisions.give_go_ahead(board.id, @decision.seen)
  }

  <button on.click={@asked_about = step.details.title}>
    <Icon name={icons.arrow_right}/> "Give the go-ahead"
  </button>
  if @asked_about is some(title) {
    <dialog.AlertDialog aria-label="Go past the turning point?" on.close={@asked_about = none}>
      <form on.submit={give()}>
        <h2>"Go past the turning point?"</h2>
        <p>
          "“{title}” and every other step that's left can then start, though a full retreat won't fit afterward. The go-ahead ends if any step, the start, the reopening or the lead changes, or if a step starts that fits without it."
        </p>
        <GoingOn ends_at={work_ends_at} reopens_at={board.details.reopens_at}/>
        <footer>
          <button type="button" on.click={@asked_about = none}>"Cancel"</button>
          <button class="primary">"Go ahead"</button>
        </footer>
      </form>
    </dialog.AlertDialog>
  }
}

view CompleteButton(board: Board) {
  action declare() {
    skip if running

    if await dialog.confirm(
      "Declare the changeover complete?",
      "A retreat can't be called after this.",
      accept: "It's complete",
    ) {
      await Server.decisions.declare_complete(board.id)
    }
  }

  <button class="primary" on.click={declare()}>
    <Icon name={icons.flag}/> "Declare it complete"
  </button>
}

// The question is a dialog of its own, so that its figures keep up with the work while it's open.
view RetreatButton(board: Board) {
  var is_asking = false
  live count = board.checklist.work.size
  live label = if @count == 0 { "Call it off" } else { "Call a retreat" }

  <button class="retreat" on.click={@is_asking = true}><Icon name={icons.undo_2}/> {@label}</button>
  if @is_asking {
    ends_at = forecast.retreat_ends_at(board.checklist, server_time.now)
    <dialog.AlertDialog aria-label={@label} on.close={@is_asking = false}>
      <form on.submit={await Server.decisions.call_retreat(board.id)}>
        <h2>"{@label}?"</h2>
        if @count > 0 {
          <p>
            "Undoing {@count.with_noun("step", "steps")} would take until {times.on_day(ends_at)}, {against_reopening(ends_at, board.details.reopens_at)}."
          </p>
        }
        <p>"No forward step can start after this, and it can't be taken back."</p>
        <footer>
          <button type="button" on.click={@is_asking = false}>"Cancel"</button>
          <button class="danger">"Turn back"</button>
        </footer>
      </form>
    </dialog.AlertDialog>
  }
}
