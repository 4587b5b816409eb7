// The first screen lists the changeovers that this person may see.
import icons { Icon }
import ../../src/changeovers { Summary }
import ./details_form { NewChangeover }
import ./layout { Shell }
import ./phase_badge { PhaseBadge }
import ./times

view Home() at "/" in Shell {
  live listing = await Server.changeovers.list()
  var is_adding = false

  <main class="flow">
    <header>
      <h1>"Changeovers"</h1>
      if @listing.may_set_up {
        <button class="primary" on.click={@is_adding = true}>
          <Icon name={icons.plus}/>
          "New changeover"
        </button>
      }
    </header>
    if @listing.changeovers.is_empty() {
      <p class="empty">
        if @listing.may_set_up {
          "Set up a changeover, add both departments' engineers, and list the steps together."
        } else {
          "You aren't on a team yet. Ask your lead to add you. To lead a changeover yourself, ask an admin for the lead role."
        }
      </p>
    }
    <ul class="changeovers">
      for summary in @listing.changeovers { <ChangeoverCard summary={summary}/> }
    </ul>
    if @is_adding { <NewChangeover on.close={@is_adding = false}/> }
  </main>
}

view ChangeoverCard(summary: Summary) {
  live details = summary.details

  (label, moment) = match summary.phase {
    :planning => ("Work starts", @details.starts_at)
    :under_way => ("Last time to turn back, as things stand", summary.turning_point)
    :retreating | :rolled_back | :complete => ("Reopening", @details.reopens_at)
  }

  jobs = if summary.phase is :retreating | :rolled_back {
    summary.total.with_noun("undo job", "undo jobs")
  } else {
    summary.total.with_noun("step", "steps")
  }

  <li class="card">
    <div class="row">
      <h2><a href="/changeovers/{summary.id}">{@details.name}</a></h2>
      <PhaseBadge phase={summary.phase}/>
    </div>
    <p class="muted">
      "{@details.first_department} and {@details.second_department} · led by {summary.lead}"
    </p>
    <p class="eyebrow">{label}</p>
    <p class="when">{times.in_full(moment)}</p>
    if summary.total > 0 {
      <progress aria-label="Progress" value={summary.finished} max={summary.total}></progress>
      <small class="muted">"{summary.finished} of {jobs} finished"</small>
    }
  </li>
}
