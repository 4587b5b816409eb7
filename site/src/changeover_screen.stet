// One changeover, with a tab for each of its parts.
import icons { Icon }
import tab as browser_tab
import widgets/tabs
import ../../src/board { Board }
import ./board_tab { BoardTab }
import ./details_form { DetailsEditor, NewChangeover }
import ./layout { Shell }
import ./log_tab { LogTab }
import ./lookups
import ./phase_badge { PhaseBadge }
import ./plan_tab { PlanTab }
import ./team_tab { TeamTab }
import ./times

table Tab | label: Str {
  board   | "Board"
  plan    | "Plan"
  team    | "Team"
  log     | "Log"
}

view ChangeoverScreen(id: Text, edit tab: Tab = :board) at "/changeovers/{id}" in Shell {
  live shown = await Server.board.get(id)
  live details = @shown.details
  live phase = @shown.checklist.phase()

  // An engineer is usually in another window, and should still see a retreat in this tab's title.
  task watch_while_hidden {
    run while not browser_tab.visible and not @phase.is_over()

    loop {
      await sleep(15s)
      Server.refresh()
    }
  }

  <title>
    {if @phase is :retreating { "RETREAT · {@details.name}" } else { "{@details.name}" }}
  </title>
  <main class="flow changeover">
    <header>
      <hgroup>
        <h1>{@details.name} <PhaseBadge phase={@phase}/></h1>
        <p>
          "{@details.first_department} and {@details.second_department} · "
          "{times.in_full(@details.starts_at)} to {times.in_full(@details.reopens_at)}"
        </p>
      </hgroup>
      <HeaderButtons board={@shown}/>
    </header>
    if @phase is :retreating {
      <p class="alert danger" role="alert">
        "A retreat has been called. Stop all forward work, and follow the undo jobs on the board."
      </p>
    }
    if not @phase.is_over() { <NoLeadWarning board={@shown}/> }
    <tabs.Tabs
      id="parts"
      aria-label="Parts"
      items={Tab.all}
      selected={@tab}
      on.select={@tab = value}
    >
      view label(item) { {item.label} }
    </tabs.Tabs>
    <tabs.Panel id="parts" class="stack">
      match @tab {
        :board => <BoardTab board={@shown}/>
        :plan => <PlanTab board={@shown}/>
        :team => <TeamTab board={@shown}/>
        :log => <LogTab board={@shown}/>
      }
    </tabs.Panel>
  </main>
}

view NoLeadWarning(board: Board) {
  live is_shut_out = Server.board.lead_is_shut_out(board.id)
  live lead = lookups.lead_name(board)

  if @is_shut_out == true {
    <p class="alert danger" role="alert">
      <span>
        <b>"Nobody can call a retreat until an admin hands the lead on. "</b>
        "{@lead} is the lead, but has been disabled or has lost that role."
        if board.checklist.outcome is :retreat(_) { " The retreat that's under way carries on." }
      </span>
    </p>
  }
}

view HeaderButtons(board: Board) {
  var is_editing = false
  var is_copying = false

  if board.allowed.has(:decide) and not board.checklist.phase().is_over() {
    <button class="ghost" on.click={@is_editing = true}>
      <Icon name={icons.calendar_clock}/> "Name and times"
    </button>
  }
  if board.may_copy {
    <button class="ghost" on.click={@is_copying = true}>
      <Icon name={icons.copy_plus}/> "Use again"
    </button>
  }
  if @is_editing {
    <DetailsEditor board={board} on.close={@is_editing = false}/>
  }
  if @is_copying {
    <NewChangeover original={copy board} on.close={@is_copying = false}/>
  }
}
