// One changeover, with a tab for each of its parts.
import widgets/tabs
import ../../src/board
import ./board_tab { BoardTab }
import ./layout { Shell }
import ./log_tab { LogTab }
import ./plan_tab { PlanTab }
import ./team_tab { TeamTab }
import ./times

table Tab | label: Str {
  board   | "Board"
  plan    | "Plan"
  team    | "Team"
  log     | "Log"
}

view ChangeoverScreen(id: Text, edit tab: Tab = :board) at "/changeovers/{id}" in Shell {
  live shown = await Server.board.get(id)
  live details = @shown.details

  <title>{@details.name}</title>
  <main class="flow changeover">
    <header>
      <hgroup>
        <h1>{@details.name}</h1>
        <p>
          "{@details.first_department} and {@details.second_department} · "
          "{times.in_full(@details.starts_at)} to {times.in_full(@details.reopens_at)}"
        </p>
      </hgroup>
    </header>
    <tabs.Tabs
      id="parts"
      aria-label="Parts"
      items={Tab.all}
      selected={@tab}
      on.select={@tab = value}
    >
      view label(item) { {item.label} }
    </tabs.Tabs>
    <tabs.Panel id="parts" class="stack">
      match @tab {
        :board => <BoardTab board={@shown}/>
        :plan => <PlanTab board={@shown}/>
        :team => <TeamTab board={@shown}/>
        :log => <LogTab board={@shown}/>
      }
    </tabs.Panel>
  </main>
}
