// The two departments' people, side by side.
import avatar { Avatar }
import icons { Icon }
import text_search
import widgets/combobox { Option, SearchableSelect }
import widgets/dialog
import widgets/menus { Menu, MenuItem }
import ../../share/details { Side }
import ../../src/board { Board, Teammate }
import ../../src/people { Person }
import ../../src/team

pub view TeamTab(board: Board) {
  if board.allowed.has(:manage_team) {
    <ManagedTeam board={board}/>
  } else {
    <Departments board={board} accounts={none}/>
  }
}

// Only leads and admins may list the accounts, so only this view asks for them.
view ManagedTeam(board: Board) {
  live accounts = Server.people.list()

  <Departments board={board} accounts={@accounts}/>
  <AddPerson board={board} accounts={@accounts else []}/>
}

view Departments(board: Board, accounts: List<Person>?) {
  <div class="departments">
    for side in Side.all key side {
      teammates = board.team.filter(teammate => teammate.side == side)
      <section class="card department-{side.name}">
        <h2>{board.details.department(side)}</h2>
        if teammates.is_empty() { <p class="muted">"Nobody from here is on the team yet."</p> }
        <ul class="list">
          for teammate in teammates {
            <li>
              <Avatar name={teammate.name}/>
              <p>{teammate.name}</p>
              if teammate.id == board.lead_id { <span class="badge primary">"Lead"</span> }
              if accounts is some(everyone) {
                can_lead = everyone.any(it => it.id == teammate.id and it.role is not :engineer)
                <TeammateMenu board={board} teammate={teammate} can_lead={can_lead}/>
              }
            </li>
          }
        </ul>
      </section>
    }
  </div>
}

view TeammateMenu(board: Board, teammate: Teammate, can_lead: Bool) {
  live other_side: Side = if teammate.side is :first { :second } else { :first }

  action hand_over() {
    skip if running

    detail = "From then on, only they can call a retreat."
    if await dialog.confirm("Hand the lead to {teammate.name}?", detail, accept: "Hand over") {
      await Server.team.hand_over(board.id, teammate.id)
    }
  }

  <Menu class="ghost icon small" aria-label="Options for {teammate.name}">
    view label() { <Icon name={icons.ellipsis}/> }
    <MenuItem on.click={Server.team.place(board.id, teammate.id, @other_side)}>
      "Move to {board.details.department(@other_side)}"
    </MenuItem>
    if teammate.id != board.lead_id {
      if can_lead { <MenuItem on.click={hand_over()}>"Make lead"</MenuItem> }
      <MenuItem on.click={Server.team.remove(board.id, teammate.id)}>"Remove from team"</MenuItem>
    }
  </Menu>
}

view AddPerson(board: Board, accounts: [Person]) {
  var search = ""
  live options = accounts
    .filter(person => not person.is_disabled and not board.team.any(it => it.id == person.id))
    .map(person => Option { value: person.id, label: "{person.name} ({person.email})" })
    .filter(option => text_search.contains(option.label, @search))

  <form
    class="card"
    on.submit={
      // allow(unchecked-edit): the form starts blank, and only offers people who aren't on the team.
      await Server.team.place(board.id, form)
      form.reset()
    }
  >
    <h2>"Add someone"</h2>
    <div class="pair">
      <label>
        "Person"
        <SearchableSelect
          name="person_id"
          placeholder="Name or email"
          options={@options}
          on.search={@search = value}
          required
        />
      </label>
      <label>
        "Department"
        <select name="side">
          for side in Side.all key side {
            <option value={side}>{board.details.department(side)}</option>
          }
        </select>
      </label>
    </div>
    <div class="row">
      <button class="primary">"Add to team"</button>
      <p class="muted">
        "If they have no account yet, " <a href="/people">"invite them"</a> " first."
      </p>
    </div>
  </form>
}
