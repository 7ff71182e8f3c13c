// The coordinator's list of accounts, where people are invited and put on teams.
import icons { Icon }
import extra/data_table
import extra/data_table { DataTable }
import widgets/dialog
import widgets/menus
import widgets/toasts
import ../../src/people { Person }
import ../../src/roles { Role }
import ../../src/teams { ListedTeam }
import ./layout { Field, Shell }

table role_label(role: Role) -> Str {
  :observer    => "Observer"
  :coordinator => "Coordinator"
}

view PeopleScreen() at "/people" in Shell {
  live everyone = await Server.people.list()
  live all_teams = await Server.teams.list()
  var is_inviting = false

  live columns = [
    data_table.column("name", "Name", also_shows: ["email"]),
    data_table.column("role", "Role"),
    data_table.column("team_id", "Team", searchable: false),
    data_table.actions_column("More"),
  ]
  live table = data_table.table(@everyone, person => person.id, @columns, default_sort: "name")

  <title>"People"</title>
  <header>
    <hgroup>
      <h1>"People"</h1>
      <p>
        "Anyone can join, but sees nothing until you put them on a team. Go by their email address, since they choose their own name."
      </p>
    </hgroup>
    <button class="primary" on.click={@is_inviting = true}>
      <Icon name={icons.mail}/>"Invite someone"
    </button>
  </header>
  <DataTable table={@table} label="People">
    view cell(person, field) {
      match field {
        "name" => <div class="two-lines">{person.name}<small>{person.email}</small></div>
        "role" => <RoleCell person={person}/>
        "team_id" => if not person.is_disabled {
          <TeamPicker person={person} choices={@all_teams}/>
        }
        else => if person.may_change { <PersonMenu person={person}/> }
      }
    }
  </DataTable>
  if @is_inviting {
    <InviteDialog choices={@all_teams} on.close={@is_inviting = false}/>
  }
}

view RoleCell(person: Person) {
  <span class="row">
    {role_label(person.role)}
    if person.is_disabled {
      <span class="badge danger">"Disabled"</span>
    } else if person.is_invited {
      <span class="badge">"Invited"</span>
    } else if person.role is :observer and person.team_id is none {
      <span class="badge warning">"Waiting for a team"</span>
    }
  </span>
}

view TeamPicker(person: Person, choices: List<ListedTeam>) {
  live current = choices.first_where(team => team.id == person.team_id)

  <menus.Select class="small" aria-label="Team of {person.email}">
    view label() { {@current?.details.name else "No team"} }
    <menus.Option
      selected={@current is none}
      on.click={await Server.people.set_team(person.id, none)}
    >
      "No team"
    </menus.Option>
    for team in choices {
      <menus.Option
        selected={team.id == person.team_id}
        on.click={await Server.people.set_team(person.id, team.id)}
      >
        "{team.details.name} ({team.details.district})"
      </menus.Option>
    }
  </menus.Select>
}

view PersonMenu(person: Person) {
  fn promote() {
    detail = "They'll see where every team is, and can demote or disable you."
    if await dialog.confirm(
      "Make {person.email} a coordinator?",
      detail: detail,
      accept: "Make coordinator",
    ) {
      await Server.people.set_role(person.id, :coordinator)
    }
  }

  <menus.Menu class="ghost icon small" aria-label="More for {person.email}">
    view label() { <Icon name={icons.ellipsis}/> }
    if person.role is :observer {
      <menus.MenuItem on.click={await promote()}>"Make coordinator…"</menus.MenuItem>
    } else {
      <menus.MenuItem on.click={await Server.people.set_role(person.id, :observer)}>
        "Make observer"
      </menus.MenuItem>
    }
    <menus.MenuItem on.click={await Server.people.set_disabled(person.id, not person.is_disabled)}>
      if person.is_disabled { "Enable account" } else { "Disable account" }
    </menus.MenuItem>
    if person.is_invited {
      <menus.MenuItem on.click={await Server.people.withdraw(person.id)}>
        "Withdraw invitation"
      </menus.MenuItem>
    }
  </menus.Menu>
}

view InviteDialog(choices: List<ListedTeam>, on.close) {
  <dialog.Dialog aria-label="Invite someone" on.close={on.close()}>
    <h2>"Invite someone"</h2>
    <form
      on.submit={
        await Server.people.invite(form)
        toasts.show("The invitation is on its way.", kind: :success)
        await on.close()
      }
    >
      <Field label="Their name" name="name" required autocomplete="off" autofocus/>
      <Field label="Their email" name="email" type="email" required autocomplete="off"/>
      <div class="field-pair">
        <label>
          "Their role"
          <select name="role">
            for role in Role.all key role { <option value={role}>{role_label(role)}</option> }
          </select>
        </label>
        <label>
          "Their team"
          <select name="team_id">
            <option value="">"No team"</option>
            for team in choices { <option value={team.id}>{team.details.name}</option> }
          </select>
        </label>
      </div>
      <p class="muted">"A coordinator sees where every team is, and can demote or disable you."</p>
      <footer>
        <button type="button" on.click={on.close()}>"Cancel"</button>
        <button class="primary">"Invite"</button>
      </footer>
    </form>
  </dialog.Dialog>
}
