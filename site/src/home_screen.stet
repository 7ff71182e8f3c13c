// The first screen, which depends on who has signed in.
import icons { Icon }
import ../../src/account
import ../../src/field
import ../../src/setup
import ./call_link { CallLink }
import ./layout { Shell }
import ./overview { Overview }
import ./team_board { TeamBoard }

view HomeScreen() at "/" in Shell {
  live me = await Server.account.me()
  live own_team = await Server.field.own_briefing()

  if @me.is_coordinator {
    <Overview/>
  } else if @own_team is some(briefing) {
    <TeamBoard key={briefing.team_id} briefing={briefing}><CallCoordinator/></TeamBoard>
  } else {
    <div class="empty">
      <Icon name={icons.hourglass}/>
      <h1>"Welcome, {@me.name}"</h1>
      <p>
        "The coordinator hasn't put you on a team yet. This page will change as soon as they do."
      </p>
    </div>
  }
}

view CallCoordinator() {
  live mission = Server.setup.current()

  <CallLink phone={@mission?.phone else ""} label="Call the coordinator"/>
}
