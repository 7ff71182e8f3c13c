// A coordinator's view of one team, from which they can record what it phones in.
import icons { Icon }
import ../../src/field
import ../../src/teams
import ./call_link { CallLink }
import ./layout { Shell }
import ./team_board { TeamBoard }
import ./team_forms { TeamEditor }

view TeamScreen(id: Text) at "/teams/{id}" in Shell {
  // This is only for coordinators, so it also keeps observers to their own first screen.
  live districts = await Server.teams.districts()
  live briefing = await Server.field.briefing(id)
  var is_editing = false

  <TeamBoard briefing={@briefing}>
    <CallLink phone={@briefing.team.phone}/>
    <button on.click={@is_editing = true}><Icon name={icons.pencil}/>"Edit team"</button>
  </TeamBoard>
  if @is_editing {
    <TeamEditor
      id={id}
      details={@briefing.team}
      districts={@districts}
      on.close={@is_editing = false}
    />
  }
}
