// The warning about teams that have been silent too long.
import icons { Icon }
import locale
import widgets/dialog
import widgets/toasts
import ../../src/watch { WatchedTeam }
import ./call_link { CallLink }
import ./wording { place_text }

pub fn silent_count(teams: [WatchedTeam]) -> Size {
  teams.count(team => team.silent_minutes is not none)
}

pub view SilentTeams(teams: List<WatchedTeam>) {
  live count = silent_count(teams)

  if @count > 0 {
    <div class="silent">
      <h2 role="alert">
        <Icon name={icons.triangle_alert}/>
        "{@count.with_noun("team has", "teams have")} been silent too long"
      </h2>
      <ul class="list">
        for team in teams {
          minutes = team.silent_minutes else continue
          <SilentTeam team={team} minutes={minutes}/>
        }
      </ul>
    </div>
  }
}

view SilentTeam(team: WatchedTeam, minutes: Int) {
  live name = team.details.name

  // This can't be undone, and a row can move just as it's pressed, so the question names the team.
  fn mark_reached() {
    (team_id, asked_name) = (copy team.id, copy @name)
    if await dialog.confirm(
      "Did you reach {asked_name}?",
      detail: "The team will be marked as heard from. This can't be undone.",
      accept: "Yes, we reached them",
    ) {
      await Server.watch.all_well(team_id)
      toasts.show("{asked_name} is marked as heard from.", kind: :success)
    }
  }

  <li>
    <div>
      <p><a href="/teams/{team.id}">{@name}</a>", silent for {locale.duration(1m * minutes)}"</p>
      <small>"{team.details.district} · {place_text(team)}"</small>
    </div>
    <CallLink phone={team.details.phone}/>
    <button aria-label="We reached {@name}" on.click={await mark_reached()}>
      "We reached them"
    </button>
  </li>
}
