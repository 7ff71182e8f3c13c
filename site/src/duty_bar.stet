// Whether a team is on duty, and when it next has to be in touch.
import icons { Icon }
import locale
import widgets/dialog
import widgets/toasts
import ../../src/field { Briefing }
import ../../src/watch
import ./clock

pub view DutyBar(briefing: Briefing) {
  live team_id = briefing.team_id

  fn sign_off() {
    giving_up = copy briefing.whereabouts.next?.station_id
    detail =
      "Any claim is given up, and the team won't be flagged as silent until it's back on duty."
    if await dialog.confirm(
      "Sign {briefing.team.name} off?",
      detail: detail,
      accept: "Go off duty",
    ) {
      await Server.watch.sign_off(@team_id, giving_up)
    }
  }

  if briefing.whereabouts.due is some(due) {
    <div class="duty" class.overdue={clock.now > due}>
      <Icon name={icons.radio}/>
      <p>
        if clock.now > due {
          <strong>"Overdue"</strong>
          <small>"Word was due by {locale.moment_time(due)}"</small>
        } else {
          <strong>"On duty"</strong>
          <small>"Word due by {locale.moment_time(due)}"</small>
        }
      </p>
      <button
        on.click={
          await Server.watch.all_well(@team_id)
          toasts.show("The board shows that all is well.", kind: :success)
        }
      >
        if briefing.speaks_for_team { "We're OK" } else { "We reached them" }
      </button>
      if briefing.whereabouts.at is none {
        <button class="ghost" on.click={await sign_off()}>"Sign off"</button>
      }
    </div>
  } else {
    <div class="duty">
      <Icon name={icons.moon}/>
      <p><strong>"Off duty"</strong><small>"Nobody is waiting for word"</small></p>
      <button on.click={await Server.watch.start_duty(@team_id)}>"Go on duty"</button>
    </div>
  }
}
