// Reporting that a team couldn't get into a station.
import widgets/dialog
import widgets/toasts
import ../../share/refusal { Reason }
import ../../src/field { Briefing }
import ../../src/reports

pub view RefusalDialog(
  briefing: Briefing,
  station_id: Text,
  name: Text,
  is_checked_in: Bool = false,
  on.close,
) {
  live is_observed = briefing.stations.any(it => it.id == station_id and it.progress is :observed)

  <dialog.Dialog aria-label="Couldn't get in" on.close={on.close()}>
    <h2>"Couldn't get into {name}"</h2>
    if @is_observed {
      <p class="alert warning">
        "A refusal doesn't undo the earlier visit to this station. If your team checked out by mistake, withdraw that report under “Team's reports”."
      </p>
    }
    <form
      on.submit={
        done = if @is_observed {
          "Reported. The station still counts as observed, from the earlier visit."
        } else {
          "Reported. The station doesn't count as observed."
        }

        await Server.reports.report_refusal(briefing.team_id, station_id, is_checked_in, form)
        toasts.show(done)
        await on.close()
      }
    >
      <fieldset name="reason">
        <legend>"What happened?"</legend>
        for reason in Reason.all key reason {
          <label>
            <input type="radio" name="reason" value={reason.name} required/>{reason.label}
          </label>
        }
      </fieldset>
      <label>
        "Details (optional)"
        <textarea name="note"></textarea>
        <small>"Only this team and the coordinator can read them."</small>
      </label>
      <footer>
        <button type="button" on.click={on.close()}>"Cancel"</button>
        <button class="primary">"Send report"</button>
      </footer>
    </form>
  </dialog.Dialog>
}
