// Reporting that a team couldn't get into a station.
import widgets/dialog
import widgets/toasts
import ../../share/refusal { Reason }
import ../../src/reports

pub view RefusalDialog(
  team_id: Text,
  station_id: Text,
  name: Text,
  is_checked_in: Bool = false,
  on.close,
) {
  <dialog.Dialog aria-label="Couldn't get in" on.close={on.close()}>
    <h2>"Couldn't get into {name}"</h2>
    <form
      on.submit={
        await Server.reports.report_refusal(team_id, station_id, is_checked_in, form)
        toasts.show("Reported. The station doesn't count as observed.")
        await on.close()
      }
    >
      <fieldset name="reason">
        <legend>"What happened?"</legend>
        for reason in Reason.all key reason {
          <label>
            <input type="radio" name="reason" value={reason.name} required/>{reason.label}
          </label>
        }
      </fieldset>
      <label>
        "Details (optional)"
        <textarea name="note"></textarea>
        <small>"Only this team and the coordinator can read them."</small>
      </label>
      <footer>
        <button type="button" on.click={on.close()}>"Cancel"</button>
        <button class="primary">"Send report"</button>
      </footer>
    </form>
  </dialog.Dialog>
}
