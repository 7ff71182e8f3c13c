// Reporting that a team couldn't get into a station.
import form_state
import widgets/dialog
import widgets/toasts
import ../../share/refusal { Reason }
import ../../src/field { Briefing }
import ../../src/reports

// The details start with `note`. `on.close` is told whether the report was sent.
pub view RefusalDialog(
  briefing: Briefing,
  station_id: Text,
  name: Text,
  is_checked_in: Bool = false,
  note: Text = "",
  on.close: Bool,
) {
  live is_observed = briefing.stations.any(it => it.id == station_id and it.progress is :observed)

  // Unlike a default, this counts as typing, so the page quotes it if it can't be sent.
  task enter_note { await form_state.enter("refusal", "note", note) }

  <dialog.Dialog aria-label="Couldn't get in" on.close={on.close(false)}>
    <h2>"Couldn't get into {name}"</h2>
    if @is_observed {
      <p class="alert warning">
        "A refusal doesn't undo the earlier visit to this station. If your team checked out by mistake, withdraw that report under “Team's reports”."
      </p>
    }
    <form
      id="refusal"
      on.submit={
        done = if @is_observed {
          "Reported. The station still counts as observed, from the earlier visit."
        } else {
          "Reported. The station doesn't count as observed."
        }

        await Server.reports.report_refusal(briefing.team_id, station_id, is_checked_in, form)
        toasts.show(done)
        await on.close(true)
      }
    >
      <fieldset name="reason">
        <legend>"What happened?"</legend>
        for reason in Reason.all key reason {
          <label>
            <input type="radio" name="reason" value={reason.name} required/>{reason.label}
          </label>
        }
      </fieldset>
      <label>
        "Details (optional)"
        <textarea name="note"></textarea>
        <small>"Only this team and the coordinator can read them."</small>
      </label>
      <footer>
        <button type="button" on.click={on.close(false)}>"Cancel"</button>
        <button class="primary">"Send report"</button>
      </footer>
    </form>
  </dialog.Dialog>
}
