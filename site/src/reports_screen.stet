// The coordinator's log of every team's reports.
import ../../src/reports
import ./downloads { DownloadButton, download_reports }
import ./layout { Shell }
import ./report_table { ReportTable }

view ReportsScreen() at "/reports" in Shell {
  live entries = await Server.reports.log()

  <title>"Reports"</title>
  <header>
    <hgroup><h1>"Reports"</h1><p>"Every check-out and refused entry, newest first."</p></hgroup>
    if not @entries.is_empty() { <DownloadButton on.click={download_reports(@entries)}/> }
  </header>
  <ReportTable entries={@entries} shows_team={true}/>
}
