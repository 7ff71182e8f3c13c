// The coordinator's log of every team's reports.
import ../../src/reports
import ./layout { Shell }
import ./report_table { ReportTable }

view ReportsScreen() at "/reports" in Shell {
  live entries = await Server.reports.log()

  <title>"Reports"</title>
  <header>
    <hgroup><h1>"Reports"</h1><p>"Every check-out and refused entry, newest first."</p></hgroup>
  </header>
  <ReportTable entries={@entries} shows_team={true}/>
}
