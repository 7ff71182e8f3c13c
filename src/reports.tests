import calls { Seen }
import csv
import tasks
import test_tabs { css }
import server/scenarios { kill, start, wait }
import ./cast { Cast }
import ./main { play }
import ./screens { column, team_names }
import ./teams

with scenarios

const not_there = "The team isn't checked in there. A teammate may have checked out already."

// Returns each station's progress, for those that have any.
fn progress_made(cast: Cast) -> List<Text> {
  listed = cast.boss.send(Server.stations.list()).filter(it => it.progress is not :unvisited)
  listed.map(it => "{it.details.name} {it.progress.name}")
}

test "a station is observed once a team checks out, and not before" {
  play(() => {
    cast = Cast()
    (ann, mill) = (cast.ann, cast.id("Mill"))
    checking_out = Server.reports.check_out(ann.team, mill, "Long queue")
    expect ann.client.send(checking_out) fails e and e.message == not_there
    ann.check_in(mill)
    expect progress_made(cast).is_empty()
    wait(40m)
    ann.client.send(checking_out)
    expect progress_made(cast) == ["Mill observed"] and ann.route() == "- > -"

    [entry] = ann.client.send(Server.reports.of_team(ann.team)) else panic("there should be one")
    expect entry.outcome is :completed(arrived) and 40m <= entry.at - arrived < 41m
    expect entry.note == "Long queue" and entry.author == "ann"
    expect ann.client.send(checking_out) fails e and e.message == not_there
  })
}

test "a refused entry isn't observed, and frees the station, whether or not they checked in" {
  play(() => {
    cast = Cast()
    (ann, mill) = (cast.ann, cast.id("Mill"))
    ann.claim_next(mill)
    if each(true, false) { ann.check_in(mill) }
    ann.refused_at(mill)
    expect ann.client.send(Server.reports.check_out(ann.team, mill)) fails e
      and e.message == not_there
    expect progress_made(cast) == ["Mill refused"] and ann.route() == "- > -"
    cast.bo.claim_next(mill)
  })
}

test "a refusal neither blocks a later visit nor undoes an earlier one" {
  play(() => {
    cast = Cast()
    cast.ann.refused_at(cast.id("Mill"), :unsafe)
    expect progress_made(cast) == ["Mill unsafe"]
    cast.bo.observe(cast.id("Mill"))
    cast.ann.refused_at(cast.id("Mill"))
    expect progress_made(cast) == ["Mill observed"]
  })
}

test "someone who reports a refusal is told if a teammate has just checked out" {
  play(() => {
    cast = Cast()
    cast.ann.observe(cast.id("Mill"))
    late = Server.reports.report_refusal(cast.ann.team, cast.id("Mill"), true, :turned_away)
    expect cast.ann.client.send(late) fails e and e.message == not_there
  })
}

test "when a check-in is ended from three screens at once, it gives one report" {
  play(() => {
    cast = Cast()
    (ann, mill) = (cast.ann, cast.id("Mill"))
    ann.check_in(mill)
    simulate(only: [], () => {
      replies = tasks.map_index(3, i => match i {
        0 => ann.client.post_call(Server.reports.check_out(ann.team, mill))
        1 => cast.boss.post_call(Server.reports.check_out(ann.team, mill))
        else => ann.client.post_call(Server.reports.report_refusal(ann.team, mill, true, :closed))
      })

      expect replies.count(reply => reply.status() == 200) == 1
      expect replies.count(reply => reply.contains("isn't checked in there")) == 2
      expect cast.boss.send(Server.reports.log()).size == 1 and ann.route() == "- > -"
      expect progress_made(cast)
        == [if replies[2].status() == 200 { "Mill refused" } else { "Mill observed" }]
    })
  })
}

test "a withdrawn report stays in the log, and a station stays observed while another stands" {
  play(() => {
    cast = Cast()
    (ann, bo) = (cast.ann, cast.bo)
    ann.observe(cast.id("Mill"))
    wait(1m)
    bo.observe(cast.id("Mill"))
    expect bo.client.send(Server.reports.withdraw(ann.team, 1)) fails e and e.kind is :forbidden
    ann.client.send(Server.reports.withdraw(ann.team, 1))
    expect progress_made(cast) == ["Mill observed"]
    cast.boss.send(Server.reports.withdraw(bo.team, 1))
    expect progress_made(cast).is_empty()
    log = cast.boss.send(Server.reports.log()).map(it => "{it.team}: {it.withdrawn_by else ""}")
    expect log == ["Bravo: Coordinator", "Alpha: ann"]
  })
}

test "a refusal is saved once, even if it's sent again after the server is killed" {
  play(() => {
    cast = Cast()
    same_call = cast.ann.client.with_header("idempotency-key", "k1")
    refusal = Server.reports.report_refusal(cast.ann.team, cast.id("Mill"), false, :closed)
    same_call.send(refusal)
    kill()
    start([])
    same_call.send(refusal)
    expect cast.boss.send(Server.reports.log()).size == 1
  })
}

test "a station or a team that's in the log can't be removed" {
  play(() => {
    cast = Cast()
    cast.ann.refused_at(cast.id("Mill"))
    mill = stations.Details { code: "Mill", name: "Mill", district: "North", kind: "Rural" }
    expect cast.boss.send(Server.stations.remove(cast.id("Mill"), Seen.of(mill))) fails e
      and e.message == "A team has reported on that station, so it has to stay on the list."
    alpha = teams.Details { name: "Alpha", district: "North" }
    expect cast.boss.send(Server.teams.remove(cast.ann.team, Seen.of(alpha))) fails e
      and e.message == "That team has made reports, so it can't be removed. Sign it off instead."
  })
}

// ## Through the page

test "a team sees and withdraws its own reports, and the coordinator sees everyone's"
    with test_tabs {
  play(() => {
    cast = Cast()
    cast.ann.check_in(cast.id("Mill"))
    wait(25m)
    cast.ann.client.send(Server.reports.check_out(cast.ann.team, cast.id("Mill"), "Calm"))
    cast.bo.refused_at(cast.id("Peak"), :out_of_reach)
    cast.ann.observe(cast.id("Hall"))

    tab = cast.ann.client.open_tab("/")
    tab.click("Team's reports")
    expect tab.texts(css("tbody tr > :first-child small")) == ["Urban · Hall", "Rural · Mill"]
    tab.click("Withdraw Alpha's report on Hall")
    tab.click("Withdraw report")
    expect tab.texts(css(".mix small")) == ["0 of 4 observed", "1 of 3 observed", "0 of 1 observed"]

    office = cast.boss.open_tab("/reports")
    expect team_names(office) == ["Alpha", "Bravo", "Alpha"]
    expect office.texts(css("tbody .status")) == ["Withdrawn", "Couldn't get in", "Observed"]
    expect office.texts(css("tbody .status + small"))
      == ["Stayed 0 min. Withdrawn by ann", "Couldn't get there", "Stayed 25 min"]
    expect column(office, 5) == ["", "", "Calm"]

    office.click("Download")
    rows = csv.rows(office.downloads()[0].text(), ',')
    expect rows.map(row => "{row[1]}|{row[4]}|{row[5]}|{row[9]}|{row[10]}") == [
      "name|team|outcome|withdrawn by|notes",
      "Hall|Alpha|Withdrawn|ann|",
      "Peak|Bravo|Couldn't get there||",
      "Mill|Alpha|Observed||Calm",
    ]

    office.visit("/stations?filter=progress:observed,progress:refused")
    expect column(office, 2) == ["Mill", "Peak"]
      and column(office, 5) == ["Observed", "Entry refused"]
  })
}
