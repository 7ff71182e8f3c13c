// Plays generated days against the real server, and compares it with model.tests after each step.
import calls { Edit }
import time
import server/scenarios { wait }
import ../share/mix { Mix, Progress, Tally }
import ./cast { Cast, Observer }
import ./coverage
import ./field { Hold }
import ./main { play }
import ./model { Act, Crew, Model, Site, Who }
import ./moves
import ./reports
import ./setup { Settings }
import ./watch

with scenarios

// Most acts on a station that's picked blindly would be refused, so a step can name one by its
// part.
type Target = suggested | claimed | current | listed(u8)

// These are multiples of 7, so that no silence ties with a limit. position.tests has the tie.
table Pause | minutes: Int {
  brief     | 7
  half      | 49
  long      | 91
}

type Step =
  | act(Who, Act, Target)
  | phone_in(Who, Act, Target)
  | visit(Who, Target)
  | pause(Pause)
  | start_all
  | set_limit(is_short: Bool)

type Day = List<Step> where it.size <= 40

// `ids` has the server's id for each of the model's stations.
data World { cast: Cast, ids: List<Text>, model: Model }

// This follows the table in cast.tests.
fn World.new() -> World {
  cast = Cast()
  kinds = ["Urban", "Urban", "Rural", "Rural", "Remote", "Urban", "Urban", "Rural"]
  sites = List.filled_by(8, spot => Site {
    district: if spot < 5 { "North" } else { "South" },
    kind: kinds[spot],
  })

  crews = ["North", "North", "South"].map(district => Crew { district })
  World { ids: cast.ids.values(), cast, model: Model { sites, crews } }
}

fn World.observer(self, who: Who) -> Observer {
  [copy @cast.ann, copy @cast.bo, copy @cast.cy][Int(who)]
}

fn World.spot(self, who: Who, target: Target) -> Int {
  crew = @model.crew(who)
  wanted = match target {
    :suggested => @model.suggestion(who)
    :claimed => crew.next else return @spot(who, :suggested)
    :current => crew.at else return @spot(who, :claimed)
    :listed(number) => Int(number) % @ids.size
  }

  wanted else 0
}

fn World.take_step(edit self, step: Step) {
  match step {
    :act(who, act, target) => @act(who, act, @spot(who, target), is_phoned_in: false)
    :phone_in(who, act, target) => @act(who, act, @spot(who, target), is_phoned_in: true)
    :visit(who, target) => {
      spot = @spot(who, target)
      for act in [Act.check_in, :check_out] { @act(who, act, spot, is_phoned_in: false) }
    }
    :pause(pause) => {
      wait(1m * pause.minutes)
      @model.now += pause.minutes
    }
    :start_all => {
      @cast.boss.send(Server.watch.start_all())
      @model.start_all()
    }
    :set_limit(is_short) => {
      @model.limit = if is_short { 30 } else { 90 }
      seen = @cast.boss.send(Server.setup.current())
      wanted = Settings { ..seen, silence_minutes: @model.limit }
      _ = @cast.boss.send(Server.setup.update(Edit.of(seen, wanted)))
    }
  }
}

fn World.act(edit self, who: Who, act: Act, spot: Int, is_phoned_in: Bool) {
  shown = @model.crew(who)
  if @model.act(who, act, spot, is_phoned_in) {
    @send(who, act, spot, is_phoned_in, shown)
  } else {
    expect @send(who, act, spot, is_phoned_in, shown) fails e
      and e.kind is :invalid | :forbidden | :not_found
  }
}

// `shown` is what the team's screen would have shown.
fn World.send(self, who: Who, act: Act, spot: Int, is_phoned_in: Bool, shown: Crew) {
  (team, id) = (@observer(who).team, @ids[spot])
  client = if is_phoned_in { copy @cast.boss } else { @observer(who).client }
  match act {
    :claim_next => client.send(Server.moves.claim_next(team, id, shown.next.map(it => @ids[it])))
    :release => client.send(Server.moves.release(team, id))
    :check_in => client.send(Server.moves.check_in(team, id))
    :undo_check_in => client.send(Server.moves.undo_check_in(team, id))
    :check_out => client.send(Server.reports.check_out(team, id))
    :be_refused(reason) =>
      client.send(Server.reports.report_refusal(team, id, shown.at == spot, reason))
    :withdraw(is_first) => {
      number = if is_first { 1 } else { @model.log.count(line => line.who == who) }
      client.send(Server.reports.withdraw(team, number))
    }
    :all_well => client.send(Server.watch.all_well(team))
    :start_duty => client.send(Server.watch.start_duty(team))
    :sign_off => client.send(Server.watch.sign_off(team))
  }
}

// ## Comparing

fn World.compare(self) {
  @compare_mix(@cast.boss.send(Server.coverage.region()), @model.spots())
  @compare_board()
  @compare_log()
  for who in Who.all { @compare_briefing(who) }
}

fn World.progress(self, spot: Int) -> Progress {
  if @model.is_observed(spot) { return :observed }
  if @model.is_unsafe(spot) { return :unsafe }
  if @model.lines(spot).is_empty() { :unvisited } else { :refused }
}

fn World.tally(self, spots: [Int]) -> Tally {
  Tally {
    stations: spots.size,
    observed: spots.count(spot => @progress(spot) is :observed),
    refused: spots.count(spot => @progress(spot) is :refused | :unsafe),
  }
}

fn World.compare_mix(self, mix: Mix, spots: [Int]) {
  expect mix.total == @tally(spots)
  expect mix.kinds.map(row => row.kind)
    == Set.of(spots.map(spot => @model.sites[spot].kind)).into_list()
  for row in mix.kinds {
    expect row.tally == @tally(spots.filter(spot => @model.sites[spot].kind == row.kind))
  }
}

fn World.compare_board(self) {
  board = @cast.boss.send(Server.watch.board())
  longest_first = Who.all.sorted_by(who => -(@model.silent_minutes(who) else 0))
  expect board.map(team => team.id) == longest_first.map(who => @observer(who).team)
  for index, who in longest_first {
    (team, crew) = (board[index], @model.crew(who))
    expect team.silent_minutes == @model.silent_minutes(who)
    expect team.whereabouts.at?.station_id == crew.at.map(spot => @ids[spot])
    expect team.whereabouts.next?.station_id == crew.next.map(spot => @ids[spot])
    expect team.whereabouts.last_heard.map(minute_of) == crew.last_heard
    expect team.whereabouts.due.map(minute_of)
      == crew.quiet_since.map(since => since + @model.limit)
  }
}

// A scene starts at 09:00, and a day's requests take less than a minute in all.
fn minute_of(moment: Moment) -> Int {
  (moment - (time.parse("2027-03-01T09:00:00Z") else panic("that's a time"))).ms() / 60_000
}

fn World.compare_log(self) {
  log = @cast.boss.send(Server.reports.log()).reversed()
  expect log.size == @model.log.size
  for index, line in @model.log {
    entry = log[index]
    expect entry.team_id == @observer(line.who).team and (entry.withdrawn_by is none) == line.stands
    expect entry.station.code == @cast.ids.keys()[line.spot]
    expect line.refusal == match entry.outcome {
      :completed(_) => none
      :refused(reason) => some(reason)
    }
  }
}

fn World.compare_briefing(self, who: Who) {
  briefing = @observer(who).client.send(Server.field.briefing(@observer(who).team))
  expect briefing.suggested_id == @model.suggestion(who).map(spot => @ids[spot])
  in_district = @model.spots().filter(spot => @model.is_in_district(who, spot))
  expect briefing.stations.size == in_district.size
  for spot in in_district {
    expect briefing.stations.first_where(it => it.id == @ids[spot]) is some(listed)
      and listed.progress == @progress(spot)
      and listed.is_unsafe == @model.is_unsafe(spot)
      and listed.hold == @hold(who, spot)
  }
}

fn World.hold(self, who: Who, spot: Int) -> Hold {
  if @model.crew(who).at == spot { return :our_visit }
  if @model.crew(who).next == spot { return :our_next }
  if @model.is_taken(spot) { :taken } else { :free }
}

test "the server agrees with a plain model of claims, coverage, suggestions and silence" (
  day: Day,
) {
  set_time_limit(2m)
  play(() => {
    var world = World()
    for step in day {
      world.take_step(step)
      world.compare()
    }
  })
}
