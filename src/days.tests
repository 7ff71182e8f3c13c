// Plays generated days against the real server, and compares it with model.tests after each step.
import calls { Edit, Seen }
import server/scenarios { TestClient, wait }
import ../share/mix { Mix, Outlook, Progress, Tally }
import ./cast { Observer }
import ./coverage
import ./field { Hold }
import ./importing
import ./main { play }
import ./model { Act, Crew, Model, Site, Who }
import ./moves
import ./needs { MovableTeam, OpenDistrict }
import ./office { edit_settings }
import ./people
import ./reports
import ./roles { Role }
import ./scene_clock { minute_of }
import ./setup
import ./stations
import ./teams
import ./users { id_of, signed_in }
import ./watch { ShownLead, SignOffs }

with scenarios

// Most acts on a station that's picked blindly would be refused, so a step can name one by its
// part.
type Target = suggested | claimed | current | listed(u8)

// These are multiples of 7, so that no silence ties with a limit. position.tests has the tie.
table Pause | minutes: Int {
  brief     | 7
  half      | 49
  long      | 91
}

// With so few names, a change often meets one that's in use, under the same spelling or another.
type Spelling = plain | capitals | padded | doubled_space | no_break_space
type DistrictName = north | south | east
type KindName = urban | rural | remote
data Typed { district: DistrictName, kind: KindName, spelling: Spelling }

fn Typed.site(self) -> Site {
  Site {
    district: spelled("{@district.name} side", @spelling),
    kind: spelled("{@kind.name} area", @spelling),
  }
}

table spelled(name: Str, spelling: Spelling) -> Text {
  _ | :plain          => name
  _ | :capitals       => name.upper_ascii()
  _ | :padded         => " {name} "
  _ | :doubled_space  => name.replace(" ", "  ")
  _ | :no_break_space => name.replace(" ", "\u{a0}")
}

type Change =
  | add(Typed)
  | import_two(Typed, Typed)
  | edit_station(Who, Target, Typed)
  | remove_station(Who, Target)
  | rename_kind(Who, Target, Typed, may_merge: Bool)
  | rename_district(Who, Typed, may_merge: Bool)
  | send_team(Who, Typed)
  | remove_team(Who)
  | switch_role(Who)

type Step =
  | act(Who, Act, Target)
  | phone_in(Who, Act, Target)
  | visit(Who, Target)
  | pause(Pause)
  | change(Change)
  | start_all
  | sign_all_off
  | set_limit(is_short: Bool)

type Day = List<Step> where it.size <= 40

type Plan = List<Typed> where 1 <= it.size <= 8

// `ids` has the server's id for each of the model's stations, and `observers` has one for each
// team.
data World {
  boss: TestClient,
  observers: List<Observer> = [],
  ids: List<Text> = [],
  model: Model = Model {},
}

// Two teams work in the first station's district, and one in the last's.
fn World.new(plan: [Typed]) -> World {
  var world = World { boss: signed_in("admin") }
  for typed in plan { world.change(:add(typed)) }
  for who in Who.all {
    district = copy world.model.sites[if who is :cy { plan.size - 1 } else { 0 }].district
    world.observers.push(Observer(world.boss, who.name, who.name, district))
    world.model.crews.push(Crew { district })
  }

  world
}

fn World.observer(self, who: Who) -> Observer { @observers[Int(who)] }

fn World.spot(self, who: Who, target: Target) -> Int {
  crew = @model.crew(who)
  wanted = match target {
    :suggested => @model.suggestion(who)
    :claimed => crew.next else return @spot(who, :suggested)
    :current => crew.at else return @spot(who, :claimed)
    :listed(number) => Int(number) % @ids.size
  }

  wanted else 0
}

fn World.take_step(edit self, step: Step) {
  wait(1ms)
  @model.turn += 1
  match step {
    :act(who, act, target) => @act(who, act, @spot(who, target), is_phoned_in: false)
    :phone_in(who, act, target) => @act(who, act, @spot(who, target), is_phoned_in: true)
    :visit(who, target) => {
      spot = @spot(who, target)
      for act in [Act.check_in, :check_out] { @act(who, act, spot, is_phoned_in: false) }
    }
    :pause(pause) => {
      wait(1m * pause.minutes)
      @model.now += pause.minutes
    }
    :change(change) => @change(change)
    :start_all => {
      @boss.send(Server.watch.start_all())
      @model.start_all()
    }
    :sign_all_off => {
      (count, left) = @model.sign_all_off()
      expect @boss.send(Server.watch.sign_all_off())
        == SignOffs { count, still_on_duty: left.map(who => Text(who.name)) }
    }
    :set_limit(is_short) => {
      @model.limit = if is_short { 30 } else { 90 }
      edit_settings(@boss, it => { it.silence_minutes = @model.limit })
    }
  }
}

fn World.act(edit self, who: Who, act: Act, spot: Int, is_phoned_in: Bool) {
  shown = @model.crew(who)
  is_allowed = @model.act(who, act, spot, is_phoned_in)
  expect_allowed(is_allowed, () => @send(who, act, spot, is_phoned_in, shown))
}

fn expect_allowed(is_allowed: Bool, call: fn() fails calls.CallError) {
  if is_allowed {
    call()
  } else {
    expect call() fails e and e.kind is :invalid | :forbidden | :not_found
  }
}

// `shown` is what the team's screen would have shown.
fn World.send(self, who: Who, act: Act, spot: Int, is_phoned_in: Bool, shown: Crew) {
  (team, id) = (@observer(who).team, @ids[spot])
  client = if is_phoned_in { copy @boss } else { @observer(who).client }
  shown_claim = shown.next.map(it => @ids[it])
  match act {
    :claim_next => client.send(Server.moves.claim_next(team, id, shown_claim))
    :release => client.send(Server.moves.release(team, id))
    :check_in => client.send(Server.moves.check_in(team, id))
    :undo_check_in => client.send(Server.moves.undo_check_in(team, id))
    :check_out => client.send(Server.reports.check_out(team, id))
    :be_refused(reason) =>
      client.send(Server.reports.report_refusal(team, id, shown.at == spot, reason))
    :withdraw(is_first) => {
      number = if is_first { 1 } else { @model.log.count(line => line.who == who) }
      client.send(Server.reports.withdraw(team, number))
    }
    :all_well => client.send(Server.watch.all_well(team))
    :start_duty => client.send(Server.watch.start_duty(team))
    :sign_off => client.send(Server.watch.sign_off(team, shown_claim))
  }
}

// ## Changing the plan

fn details(spot: Int, site: Site) -> stations.Details {
  stations.Details { code: "S{spot}", name: "S{spot}", district: site.district, kind: site.kind }
}

fn World.team_details(self, who: Who) -> teams.Details {
  teams.Details { name: who.name, district: @model.crew(who).district }
}

fn World.change(edit self, change: Change) {
  match change {
    :add(typed) => if @ids.size < model.max_sites {
      @ids.push(@boss.send(Server.stations.add(details(@ids.size, typed.site()))))
      @model.add_site(typed.site())
    }
    :import_two(one, other) => if @ids.size + 2 <= model.max_sites {
      @import_all([one.site(), other.site()])
    }
    :edit_station(who, target, typed) => {
      spot = @spot(who, target)
      editing = Edit.of(details(spot, @model.sites[spot]), details(spot, typed.site()))
      is_allowed = @model.edit_site(spot, typed.site())
      expect_allowed(is_allowed, () => _ = @boss.send(Server.stations.update(@ids[spot], editing)))
    }
    :remove_station(who, target) => {
      spot = @spot(who, target)
      removing = Server.stations.remove(@ids[spot], Seen.of(details(spot, @model.sites[spot])))
      expect_allowed(@model.remove_site(spot), () => @boss.send(removing))
    }
    :rename_kind(who, target, typed, may_merge) => {
      (name, new_name) = (copy @model.sites[@spot(who, target)].kind, typed.site().kind)
      renaming = Server.setup.rename(:kind, name, new_name, may_merge)
      expect_allowed(@model.rename_kind(name, new_name, may_merge), () => @boss.send(renaming))
    }
    :rename_district(who, typed, may_merge) => {
      (name, new_name) = (@model.crew(who).district, typed.site().district)
      renaming = Server.setup.rename(:district, name, new_name, may_merge)
      expect_allowed(@model.rename_district(name, new_name, may_merge), () => @boss.send(renaming))
    }
    :send_team(who, typed) => {
      (seen, district) = (@team_details(who), typed.site().district)
      sending =
        Server.teams.update(@observer(who).team, Edit.of(seen, teams.Details { ..seen, district }))
      expect_allowed(@model.send_crew(who, district), () => _ = @boss.send(sending))
    }
    :remove_team(who) => {
      removing = Server.teams.remove(@observer(who).team, Seen.of(@team_details(who)))
      expect_allowed(@model.remove_crew(who), () => @boss.send(removing))
    }
    :switch_role(who) => {
      edit crew = @model.crews[Int(who)]
      crew.is_promoted = not crew.is_promoted
      role = if crew.is_promoted { Role.coordinator } else { Role.observer }
      @boss.send(Server.people.set_role(id_of(@boss, who.name), role))
    }
  }
}

fn World.import_all(edit self, sites: [Site]) {
  var sheet = "code,name,district,kind\n"
  for site in sites {
    spot = @model.sites.size
    sheet.add("S{spot},S{spot},{site.district},{site.kind}\n")
    @model.add_site(site)
  }

  expect @boss.send(Server.importing.add_all(sheet)) == sites.size
  listed = @boss.send(Server.stations.list())
  @ids += listed[listed.size - sites.size..].map(it => it.id)
}

// ## Comparing

fn World.compare(self) {
  @compare_mix(@boss.send(Server.coverage.region()), @model.spots())
  @compare_outlook(@boss.send(Server.coverage.outlook()), @model.spots())
  @compare_districts()
  @compare_board()
  @compare_needs()
  @compare_log()
  for who in Who.all { @compare_briefing(who) }
}

fn World.compare_districts(self) {
  districts = @boss.send(Server.coverage.districts())
  expect districts.map(it => it.name) == @model.districts()
  for district in districts {
    @compare_outlook(
      district.outlook,
      @model.spots().filter(spot => @model.sites[spot].district == district.name),
    )
    expect district.team_count
      == @model.teams().count(who => @model.crew(who).district == district.name)
  }
}

fn World.progress(self, spot: Int) -> Progress {
  if @model.is_observed(spot) { return :observed }
  if @model.is_unsafe(spot) { return :unsafe }
  if @model.lines(spot).is_empty() { :unvisited } else { :refused }
}

fn World.tally(self, spots: [Int]) -> Tally {
  Tally {
    stations: spots.size,
    observed: spots.count(spot => @progress(spot) is :observed),
    refused: spots.count(spot => @progress(spot) is :refused | :unsafe),
  }
}

fn World.compare_mix(self, mix: Mix, spots: [Int]) {
  expect mix.total == @tally(spots)
  expect mix.kinds.map(row => row.kind)
    == Set.of(spots.map(spot => @model.sites[spot].kind)).into_list()
  for row in mix.kinds {
    expect row.tally == @tally(spots.filter(spot => @model.sites[spot].kind == row.kind))
  }
}

fn World.compare_outlook(self, outlook: Outlook, spots: [Int]) {
  @compare_mix(outlook.mix, spots)
  @compare_mix(outlook.under_way, spots.filter(spot => @model.is_under_way(spot)))
  expect outlook.expected.total == @expected_tally(spots)
  for row in outlook.mix.kinds {
    expect outlook.expected.tally(row.kind)
      == @expected_tally(spots.filter(spot => @model.sites[spot].kind == row.kind))
  }
}

fn World.expected_tally(self, spots: [Int]) -> Tally {
  Tally {
    stations: spots.size,
    observed: spots.count(spot => @model.is_observed(spot) or @model.is_under_way(spot)),
    refused: @tally(spots.filter(spot => not @model.is_under_way(spot))).refused,
  }
}

fn World.compare_board(self) {
  board = @boss.send(Server.watch.board())
  longest_first = @model.board()
  expect board.map(team => team.id) == longest_first.map(who => @observer(who).team)
  for index, who in longest_first {
    (team, crew) = (board[index], @model.crew(who))
    expect team.silent_minutes == @model.silent_minutes(who)
    expect team.whereabouts.at?.station_id == crew.at.map(spot => @ids[spot])
    expect team.whereabouts.next?.station_id == crew.next.map(spot => @ids[spot])
    expect team.lead == crew.trace.map(trace => match trace {
      :was_heading_to(spot) => ShownLead { name: "S{spot}", had_arrived: false }
      :was_at(spot) => ShownLead { name: "S{spot}", had_arrived: true }
    })

    expect team.whereabouts.last_reported == @model.last_reached(who).map(spot => "S{spot}")

    // A day's requests take less than a minute in all.
    expect team.whereabouts.last_heard.map(minute_of) == crew.last_heard
    expect team.whereabouts.due.map(minute_of)
      == crew.quiet_since.map(since => since + @model.limit)
  }
}

fn World.compare_needs(self) {
  entries = @boss.send(Server.needs.list())
  expect entries.map(it => it.kind) == @model.needed_kinds()
  for need in entries {
    expect need.points_behind == @model.points_behind(need.kind)
    expect need.districts == @model.destinations(need.kind).map(name => OpenDistrict {
      name,
      open_stations: @model.open_count(need.kind, name),
      team_count: @model.teams().count(who => @model.crew(who).district == name),
    })

    expect need.teams == @model.movable(need.kind).map(who => MovableTeam {
      id: @observer(who).team,
      name: who.name,
      district: @model.crew(who).district,
    })
  }
}

fn World.compare_log(self) {
  log = @boss.send(Server.reports.log()).reversed()
  expect log.size == @model.log.size
  for index, line in @model.log {
    entry = log[index]
    expect entry.team_id == @observer(line.who).team and (entry.withdrawn_by is none) == line.stands
    expect entry.station.code == "S{line.spot}"
    expect line.refusal == match entry.outcome {
      :completed(_) => none
      :refused(reason) => some(reason)
    }
  }
}

fn World.compare_briefing(self, who: Who) {
  own = @observer(who).client.send(Server.field.own_briefing())
  expect (own is none) == @model.crew(who).is_removed
  briefing = own else return
  expect briefing.suggested_id == @model.suggestion(who).map(spot => @ids[spot])
  expect briefing.is_swayed == @model.has_new_reason(who)
  in_district = @model.spots().filter(spot => @model.is_in_district(who, spot))
  expect briefing.stations.size == in_district.size
  choices = @model.choices(who).map(spot => @ids[spot])
  expect briefing.stations[..choices.size].map(it => it.id) == choices
  for spot in in_district {
    expect briefing.stations.first_where(it => it.id == @ids[spot]) is some(listed)
      and listed.details == details(spot, @model.sites[spot])
      and listed.progress == @progress(spot)
      and listed.is_unsafe == @model.is_unsafe(spot)
      and listed.hold == @hold(who, spot)
  }
}

fn World.hold(self, who: Who, spot: Int) -> Hold {
  if @model.crew(who).at == spot { return :our_visit }
  if @model.crew(who).next == spot { return :our_next }
  if @model.is_taken(spot) { :taken } else { :free }
}

fn play_day(plan: [Typed], day: [Step]) {
  play(() => {
    var world = World(plan)
    for step in day {
      world.take_step(step)
      world.compare()
    }

    // Every team that's still on duty then goes silent, so that each day has a warning to order.
    world.take_step(:pause(:long))
    world.compare_board()
  })
}

test "the server agrees with a plain model, whatever stations are listed" (plan: Plan, day: Day) {
  set_time_limit(2m)
  play_day(plan, day)
}

// Generated plans are often tiny, so this is the mission in cast.tests, where kinds compete.
fn three_kinds() -> List<Typed> {
  north = [KindName.urban, :urban, :rural, :rural, :remote].map(kind => Typed {
    district: :north,
    kind,
    spelling: :plain,
  })

  south =
    [KindName.urban, :urban, :rural].map(kind => Typed { district: :south, kind, spelling: :plain })
  north + south
}

test "the server agrees with a plain model, on a mission with three kinds" (day: Day) {
  set_time_limit(2m)
  play_day(three_kinds(), day)
}

data Press { act: Act, spot: u8, is_phoned_in: Bool }
type Presses = List<Press> where it.size <= 20

// The screen was drawn before the team claimed its station, and each press is about another.
test "nothing that's pressed on an old screen ends a claim that it didn't show" (
  had_claim: Bool,
  presses: Presses,
) {
  set_time_limit(2m)
  play(() => {
    var world = World(three_kinds())
    if had_claim { world.act(:ann, :claim_next, 0, is_phoned_in: false) }
    (shown, peak) = (world.model.crew(:ann), 4)
    world.act(:ann, :claim_next, peak, is_phoned_in: false)
    for press in presses {
      world.send(:ann, press.act, Int(press.spot) % peak, press.is_phoned_in, shown) catch e {
        expect e.kind is :invalid | :not_found
      }

      expect world.observer(:ann).whereabouts().next?.station_id == world.ids[peak]
    }
  })
}

// Few generated days leave a team silent for long, so here the office sets to work on one that is.
type OfficeStep = record(Act, Target) | change(Change) | start_all | sign_all_off
type OfficeWork = List<OfficeStep> where it.size <= 12

test "whatever the office does short of reaching a silent team, the warning keeps it" (
  is_by_member: Bool,
  work: OfficeWork,
) {
  set_time_limit(2m)
  play(() => {
    var world = World(three_kinds())
    world.take_step(:phone_in(:ann, :claim_next, :suggested))
    world.take_step(:pause(:long))
    if is_by_member { world.change(:switch_role(:ann)) }
    for step in work {
      world.take_step(match step {
        :record(:all_well, _) | :change(:switch_role(:ann)) => continue
        :record(act, target) if is_by_member => :act(:ann, act, target)
        :record(act, target) => :phone_in(:ann, act, target)
        :change(change) => :change(change)
        :start_all => :start_all
        :sign_all_off => :sign_all_off
      })

      world.compare_board()
      board = world.boss.send(Server.watch.board())
      expect board.any(it => it.id == world.observer(:ann).team and it.silent_minutes == 91)
    }
  })
}
