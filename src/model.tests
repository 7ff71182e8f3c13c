// A plain model of the brief and of NOTES.md, which shares no code with the server. days.tests
// plays generated days against both.
import ../share/refusal { Reason }

pub type Who = ann | bo | cy

pub type Act =
  | claim_next
  | release
  | check_in
  | undo_check_in
  | check_out
  | be_refused(Reason)
  | withdraw(is_first: Bool)
  | all_well
  | start_duty
  | sign_off

// A station is known by its place in the model's list, which is its `spot`.
pub data Site { district: Text, kind: Text, is_removed: Bool = false }

// What a coordinator last took away from a team.
pub type Trace = was_heading_to(Int) | was_at(Int)

// Times are minutes since the day began, and `quiet_turn` orders those within a minute.
// `is_promoted` says that its one member is a coordinator.
pub data Crew {
  district: Text,
  at: Int? = none,
  next: Int? = none,
  quiet_since: Int? = 0,
  quiet_turn: Int = 0,
  last_heard: Int? = none,
  trace: Trace? = none,
  has_set_out: Bool = false,
  is_promoted: Bool = false,
  is_removed: Bool = false,
}

fn Crew.start_time(edit self, now: Int, turn: Int) { (@quiet_since, @quiet_turn) = (now, turn) }

// `refusal` is none for a completed visit.
pub data Line { who: Who, spot: Int, refusal: Reason?, stands: Bool = true }

// Each step of a day is a `turn`, and is a little later than the one before.
pub data Model {
  sites: List<Site> = [],
  crews: List<Crew> = [],
  log: List<Line> = [],
  now: Int = 0,
  turn: Int = 0,
  limit: Int = 90,
}

pub fn Model.crew(self, who: Who) -> Crew { @crews[Int(who)] }

// Returns whether the act is allowed. If it's phoned in, the coordinator records it for the team.
pub fn Model.act(edit self, who: Who, act: Act, spot: Int, is_phoned_in: Bool) -> Bool {
  var crew = @crew(who)
  by_office = is_phoned_in or crew.is_promoted
  if crew.is_removed { return false }
  if act is :claim_next | :check_in | :be_refused(_) and not @is_in_district(who, spot) {
    return false
  }

  match act {
    :claim_next => {
      if crew.next != spot and @is_taken(spot) { return false }
      crew.next = spot
    }
    :check_in => {
      if crew.at is not none and crew.at != spot { return false }
      crew.at = spot
    }
    :undo_check_in | :check_out => {
      if crew.at != spot { return false }
      crew.at = none
      if act is :check_out { @log.push(Line { who, spot, refusal: none }) }
    }
    :be_refused(reason) => {
      if crew.at == spot { crew.at = none }
      @log.push(Line { who, spot, refusal: reason })
    }
    :withdraw(is_first) => return @withdraw(who, is_first)
    :sign_off => {
      if crew.at is not none or (by_office and @must_be_reached(who)) { return false }
      crew = Crew { ..crew, next: none, quiet_since: none }
    }
    :release | :all_well | :start_duty => {}
  }

  if act is :claim_next | :check_in | :be_refused(_) { crew.has_set_out = true }
  was = @crew(who)
  crew.trace = match act {
    _ if not by_office => none
    :release if was.next == spot => :was_heading_to(spot)
    :undo_check_in => :was_at(spot)
    :claim_next if was.next != spot => none
    :check_in if was.at != spot => none
    :be_refused(_) | :all_well | :sign_off => none
    else => was.trace
  }

  if act is :release | :check_in | :be_refused(_) and crew.next == spot { crew.next = none }
  if act is :claim_next | :check_in | :be_refused(_) | :start_duty and crew.quiet_since is none {
    crew.start_time(@now, @turn)
  }

  if act is :all_well or not by_office {
    crew.last_heard = @now
    crew.has_set_out = true
    if crew.quiet_since is not none { crew.start_time(@now, @turn) }
  }

  @crews[Int(who)] = crew
  true
}

fn Model.must_be_reached(self, who: Who) -> Bool {
  @silent_minutes(who) is not none and @crew(who).has_set_out
}

fn Model.withdraw(edit self, who: Who, is_first: Bool) -> Bool {
  own = range(@log.size).filter(index => @log[index].who == who)
  if own.is_empty() { return false }
  @log[own[if is_first { 0 } else { own.size - 1 }]].stands = false
  true
}

pub fn Model.start_all(edit self) {
  for edit crew in @crews {
    if crew.quiet_since is none { crew.start_time(@now, @turn) }
  }
}

// Returns how many teams were signed off, and those that are still on duty.
pub fn Model.sign_all_off(edit self) -> (Int, List<Who>) {
  were_on_duty = @on_duty()
  for who in were_on_duty { _ = @act(who, :sign_off, 0, is_phoned_in: true) }
  (were_on_duty.size - @on_duty().size, @on_duty())
}

fn Model.on_duty(self) -> List<Who> { @teams().filter(who => @crew(who).quiet_since is not none) }

// ## The coordinator's changes to the plan
// Those that return a Bool say whether they're allowed.

pub fn Model.add_site(edit self, typed: Site) { @sites.push(@spelled(typed)) }

pub fn Model.edit_site(edit self, spot: Int, typed: Site) -> Bool {
  edited = @spelled(typed)
  if @sites[spot].is_removed { return false }
  if edited.district != @sites[spot].district and @is_taken(spot) { return false }
  @sites[spot] = edited
  true
}

pub fn Model.remove_site(edit self, spot: Int) -> Bool {
  if @sites[spot].is_removed or @is_taken(spot) or @log.any(it => it.spot == spot) { return false }
  @sites[spot].is_removed = true
  true
}

pub fn Model.send_crew(edit self, who: Who, typed: Str) -> Bool {
  crew = @crew(who)
  district = known(@districts(), typed) else return false
  if crew.is_removed { return false }
  if district == crew.district { return true }
  if crew.at is not none { return false }
  trace = if crew.next is some(spot) { some(Trace.was_heading_to(spot)) } else { crew.trace }
  @crews[Int(who)] = Crew { ..crew, district, next: none, trace }
  true
}

pub fn Model.remove_crew(edit self, who: Who) -> Bool {
  crew = @crew(who)
  if crew.is_removed or crew.at is not none or @log.any(it => it.who == who) { return false }
  if @must_be_reached(who) { return false }
  @crews[Int(who)] = Crew { ..crew, next: none, is_removed: true }
  true
}

pub fn Model.rename_kind(edit self, name: Str, typed: Str, may_merge: Bool) -> Bool {
  kind = new_name(@kinds(), name, typed, may_merge) else return false
  for edit site in @sites {
    if site.kind == name { site.kind = kind }
  }

  true
}

pub fn Model.rename_district(edit self, name: Str, typed: Str, may_merge: Bool) -> Bool {
  district = new_name(@districts(), name, typed, may_merge) else return false
  for edit site in @sites {
    if site.district == name { site.district = district }
  }

  for edit crew in @crews {
    if crew.district == name { crew.district = district }
  }

  true
}

fn new_name(names: [Text], name: Str, typed: Str, may_merge: Bool) -> Text? {
  if not names.any(it => it == name) { return none }
  other = known(names.filter(it => it != name), typed) else return as_seen(typed)
  if may_merge { other } else { none }
}

// A name as it looks on the page.
fn as_seen(typed: Str) -> Text { typed.replace("\u{a0}", " ").words().list().join(" ") }

fn known(names: [Text], typed: Str) -> Text? {
  names.first_where(name => name.equals_no_case_ascii(as_seen(typed)))
}

fn Model.spelled(self, typed: Site) -> Site {
  Site {
    district: known(@districts(), typed.district) else as_seen(typed.district),
    kind: known(@kinds(), typed.kind) else as_seen(typed.kind),
  }
}

// ## What the mission should show

fn range(size: Size) -> List<Int> { List.filled_by(size, index => index) }

pub fn Model.spots(self) -> List<Int> {
  range(@sites.size).filter(spot => not @sites[spot].is_removed)
}

pub fn Model.teams(self) -> List<Who> {
  Who.all.filter(who => @crews.get(Int(who))?.is_removed == false)
}

pub fn Model.kinds(self) -> List<Text> {
  Set.of(@spots().map(spot => @sites[spot].kind)).into_list()
}

pub fn Model.districts(self) -> List<Text> {
  in_use = @spots().map(spot => @sites[spot].district) + @teams().map(who => @crew(who).district)
  Set.of(in_use).into_list().sorted_by(name => name.lower_ascii())
}

pub fn Model.is_in_district(self, who: Who, spot: Int) -> Bool {
  not @sites[spot].is_removed and @sites[spot].district == @crew(who).district
}

pub fn Model.is_taken(self, spot: Int) -> Bool {
  @crews.any(crew => crew.at == spot or crew.next == spot)
}

pub fn Model.lines(self, spot: Int) -> List<Line> {
  @log.filter(it => it.spot == spot and it.stands)
}

pub fn Model.is_observed(self, spot: Int) -> Bool { @lines(spot).any(it => it.refusal is none) }

pub fn Model.is_unsafe(self, spot: Int) -> Bool { @lines(spot).any(it => it.refusal == :unsafe) }

pub fn Model.is_under_way(self, spot: Int) -> Bool {
  @is_taken(spot) and not @is_observed(spot) and not @is_unsafe(spot)
}

pub const max_sites = 12

// Shares are in these parts of a whole, which are exact for up to `max_sites` stations.
const whole = 27_720

fn Model.share(self, kind: Str, spots: [Int]) -> Int {
  if spots.is_empty() { return 0 }
  whole * spots.count(spot => @sites[spot].kind == kind) / spots.size
}

fn Model.expected(self) -> List<Int> {
  @spots().filter(spot => @is_observed(spot) or @is_under_way(spot))
}

pub fn Model.is_open(self, spot: Int) -> Bool {
  not (@is_taken(spot) or @is_observed(spot) or @is_unsafe(spot))
}

// The open stations in a team's district, the most needed first, if `counted` are those that count.
fn Model.ranked(self, who: Who, counted: [Int]) -> List<Int> {
  open = @spots().filter(spot => @is_in_district(who, spot) and @is_open(spot))
  open.sorted_by(spot => {
    (tries, kind) = (@lines(spot), copy @sites[spot].kind)
    gap = @share(kind, @spots()) - @share(kind, counted)
    (tries.any(it => it.who == who), -gap, not tries.is_empty(), spot)
  })
}

pub fn Model.choices(self, who: Who) -> List<Int> { @ranked(who, @expected()) }

pub fn Model.suggestion(self, who: Who) -> Int? { @choices(who).first() }

// Whether observed stations alone would have suggested another kind.
pub fn Model.has_new_reason(self, who: Who) -> Bool {
  suggested = @suggestion(who) else return false
  by_observed = @ranked(who, @spots().filter(spot => @is_observed(spot)))
  @sites[by_observed[0]].kind != @sites[suggested].kind
}

pub fn Model.open_count(self, kind: Str, district: Str) -> Int {
  @spots().count(spot => {
    @is_open(spot) and @sites[spot].kind == kind and @sites[spot].district == district
  })
}

pub fn Model.points_behind(self, kind: Str) -> Int {
  rounded(@share(kind, @spots())) - rounded(@share(kind, @expected()))
}

fn rounded(share: Int) -> Int { (share * 100 + whole / 2) / whole }

// The teams' names are in the order of their cases.
pub fn Model.movable(self, kind: Str) -> List<Who> {
  @teams().filter(who => {
    @crew(who).quiet_since is not none
      and @silent_minutes(who) is none
      and @open_count(kind, @crew(who).district) == 0
  })
}

pub fn Model.destinations(self, kind: Str) -> List<Text> {
  with_open = @districts().filter(name => @open_count(kind, name) > 0)
  with_open.sorted_by(name => -@open_count(kind, name))[..min(with_open.size, 3)]
}

pub fn Model.needed_kinds(self) -> List<Text> {
  if @expected().is_empty() { return [] }
  @kinds().filter(kind => {
    @points_behind(kind) >= 5
      and not @destinations(kind).is_empty()
      and not @movable(kind).is_empty()
  })
}

pub fn Model.last_reached(self, who: Who) -> Int? {
  @log.last_where(it => it.who == who and it.stands and it.refusal != :out_of_reach)?.spot
}

pub fn Model.silent_minutes(self, who: Who) -> Int? {
  quiet = @now - try @crew(who).quiet_since
  if quiet > @limit { quiet } else { none }
}

// The silent teams, the longest silent first, and then the rest. Ties keep the order of the teams'
// cases, which is that of their names.
pub fn Model.board(self) -> List<Who> {
  silent = @teams().filter(who => @silent_minutes(who) is not none)
  silent.sorted_by(who => @crew(who).quiet_turn) + @teams().filter(who => not silent.has(who))
}
