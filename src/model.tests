// Plays generated days against the real server, and compares it after each step with a plain model
// of the brief. The model shares no code with the server.
import server/scenarios
import ./cast { Cast, Observer }
import ./main { play }
import ./moves
import ./reports
import ./coverage
import ./field

with scenarios

type Who = ann | bo | cy
type Act = claim_next | release | check_in | check_out | visit | be_refused | withdraw_last
type Spot = Int where 0 <= it < 8
data Step { who: Who, act: Act, spot: Spot }
type Day = List<Step> where it.size <= 25

// These follow the table in cast.tests.
const names: List<Text> = ["School", "Hall", "Mill", "Farm", "Peak", "Library", "Depot", "Barn"]
const kinds: List<Text> = ["Urban", "Urban", "Rural", "Rural", "Remote", "Urban", "Urban", "Rural"]

fn is_in_district(who: Who, spot: Int) -> Bool { (spot >= 5) == (who is :cy) }

data Line { who: Who, spot: Int, got_in: Bool, stands: Bool = true }

// `at` and `next` have an item for each team.
data Model { at: List<Int?>, next: List<Int?>, log: List<Line> = [] }

// Returns whether the step is allowed.
fn Model.apply(edit self, step: Step) -> Bool {
  Step { who, act, spot } = step
  team = Int(who)
  if act is :claim_next | :check_in | :visit | :be_refused and not is_in_district(who, spot) {
    return false
  }

  match act {
    :claim_next => {
      if @next[team] != spot and @is_taken(spot) { return false }
      @next[team] = spot
    }
    :release => if @next[team] == spot { @next[team] = none }
    :check_in => {
      if @at[team] is not none and @at[team] != spot { return false }
      @at[team] = spot
      _ = @apply(Step { ..step, act: :release })
    }
    :check_out => {
      if @at[team] != spot { return false }
      @at[team] = none
      @log.push(Line { who, spot, got_in: true })
    }
    :visit =>
      return @apply(Step { ..step, act: :check_in }) and @apply(Step { ..step, act: :check_out })
    :be_refused => {
      if @at[team] == spot { @at[team] = none }
      _ = @apply(Step { ..step, act: :release })
      @log.push(Line { who, spot, got_in: false })
    }
    :withdraw_last => {
      last = @log.find_last_where(line => line.who == who) else return false
      @log[last].stands = false
    }
  }

  true
}

fn Model.is_taken(self, spot: Int) -> Bool { @at.has(spot) or @next.has(spot) }

fn Model.lines(self, spot: Int) -> List<Line> { @log.filter(it => it.spot == spot and it.stands) }

fn Model.observed(self) -> List<Int> { spots().filter(spot => @lines(spot).any(it => it.got_in)) }

fn spots() -> List<Int> { List.filled_by(8, spot => spot) }

// A kind's share of all stations less its share of those observed, in 840ths, which are exact for
// up to eight stations.
fn Model.gap(self, kind: Str) -> Int {
  seen = @observed()
  of_seen = if seen.is_empty() {
    0
  } else {
    840 * seen.count(spot => kinds[spot] == kind) / seen.size
  }

  840 * kinds.count(it => it == kind) / 8 - of_seen
}

fn Model.suggestion(self, who: Who) -> Int? {
  open = spots()
    .filter(spot => is_in_district(who, spot) and not @is_taken(spot) and not @observed().has(spot))
  open.min_by(spot => {
    (@lines(spot).any(it => it.who == who), -@gap(kinds[spot]), not @lines(spot).is_empty(), spot)
  })
}

fn observer(cast: Cast, who: Who) -> Observer {
  [copy cast.ann, copy cast.bo, copy cast.cy][Int(who)]
}

fn send(cast: Cast, step: Step) {
  (actor, id) = (observer(cast, step.who), cast.id(names[step.spot]))
  (client, team) = (actor.client, actor.team)
  match step.act {
    :claim_next =>
      client.send(Server.moves.claim_next(team, id, actor.whereabouts().next?.station_id))
    :release => client.send(Server.moves.release(team, id))
    :check_in => actor.check_in(id)
    :check_out => client.send(Server.reports.check_out(team, id))
    :visit => actor.observe(id)
    :be_refused => actor.refused_at(id)
    :withdraw_last =>
      client.send(Server.reports.withdraw(team, client.send(Server.reports.of_team(team)).size))
  }
}

fn compare(cast: Cast, model: Model) {
  region = cast.boss.send(Server.coverage.region())
  for kind in kinds {
    expect region.tally(kind).observed == model.observed().count(spot => kinds[spot] == kind)
  }

  for who in Who.all {
    briefing = cast.boss.send(Server.field.briefing(observer(cast, who).team))
    expect briefing.suggested_id == model.suggestion(who).map(spot => cast.id(names[spot]))
    expect briefing.whereabouts.at?.station.name == model.at[Int(who)].map(spot => names[spot])
    expect briefing.whereabouts.next?.station.name == model.next[Int(who)].map(spot => names[spot])
  }
}

test "the server agrees with a plain model of claims, coverage and suggestions" (day: Day) {
  set_time_limit(2m)
  play(() => {
    cast = Cast()
    var model = Model { at: [none, none, none], next: [none, none, none] }
    for step in day {
      if model.apply(step) {
        send(cast, step)
      } else {
        expect send(cast, step) fails e and e.kind is :invalid | :forbidden | :not_found
      }

      compare(cast, model)
    }
  })
}
