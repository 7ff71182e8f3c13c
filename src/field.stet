// What a team needs in the field: where it is, and where it's needed next.
import fields
import server/backend { User }
import ../share/mix { Mix, Progress }
import ./access { TeamPass }
import ./coverage
import ./position { Position }
import ./report
import ./state { State }
import ./stations { Details }
import ./steering { Candidate }
import ./steering_spec { are_candidates, is_best }
import ./teams
import ./whereabouts { Whereabouts }

// `taken` is all that a team is told about the others. It doesn't say which team, or whether that
// has arrived.
pub type Hold = free | our_next | our_visit | taken

// A station that has been observed may since have been reported unsafe, so that's given apart.
pub data DistrictStation {
  key id: Text,
  details: Details,
  progress: Progress,
  is_unsafe: Bool,
  hold: Hold,
}

pub DistrictStation is fields.Fields

// `stations` are those in the team's district, with the most needed first. `is_swayed` says that
// the visits under way changed which kind is suggested.
pub data Briefing {
  team_id: Text,
  team: teams.Details,
  members: List<Text>,
  speaks_for_team: Bool,
  whereabouts: Whereabouts,
  suggested_id: Text?,
  is_swayed: Bool,
  stations: List<DistrictStation>,
}

export query briefing(user: User, db: State, team_id: Text) -> Briefing {
  claim if succeeds {
    access.may_see(db, user, team_id) and result.team_id == team_id
  }

  claim if succeeds {
    is_best(db, team_id, db.team(team_id).district, result.suggested_id)
  }

  Briefing(db, access.to_read(db, user, team_id))
}

// Gives none to someone who isn't on a team.
export query own_briefing(user: User, db: State) -> Briefing? {
  claim if succeeds { (result is none) == (db.memberships.row(user.id) is none) }
  claim if succeeds and result is some(own) {
    db.memberships.row(user.id) == own.team_id
      and is_best(db, own.team_id, db.team(own.team_id).district, own.suggested_id)
  }

  Briefing(db, access.to_read(db, user, try db.memberships.get(user.id)))
}

fn Briefing.new(db: State, pass: TeamPass) -> Briefing {
  claim if succeeds { result.team_id == pass.team_id }
  claim if succeeds {
    is_best(db, pass.team_id, pass.team.district, result.suggested_id)
  }

  outlook = coverage.region_outlook(db)
  in_district = candidates(db, pass, outlook.expected)
  current = pass.position(db)
  by_need = in_district.sorted_by(it => (it.progress is :observed, not it.is_open(), it.order()))
  Briefing {
    team_id: pass.team_id,
    team: teams.Details(pass.team),
    members: teams.member_names(db, pass.team_id),
    speaks_for_team: pass.speaks_for_team,
    whereabouts: Whereabouts(db, pass),
    suggested_id: choose(db, pass, in_district),
    is_swayed: steering.is_swayed(in_district, outlook.mix),
    stations: by_need.map(candidate => shown(db, current, candidate)),
  }
}

fn choose(db: State, pass: TeamPass, in_district: [Candidate]) -> Text? {
  proved require are_candidates(db, pass.team_id, pass.team.district, in_district)
  claim is_best(db, pass.team_id, pass.team.district, result)

  steering.best(in_district)?.station_id
}

fn refused_at(db: State, pass: TeamPass) -> Set<Text> {
  claim every id: Text {
    result.has(id) == report.was_refused(db.reports, pass.team_id, id)
  }

  refusals =
    pass.reports(db).filter(((_, it)) => it.outcome is :refused(_) and it.withdrawn_by is none)
  Set.of(refusals.map(((_, it)) => it.station_id))
}

fn candidates(db: State, pass: TeamPass, region: Mix) -> List<Candidate> {
  proved require region == coverage.region_outlook(db).expected
  proved require every kind: Text { region.tally(kind).is_part_of(region.total) }
  claim are_candidates(db, pass.team_id, pass.team.district, result)

  refused_us = refused_at(db, pass)
  prove every one: Text {
    every other: Text {
      (mix.shortfall(region.tally(one), region.total)
          > mix.shortfall(region.tally(other), region.total))
        == mix.gap(region.tally(one), region.total)
          .exceeds(mix.gap(region.tally(other), region.total))
    }
  } by {
    mix.shortfalls_follow_shares(region.tally(one), region.tally(other), region.total)
  }

  db.stations_in(pass.team.district).map(((id, station)) => Candidate {
    station_id: id,
    kind: station.kind,
    progress: report.progress(db.reports, id),
    is_taken: position.is_taken(db.positions, id),
    refused_us: refused_us.has(id),
    shortfall: mix.shortfall(region.tally(station.kind), region.total),
  })
}

fn shown(db: State, current: Position, candidate: Candidate) -> DistrictStation {
  id = candidate.station_id
  hold = hold_of(current.is_at(id), current.has_claimed(id), candidate.is_taken)
  DistrictStation {
    id,
    details: Details(db.station(id)),
    progress: candidate.progress,
    is_unsafe: report.is_unsafe(db.reports, id),
    hold,
  }
}

table hold_of(is_here: Bool, is_next: Bool, is_taken: Bool) -> Hold {
  true | _    | _     => :our_visit
  _    | true | _     => :our_next
  _    | _    | true  => :taken
  _    | _    | false => :free
}
