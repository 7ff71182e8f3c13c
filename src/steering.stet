// Which station a team should go to next.
import ../share/mix { Mix, Progress }

// Whether a team may be sent to a station.
pub fn is_open(progress: Progress, is_taken: Bool) -> Bool {
  // The claims on `best` rest on this, and would all hold if no station were ever open.
  claim result == not (is_taken or progress is :observed or progress is :unsafe)

  not is_taken and progress is :unvisited | :refused
}

// One of the stations in a team's district. `shortfall` is its kind's, in the whole region's
// expected mix, so a team mustn't be sent it.
pub data Candidate {
  station_id: Text,
  kind: Text,
  progress: Progress,
  is_taken: Bool,
  refused_us: Bool,
  shortfall: i128,
}

pub fn Candidate.is_open(self) -> Bool { is_open(@progress, @is_taken) }

// The lowest comes first. A station that has refused this team comes last, or they'd be sent
// straight back. Otherwise the most needed kind leads, and within it the untried stations do.
pub fn Candidate.order(self) -> (Bool, i128, Bool) {
  (@refused_us, -@shortfall, @progress is :refused)
}

// Of stations that tie, this gives the one that was listed first.
pub fn best(candidates: [Candidate]) -> Candidate? {
  // There's a suggestion whenever a station is open, and none of those is of a kind that's further
  // behind, unless it has refused this team.
  claim (result is none) == (every other in candidates { not other.is_open() })
  claim if result is some(chosen) {
    candidates.has(chosen) and every other in candidates {
      if other.is_open() and (chosen.refused_us or not other.refused_us) {
        chosen.refused_us == other.refused_us and chosen.shortfall >= other.shortfall
      }
    }
  }

  // No team is sent on a wasted journey, or into a danger that has been reported.
  claim if result is some(chosen) {
    not chosen.is_taken and chosen.progress is not :observed and chosen.progress is not :unsafe
  }

  candidates.filter(it => it.is_open()).min_by(it => it.order())
}

// Whether the observed stations alone would have led to another kind. A team could work this out
// from its chart and the order of its stations, so it gives nothing more away.
pub fn is_swayed(candidates: [Candidate], observed: Mix) -> Bool {
  by_observed = candidates.map(it => Candidate {
    ..it,
    shortfall: mix.shortfall(observed.tally(it.kind), observed.total),
  })

  best(by_observed)?.kind != best(candidates)?.kind
}
