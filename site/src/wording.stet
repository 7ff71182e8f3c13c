// The phrases that several screens use.
import ../../share/mix { Standing }
import ../../src/watch { WatchedTeam }

// A share that isn't quite none or all is never shown as if it were.
pub fn percent_text(part: Size, whole: Size) -> Text {
  match mix.percent(part, whole) {
    0 if part > 0 => "<1%"
    100 if part < whole => ">99%"
    rounded => "{rounded}%"
  }
}

expect percent_text(1, 300) == "<1%" and percent_text(299, 300) == ">99%"
expect percent_text(0, 300) == "0%" and percent_text(300, 300) == "100%"

pub fn standing_text(standing: Standing) -> Text {
  match standing {
    :too_early => "No visits yet"
    :unseen => "None observed"
    :under(points) => "{points.with_noun("point", "points")} under"
    :even => "In proportion"
    :over(points) => "{points.with_noun("point", "points")} over"
  }
}

pub fn place_text(team: WatchedTeam) -> Text {
  whereabouts = team.whereabouts
  if whereabouts.at is some(stop) { return "At {stop.station.name}" }
  if whereabouts.next is some(stop) { return "Heading to {stop.station.name}" }
  if team.lead is some(lead) {
    return if lead.had_arrived { "Was at {lead.name}" } else { "Was heading to {lead.name}" }
  }

  if whereabouts.due is none { return "Off duty" }
  if whereabouts.last_reported is some(name) { return "Last at {name}" }
  if whereabouts.last_heard is none { "Not heard from yet" } else { "No station yet" }
}

pub fn members_text(names: [Text]) -> Text {
  if names.is_empty() { "No members yet" } else { names.join(", ") }
}

// Joins the details that aren't blank, as in "Rural · N-14".
pub fn dotted(details: [Text]) -> Text { details.filter(it => not it.is_empty()).join(" · ") }
