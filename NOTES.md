# Notes

## Open questions
- **How much may a team learn about the others?** Two teams can't claim one station, so a team has to be told that a station is taken. It's told that only for its own district, and never by whom, since when, or whether they've arrived. In a district with just two teams, that still shows each where the other is working.
- **Does a claim keep other teams out?** We decided that it doesn't. A team that's standing at a station can check in or report a refusal there even if another has claimed it, since the coordinator needs to know where people really are.
- **What's a kind's "share of completed visits"?** Since a station counts once, we take it as that kind's share of the stations that have been observed, over the whole region.
- **How long is too long to be silent?** It's 90 minutes until the coordinator changes it.

## Rules that always hold
Who sees and does what:
- A **visitor** sees only the sign-in form. Anyone can join, but sees nothing of the mission until a coordinator puts them on a team.
- An **observer** is on at most one team. They see and report for that team alone, and see their district's stations and the region's totals for each kind.
- A **coordinator** sees everything. Only a coordinator can list stations, form teams, manage people or change the mission's settings.
- Only a coordinator sees every team's whereabouts. A team never learns which other team is at a station, has claimed it or has reported on it.
- Only a team's own members, or a coordinator, can change its whereabouts or report for it.

Coverage:
- A station counts once, however often it's visited.
- A station is observed only when a team has checked in there and then checked out.
- A refused entry never counts as observed.
- A report is never edited or deleted. It can be withdrawn, and then stays in the log and counts for nothing.

Steering:
- Two teams never claim the same next station.
- A team is only ever pointed to a station in its own district that nobody has observed, and that no team has claimed or is at.

Safety:
- A team that's on duty, and hasn't been heard from for longer than the limit, is always shown to the coordinator as silent.
- A team that has claimed a station or is at one is always on duty.
