# Notes

## Rules that always hold
Who sees and does what:
- A **visitor** sees only the sign-in form. Anyone can join, but sees nothing of the mission until a coordinator puts them on a team.
- An **observer** is on at most one team. They see and report for that team alone, and see their district's stations and the region's totals for each kind.
- A **coordinator** sees everything. Only a coordinator can list stations, form teams, sign them all off, manage people or change the mission's settings.
- Only a coordinator sees every team's whereabouts. A team is never told which other team is at a station, has claimed it or has reported on it. Nor is it told whether another is on duty or silent, or when that was last heard.
- A team is told which stations in its own district are taken, observed or have refused a team, but not since when, or whether anyone has arrived. What it can work out from that is accepted, such as where the only other team in the district is working.
- Of visits under way in other districts, a team is told nothing but the order in which its own stations are needed. What it can work out from that order is accepted. An observer is never sent an expected share, or a count of visits under way beyond their district.
- Only a team's own members, or a coordinator, can change its whereabouts or report for it.

Coverage:
- A station counts once, however often it's visited. So a kind's share of completed visits is its share of the distinct stations that have been observed, over the whole region.
- A station is observed only when a team has checked in there and then checked out.
- A refused entry never counts as observed.
- A station is *under way* while any team has claimed it or is checked in there, unless it's observed or reported unsafe. Neither a team's silence nor another sort of refusal there changes that.
- A kind's *expected share* is its share of the region's stations that are observed or under way, or 0 while there are none. A station counts at most once toward that, and one that's only under way never counts as observed.
- A check-out or a refusal ends the team's check-in at that station, so one check-in gives one report at most.
- Each kind and each district has one saved spelling.
- An import that succeeds has added, or counted as skipped, one station for each row after the first that isn't blank. Each has the cells of its own line.
- A visit's report has the note that its sender typed for that visit, as they last left it.
- A report is never edited or deleted. It can be withdrawn, and then stays in the log and counts for nothing.
- Once a team has 1,000 reports, including withdrawn ones, only a coordinator can add more.

Steering:
- Two teams never claim the same next station.
- A team's claim and its check-in are always in its own district.
- A team is only ever pointed to a station in its own district that's *open*: not observed, reported unsafe, claimed or occupied.
- No open station in a team's district is of a kind that's further behind in the expected mix than its suggestion, unless that station has refused the team.

Safety:
- A team that's on duty, and hasn't been heard from for longer than the limit, is always shown to the coordinator as silent.
- The warning never lists a team below one that has been silent for less time, however small the difference.
- A press only ever marks the team that it named as heard from.
- Word from a team comes only from one of its observers, or by "We reached them". Nothing else that a coordinator does counts, even if they're on the team.
- While a team stays on duty, only word restarts its time. On duty or off, only word changes when it was last heard.
- Only a sign-off takes a team off duty.
- "Sign all off" never ends a check-in, and never adds or changes a report. Its message counts just the teams that this press signed off, and names every team that it left on duty.
- Unless the limit is changed, a silent team that has set out leaves the warning only by word. A team has *set out* once it has been heard from, or any claim, check-in or report has been recorded for it, even one that was later undone.
- A team that has claimed a station or is at one is always on duty.
- When a coordinator releases a team's claim, undoes its check-in or changes its district, they're never left without a place to start looking, if the board had one.

## Other rules that people will notice
Suggestions:
- Kinds are ranked by their exact share of all stations less their expected share, for the suggestion and for the team's list. The team's own check-in and claim count too. While nothing is observed or under way, the commonest kind comes first.
- If observed stations alone would have suggested another kind, from the same open stations, the reason is "Counting the visits under way, Rural stations are the most needed here." Otherwise it gives the kind's share of the observed stations.
- Within a kind, untried stations come before those where a team couldn't get in, and then they go in the order that they were listed.
- A station that refused a team is suggested again, though to that team only when nothing else is open. One that was reported unsafe is never suggested until that report is withdrawn, and a team that has claimed it or is there is warned. If it has also been observed, the lists just call it observed.
- A team may ignore its suggestion and choose any station in its district, even an observed one, but none outside it.

The overview:
- While anything is under way, each kind in the mix has its number of stations under way, even if that's 0, and a third bar for its expected share. A team's chart never has those, even when a coordinator opens its screen.
- A district's card draws each station once. One that refused a team and is under way again is drawn as under way, but still counts in "Couldn't get in" at the top. Other figures, badges, statuses and downloads take no account of what's under way.
- Once anything is observed or under way, "Where teams are needed" has an entry for each kind, in the chart's order, that meets three conditions. Its expected share is at least 5 points below its share of all stations, with both rounded to whole percents. It has an open station. And some team that's on duty, and isn't silent, has no open station of that kind in its district. With no entries, the section is hidden.
- An entry names up to three districts with open stations of its kind, the most first and ties in the cards' order. A district's number of teams is the one on its card, so it includes those that are off duty or silent.
- It then lists every team that meets the third condition, in alphabetical order, even one that's at a station or has claimed one. It moves nobody, and only coordinators get it.

Claims and visits:
- A team has at most one claim and one check-in, and can claim its next station before it checks out. A station that another team is at can't be claimed.
- A claim doesn't bar another team from checking in or reporting a refusal there.
- A claim doesn't expire. It ends when the team checks in or is refused there, gives it up, claims another, signs off or changes district. A coordinator can release it too. Signing one team off, or claiming another station, is refused if the screen didn't show the claim.
- A refusal can be reported with or without a check-in, and doesn't undo an earlier completed visit. A check-in can be undone, and then leaves no report.
- When a team that's checked in presses "Couldn't get in", the details start with that visit's note. Canceling puts the note back as it was, without any changes that were made in the dialog. The details of any other refusal start empty.
- Times are the server's, from when each press arrived.
- The coordinator's log is read whole, with every team's reports.

Silence:
- The limit starts at 90 minutes. A coordinator may change it at any time, even if that takes a team out of the warning.
- Teams that have been silent for exactly as long, as after "Put all on duty", are listed in alphabetical order.
- In the warning, "We reached them" first asks "Did you reach Bravo?". If that team leaves the warning meanwhile, the question is withdrawn, with a notice. On a team's own screen it's one press, as is "We're OK".
- A new team starts on duty, so one that's never heard from is flagged too. Claiming, checking in or reporting a refusal puts a team back on duty. It can't sign off while it's at a station.
- A coordinator can't sign off or remove a silent team that has set out, whatever their screen showed. They're told to reach it and press "We reached them" first, before any other reason for refusing. Its own observers can sign it off when it's overdue.
- A team that an earlier release saved with no word, claim, check-in or report is taken never to have set out.
- An observer's claims, check-ins, check-outs, refusals and "We're OK" all count as word from the team. So do giving up a claim, undoing a check-in and going on or off duty, but withdrawing a report doesn't.
- An observer who is made a coordinator stays on their team, and gets the same screen for it as for any other. They speak for it again if they're made an observer again.

Signing all the teams off:
- The Teams screen has "Sign all off" while any team is on duty, and it asks first. If the last team goes off duty meanwhile, the question is withdrawn, with a notice. It goes by how things stand when the press arrives, so it also gives up a claim that the screen didn't show.
- It signs off each team that's on duty, except one that's at a station, or is silent and has set out. Those stay just as they are, with any claim or lead, and don't hold up the rest. A silent team that has never set out is signed off.
- The message has the number signed off, and then the teams that are still on duty, in alphabetical order. It describes that press, and doesn't follow later changes. It stays until it's dismissed, the next press is answered, or the coordinator leaves or reloads the screen.

Where to start looking:
- When a coordinator releases a team's claim, or ends it by changing the team's district, the team shows "Was heading to Peak". When they undo a check-in, it shows "Was at Peak". That's its *lead*. Only the latest is kept, whether or not the team is silent yet.
- The warning and the teams' table show the first of these that a team has: its check-in, its claim, its lead, and the last station that it reported reaching. Only coordinators see a lead.
- A lead goes when word comes from the team, when a claim, check-in or refusal is recorded for it, or when it's signed off. It outlasts a check-out that a coordinator records, and their repeating a claim or check-in that the team already has.
- A lead holds nothing, so its station can be suggested, claimed, edited or removed. It shows the station's present name, or once that's removed, the name that it had when the lead was left.

Stations, teams and people:
- Station codes and team names are unique. Those, districts and kinds ignore case, and a district or a kind keeps its first spelling until it's renamed in Settings. Any run of whitespace in a new district or kind is saved as one space. There can be up to 20 kinds.
- Changing a station's kind or district takes its visits along. A station can't change district while a team has taken it, and can't be removed then or once it has any report.
- A team can't be removed once it has any report, and has to check out before it's removed or changes district.
- The office's or a team's phone is always shown as it was typed. It also gets a button that dials it if it has up to 15 digits as typed, and otherwise just spaces, dashes, dots, parentheses and a leading +.
- An import has up to 5,000 rows and 10 MB. It skips codes that are already listed, and adds nothing if any row is wrong. A line on which a cell starts with a quote that isn't closed is wrong, even in the first line or in a column that isn't imported.
- On Teams and in both tables of reports, a search ignores times, dates and durations. It finds all the other text that a row shows, such as "Silent" or "Never", but not a button's label. A row has to have each word, which may be part of a longer one, so "Team 7" also finds Team 17.
- Someone who joins a team sees its earlier reports, and someone who leaves no longer does. Disabling an account takes it off its team.
