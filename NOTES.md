# Notes
README.md says what *open*, *under way* and the *expected mix* mean, and has the program's limits.

## Rules that always hold
Who sees and does what:
- A **visitor** sees only the sign-in form. Anyone can join, but sees nothing of the mission until a coordinator puts them on a team.
- An **observer** is on at most one team. They see their own team, their district's stations and the region's totals for each kind. Only a team's own members, or a coordinator, can change its whereabouts or report for it.
- A **coordinator** sees everything. Only a coordinator can list stations, form teams, sign them all off, manage people or change the mission's settings.
- Only a coordinator sees every team's whereabouts. A team is told which stations in its own district are taken, observed or have refused a team, but not by whom, since when, or whether anyone has arrived. Nor is it told whether another team is on duty or silent, or when that was last heard.
- Of visits under way in other districts, a team is told nothing but the order in which its own stations are needed, so an observer is never sent an expected share. What a team can work out from what it's told is accepted, such as where the only other team in its district is working.

Coverage:
- A station is observed only when a team has checked in there and then checked out, so a refused entry never counts, and nor does a visit that's under way.
- A station counts once, however often it's visited or held. A kind's observed share is of the region's distinct observed stations. Its *expected share* is of those that are observed or under way, or 0 while there are none.
- A check-out or a refusal ends the team's check-in at that station, so one check-in gives one report at most. That has the note that its sender typed for the visit, as they last left it.
- A report is never edited or deleted. It can be withdrawn, and then stays in the log and counts for nothing.
- Once a team has 1,000 reports, including withdrawn ones, only a coordinator can add more.
- Each kind and each district has one saved spelling. That's the first one, until it's renamed in Settings, with any run of whitespace saved as one space.
- An import adds, or counts as skipped, one station for each line after the first that isn't blank, with that line's own cells. If any line is wrong, it adds nothing. A cell that starts with a quote and doesn't close it is wrong even in the first line, or in a column that isn't imported.

Steering:
- Two teams never claim the same next station.
- A team's claim and its check-in are always in its own district.
- A team is only ever pointed to an open station in its own district. No other there is of a kind that's further behind in the expected mix, unless that station has refused the team.

Safety:
- A team that's on duty, and hasn't been heard from for longer than the limit, is always shown to the coordinator as silent. The warning never lists it below a team that has been silent for less time, however small the difference.
- Only *word* from a team changes when it was last heard, or restarts its time while it stays on duty. Word is an observer's "We're OK", claim, check-in, check-out or refusal, their giving up a claim or undoing a check-in, or their going on or off duty, but not their withdrawing a report. From a coordinator, even one who is on the team, it's only "We reached them", which only ever marks the team that it named.
- A team that has claimed a station or is at one is always on duty. Only a sign-off takes a team off duty, and never while it's at a station.
- Unless the limit is changed, a silent team that has set out leaves the warning only by word, so its observers can sign it off, but a coordinator can't, and can't remove it. A team has *set out* once it has been heard from, or any claim, check-in or report has been recorded for it, even one that was later undone.
- "Sign all off" signs off each team that's on duty, except one that's at a station, or is silent and has set out. Those stay just as they are, and no check-in or report changes. Its message counts just the teams that this press signed off, and names every team that it left on duty.
- When a coordinator releases a team's claim, undoes its check-in or changes its district, they're never left without a place to start looking, if the board had one.

## Other rules that people will notice
Suggestions:
- A team's list of stations is ranked as its suggestion is, and its own check-in and claim count as under way. While nothing is observed or under way, the commonest kind comes first.
- Within a kind, untried stations come before those where a team couldn't get in, and then they go in the order that they were listed.
- If observed stations alone would have suggested another kind, from the same open stations, the reason is "Counting the visits under way, Rural stations are the most needed here." Otherwise it gives the kind's share of the observed stations.
- A team may ignore its suggestion and choose any station in its district, even an observed one. If that's reported unsafe, the team is warned until the report is withdrawn.

The overview:
- While anything is under way, each kind in the mix has its number of stations under way, even if that's 0, and a third bar for its expected share. A team's chart never has those, even when a coordinator opens its screen.
- A district's card draws each station once. One that refused a team and is under way again is drawn as under way, but still counts in "Couldn't get in" at the top.
- Once anything is observed or under way, "Where teams are needed" has an entry for each kind, in the chart's order, that meets three conditions. Its expected share is at least 5 points below its share of all stations, with both rounded to whole percents. It has an open station. And some team that's on duty, and isn't silent, has no open station of that kind in its district. With no entries, the section is hidden.
- An entry names up to three districts with open stations of its kind, the most first and ties in the cards' order. A district's number of teams includes those that are off duty or silent. It then lists every team that meets the third condition, in alphabetical order, even one that's at a station or has claimed one.

Claims and visits:
- A team has at most one claim and one check-in, and can claim its next station before it checks out. A station that another team is at can't be claimed, but a claim doesn't bar another team from checking in or reporting a refusal there.
- A claim doesn't expire. It ends when the team checks in or is refused there, gives it up, claims another, signs off or changes district. A coordinator can release it too. Signing one team off, or claiming another station, is refused if the screen didn't show the claim.
- A refusal can be reported with or without a check-in, and doesn't undo an earlier completed visit. A check-in can be undone, and then leaves no report.
- When a team that's checked in presses "Couldn't get in", the details start with that visit's note. Canceling puts the note back as it was, without any changes that were made in the dialog.
- Times are the server's, from when each press arrived.

Duty and silence:
- The limit starts at 90 minutes, and a coordinator may change it at any time.
- Claiming, checking in or reporting a refusal puts a team back on duty.
- In the warning, "We reached them" first asks "Did you reach Bravo?". If that team leaves the warning meanwhile, the question is withdrawn, with a notice.
- A coordinator who tries to sign off or remove a silent team that has set out is told to reach it first, whatever their screen showed, and before any other reason for refusing.
- A team that an earlier release saved with no word, claim, check-in or report is taken never to have set out.
- The Teams screen has "Sign all off" while any team is on duty. It asks first, and withdraws the question, with a notice, if the last team goes off duty meanwhile. It goes by how things stand when the press arrives, so it also gives up a claim that the screen didn't show. Its message doesn't follow later changes, and stays until it's dismissed, the next press is answered, or the coordinator leaves or reloads the screen.

Where to start looking:
- When a coordinator releases a team's claim, or ends it by changing the team's district, the team shows "Was heading to Peak". When they undo a check-in, it shows "Was at Peak". That's its *lead*, which only coordinators see. Only the latest is kept, whether or not the team is silent yet.
- The warning and the teams' table show the first of these that a team has: its check-in, its claim, its lead, and the last station that it reported reaching.
- A lead goes when word comes from the team, when a claim, check-in or refusal is recorded for it, or when it's signed off. It outlasts a check-out that a coordinator records, and their repeating a claim or check-in that the team already has.
- A lead holds nothing, so its station can be suggested, claimed, edited or removed. It shows the station's present name, or once that's removed, the name that it had when the lead was left.

Stations, teams and people:
- Station codes and team names are unique, ignoring case. There can be up to 20 kinds, and an import has up to 5,000 rows and 10 MB.
- Changing a station's kind or district takes its visits along. A station can't change district while a team has taken it, and can't be removed then or once it has any report.
- A team can't be removed once it has any report, and has to check out before it's removed or changes district.
- The office's or a team's phone is always shown as it was typed. It also gets a button that dials it if it has up to 15 digits as typed, and otherwise just spaces, dashes, dots, parentheses and a leading +.
- On Teams and in both tables of reports, a search ignores times, dates and durations. It finds all the other text that a row shows, such as "Silent" or "Never", but not a button's label. A row has to have each word, which may be part of a longer one, so "Team 7" also finds Team 17.
- Someone who joins a team sees its earlier reports, and someone who leaves no longer does. Disabling an account takes it off its team.
- An observer who is made a coordinator stays on their team, and gets the same screen for it as for any other.
