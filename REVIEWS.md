# Reviews

## 2027-01-09, after "Sign all off"
I found four bugs, and saw each in the program as it's committed. None is in "Sign all off". The names are those of the small mission in src/cast.tests.

### Bugs, worst first

**1. An import can lose stations without warning, if a cell starts with a quote that it doesn't close.**
- *Input:* paste these cells into Import, with tabs between them. Three schools share a building, so two addresses are a ditto mark.

      code  name      district  kind   address
      1     School A  North     Urban  2 Mill Road
      2     School B  North     Urban  "
      3     School C  North     Urban  "
      4     Farm 2    North     Rural  Lane

- *Right answer:* four stations, or a refusal that names the line. NOTES.md says that an import skips only codes that are already listed, and adds nothing if any row is wrong.
- *What it did:* it said "3 stations are ready to add.", with nothing skipped, and added three. School C became School B's address, "3 School C North Urban". So it's in no share, and no team is ever sent there.
- *It can also misfile one:* with the names `"Sunrise School`, `Hall` and `School „Botev"` in three rows, one station was added. It had the first row's code, and the third row's district and kind.

**2. Two phone numbers can become one button that dials neither, and observers can't see the numbers.**
- *Input:* in Settings, set "Number that teams call" to `0711111222 0711333444`, `0711 111 222 - 0711 333 444` or `020 7946 0000 (020 7946 0001)`.
- *Right answer:* the text as it was typed, as happens with a comma or a slash between the two. NOTES.md gives a button only to what's "plainly one number".
- *What it did:* Ann's screen had just a "Call the coordinator" button, which for the first two dials `tel:07111112220711333444`. A team in trouble can't call from it. A team's own phone, which the office calls when it's silent, gets the same link.

**3. A note for the coordinator isn't sent if the visit ends with "Couldn't get in".**
- *Input:* Ann checks in at Mill, and types "Ballot box unsealed, chair told us to leave" under "Notes for the coordinator". She presses "Couldn't get in", just below that box, chooses "Turned away" and presses "Send report".
- *Right answer:* the report has her note, or she's told beforehand that it won't. A report can't be edited later.
- *What it did:* the dialog's own box was empty, and the report was saved with no note. Only afterwards did a notice quote her text, and say that it "may not have been saved".

**4. A district or a kind can still be split by case, or by a character that can't be seen.**
- *Input:* add a station in `Şişli` of the kind `Kırsal`, and another in `ŞİŞLİ` of the kind `KIRSAL`, which are the same Turkish words in capitals. Or add one whose `North` and `Urban` each end in a left-to-right mark (U+200E), as copied text may.
- *Right answer:* one district and one kind. NOTES.md says that they ignore case, and that each has one saved spelling.
- *What it did:* it saved two of each. The chart had two rows that read "Urban", the overview had a second "North" with "No team", and a team in Şişli wasn't offered the station in ŞİŞLİ. An import's preview does list such names as new, and Settings can merge them.

### For the owner to decide
README.md or NOTES.md allows each of these. I tried them, and they could hurt someone.
- **"Sign all off" can lose a team that's about to be flagged.** Ann claims Peak and isn't heard from again. A press 89 minutes later says "3 teams signed off.", erases Peak, and no warning ever comes. Two minutes later she'd have been kept and named. The ticket asks for this, but should the message name the teams that were on their way somewhere?
- **It doesn't sign off a silent team that has set out,** though the ticket only excepts teams at a station. That's the open question in NOTES.md. I'd keep it as it is.
- **Raising the limit gets round that.** With Alpha silent for two hours on its way to Peak, set the limit to 180, sign all off, and set it back. Alpha is "Off duty", and Peak is forgotten.
- **A report that the office records can erase where to look.** If it records "Couldn't get there" for that silent team, the warning changes from "Heading to Peak" to "No station yet". So it does if the office checks the team in and out by mistake, and withdraws that report.
- **A station that was observed, and then reported unsafe, is listed as just "Observed",** for the coordinator and for other teams. The coordinator's overview doesn't count it, so they'd have to find it in the log.
- **The log can stop loading for good.** With 1,000 reports a team and the longest notes, it loaded for 29 teams and got a 507 for 30. Its download is on the same screen. The board still loaded. This would take abuse, and not an ordinary mission.

### What else I tried, and found right
- **"Sign all off":** a lost or late reply, a kill before the reply, an outage, a hidden tab, searching under the message, and a phone's width. Also 50 rounds of four presses racing ten check-ins, on the built server.
- **The server:** 40 teams claiming one station, and two coordinators demoting each other at once. An observer, someone on no team and a visitor each tried 19 calls, and got only what NOTES.md allows. After a kill and a restart, the board and the log were the same.
- **Size:** with 100,000 stations and 100 teams, the station list, the overview's queries and a briefing each took 0.2 s or less. People listed all of 1,201 accounts.
- **Imports:** other separators and line endings, blank and short rows, leading apostrophes, German and Greek capitals, and a file that isn't UTF-8.
- **The page:** the silence warning through an outage and a restart, a check-out while offline, and the links of districts with punctuation in their names.

The page was tried in scenes and by screenshots, and not by hand in a browser.

## 2027-01-09, a second look
I looked where the review above didn't: the page in a real browser, the tables' searching and sorting, accounts, and the data folder. I found five more bugs, and saw each in Chromium against the built server. The code hasn't changed, so the four above are still open.

### Bugs, worst first

**5. Silent teams keep swapping places in the warning, so "We reached them" can clear the wrong one.**
- *Input:* set the limit to 5 minutes. Bo claims Peak, and 30 seconds later Ann claims Mill. Neither is heard from again, and a coordinator keeps the overview open.
- *Right answer:* Bravo stays above Alpha. README.md says that "the longest silent first" is proved, but that's only so to the whole minute.
- *What it did:* the two rows swapped every 30 seconds, with nobody doing anything. Alpha came first whenever both showed the same number of minutes.
- *The harm:* I aimed at Alpha's "We reached them", and clicked half a second after a swap. It said "Bravo is marked as heard from.", and Bravo left the warning, though nobody had reached it. That press doesn't ask first, and can't be undone.

**6. Searching Teams or Reports for a number finds rows that don't show it.**
- *Input:* form Team 1 to Team 30, and press "We reached them" for each. Search Teams for `Team 27`. Then record a refusal for teams 2, 7, 12 and 20, and search Reports for `Team 7`.
- *Right answer:* just Team 27, and just Team 7's report. No other row on Teams shows a 27.
- *What it did:* Teams still listed Team 1, Team 2, Team 3 and so on, as it did for `Team 2` and `Team 7`. So the office can't search for the team that's on the phone. Reports listed all four, with Team 20's first. On Teams, `20` also found Bravo, which had been heard from, but not Alpha, which hadn't.

**7. An import adds a repeated header as a station.**
- *Input:* paste two districts' sheets together.

      code,name,district,kind,address
      1,School A,East,Urban,
      2,School B,East,Rural,
      code,name,district,kind,address
      3,School C,West,Urban,

- *Right answer:* three stations, or a refusal that names line 4.
- *What it did:* it added four. One is called "name", in the district "district", of the kind "kind", and it counts in the region's shares. The preview does list those two as new, so a careful coordinator could catch it.

**8. People can't be sorted by team.**
- *Input:* in the small mission, form a team called Aardvark and put someone on it. On People, press the heading "Team".
- *Right answer:* Aardvark, Alpha, Bravo, Charlie.
- *What it did:* it gave Bravo, Alpha, Charlie, Aardvark.

**9. The overview can say "Every kind is in proportion" when its chart says otherwise.**
- *Input:* list 100 stations of each of three kinds. Observe 34 urban, 33 rural and 33 remote.
- *Right answer:* the two agree.
- *What it did:* it said that under "Most underseen", while the chart had Urban as "1 point over".

### For the owner to decide
README.md and NOTES.md allow each of these, or don't say. I tried them, and they could hurt someone.
- **A second click on "We reached them" clears the next team too,** since its row moves up under the pointer. A click 0.4 seconds after the first was ignored, and one 0.5 to 1 second after was saved. Should it ask first, or have an undo?
- **A lead doesn't say which station, if two have the same name.** South has a "Primary School" in town and another on a high pass. Cy claims the second, the office releases the claim, and Charlie goes silent. The warning says "Was heading to Primary School", with no code or address, and the team's own screen doesn't name it.
- **A team can be removed while it's on its way to a station,** if it isn't silent yet. With Charlie heading to Barn, the question only said "Its members will be left without a team." Charlie then left the board, and Cy's screen just said to wait for a team.
- **Giving up a team's claim closes the report that it's writing.** Ann has chosen "Unsafe to enter" for Peak, and is typing the details, when the office presses "Sign all off". Her dialog closes, a notice quotes her text, and nothing is reported. She has to find Peak in the list and start again.
- **An import skips a different station that has a listed code.** If each district numbers its own from 1, the second sheet loses every row whose number is taken. The preview counts them as "already listed", and doesn't name them. A corrected kind or address is skipped in the same way.
- **Team names can differ just in their spaces.** `Team 1` was accepted three times: with one space, with two, and with a no-break space.

### What else I tried, and found right
- **Accounts:** inviting someone who has an account, and using the link of a disabled or withdrawn invitation. Also starting with ADMIN_EMAIL set to an observer's address, an invited one and a new one.
- **Open screens:** five of a coordinator's, as they were demoted, promoted again and disabled. Back after a sign-out, and the next person at that phone, showed nothing of the first. An observer who reused a coordinator's request key was refused.
- **Typing and tapping:** a note was put back or quoted after a reload or a teammate's check-out, and never landed in another station's form. Quick double taps on claiming, checking in and checking out each counted once.
- **Files:** the reports' download with formulas, quotes and line breaks, and imports with a repeated column or a row of totals.
- **The data folder:** a second server on it, and a journal that was cut short, were both refused. Data saved by the release at 13a30cc opened with the same board, log and people.
- **Size:** with 50,000 stations in 300 districts, each import, merge and rename took under half a second.

I didn't open the downloads in a spreadsheet, or try a browser other than Chromium.
