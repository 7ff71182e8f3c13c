# Reviews

## 2027-01-09, after "Sign all off"
I found four bugs, and saw each in the program as it's committed. None is in "Sign all off". The names are those of the small mission in src/cast.tests.

### Bugs, worst first

**1. An import can lose stations without warning, if a cell starts with a quote that it doesn't close.**
- *Input:* paste these cells into Import, with tabs between them. Three schools share a building, so two addresses are a ditto mark.

      code  name      district  kind   address
      1     School A  North     Urban  2 Mill Road
      2     School B  North     Urban  "
      3     School C  North     Urban  "
      4     Farm 2    North     Rural  Lane

- *Right answer:* four stations, or a refusal that names the line. NOTES.md says that an import skips only codes that are already listed, and adds nothing if any row is wrong.
- *What it did:* it said "3 stations are ready to add.", with nothing skipped, and added three. School C became School B's address, "3 School C North Urban". So it's in no share, and no team is ever sent there.
- *It can also misfile one:* with the names `"Sunrise School`, `Hall` and `School „Botev"` in three rows, one station was added. It had the first row's code, and the third row's district and kind.

**2. Two phone numbers can become one button that dials neither, and observers can't see the numbers.**
- *Input:* in Settings, set "Number that teams call" to `0711111222 0711333444`, `0711 111 222 - 0711 333 444` or `020 7946 0000 (020 7946 0001)`.
- *Right answer:* the text as it was typed, as happens with a comma or a slash between the two. NOTES.md gives a button only to what's "plainly one number".
- *What it did:* Ann's screen had just a "Call the coordinator" button, which for the first two dials `tel:07111112220711333444`. A team in trouble can't call from it. A team's own phone, which the office calls when it's silent, gets the same link.

**3. A note for the coordinator isn't sent if the visit ends with "Couldn't get in".**
- *Input:* Ann checks in at Mill, and types "Ballot box unsealed, chair told us to leave" under "Notes for the coordinator". She presses "Couldn't get in", just below that box, chooses "Turned away" and presses "Send report".
- *Right answer:* the report has her note, or she's told beforehand that it won't. A report can't be edited later.
- *What it did:* the dialog's own box was empty, and the report was saved with no note. Only afterwards did a notice quote her text, and say that it "may not have been saved".

**4. A district or a kind can still be split by case, or by a character that can't be seen.**
- *Input:* add a station in `Şişli` of the kind `Kırsal`, and another in `ŞİŞLİ` of the kind `KIRSAL`, which are the same Turkish words in capitals. Or add one whose `North` and `Urban` each end in a left-to-right mark (U+200E), as copied text may.
- *Right answer:* one district and one kind. NOTES.md says that they ignore case, and that each has one saved spelling.
- *What it did:* it saved two of each. The chart had two rows that read "Urban", the overview had a second "North" with "No team", and a team in Şişli wasn't offered the station in ŞİŞLİ. An import's preview does list such names as new, and Settings can merge them.

### For the owner to decide
README.md or NOTES.md allows each of these. I tried them, and they could hurt someone.
- **"Sign all off" can lose a team that's about to be flagged.** Ann claims Peak and isn't heard from again. A press 89 minutes later says "3 teams signed off.", erases Peak, and no warning ever comes. Two minutes later she'd have been kept and named. The ticket asks for this, but should the message name the teams that were on their way somewhere?
- **It doesn't sign off a silent team that has set out,** though the ticket only excepts teams at a station. That's the open question in NOTES.md. I'd keep it as it is.
- **Raising the limit gets round that.** With Alpha silent for two hours on its way to Peak, set the limit to 180, sign all off, and set it back. Alpha is "Off duty", and Peak is forgotten.
- **A report that the office records can erase where to look.** If it records "Couldn't get there" for that silent team, the warning changes from "Heading to Peak" to "No station yet". So it does if the office checks the team in and out by mistake, and withdraws that report.
- **A station that was observed, and then reported unsafe, is listed as just "Observed",** for the coordinator and for other teams. The coordinator's overview doesn't count it, so they'd have to find it in the log.
- **The log can stop loading for good.** With 1,000 reports a team and the longest notes, it loaded for 29 teams and got a 507 for 30. Its download is on the same screen. The board still loaded. This would take abuse, and not an ordinary mission.

### What else I tried, and found right
- **"Sign all off":** a lost or late reply, a kill before the reply, an outage, a hidden tab, searching under the message, and a phone's width. Also 50 rounds of four presses racing ten check-ins, on the built server.
- **The server:** 40 teams claiming one station, and two coordinators demoting each other at once. An observer, someone on no team and a visitor each tried 19 calls, and got only what NOTES.md allows. After a kill and a restart, the board and the log were the same.
- **Size:** with 100,000 stations and 100 teams, the station list, the overview's queries and a briefing each took 0.2 s or less. People listed all of 1,201 accounts.
- **Imports:** other separators and line endings, blank and short rows, leading apostrophes, German and Greek capitals, and a file that isn't UTF-8.
- **The page:** the silence warning through an outage and a restart, a check-out while offline, and the links of districts with punctuation in their names.

The page was tried in scenes and by screenshots, and not by hand in a browser.
