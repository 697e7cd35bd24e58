# Reviews

## 9 January 2027, after the Reports column
I found two bugs, and no lost data, panic or leak of a sealed report. The examples use the committee in src/committee.tests, on 1 March 2027. Times are UTC unless they say otherwise.

**What I tried**
- On the built server: some 1,800 calls with odd dates, ids, times and zones, as a visitor, an observer, a member and the chair. Also a repeated call, two chairs demoting each other at once, `kill -9` and a restart, and an ADMIN_EMAIL that's an observer's.
- Watching an observer's live connection while another site reported and withdrew. It was sent nothing of either. I didn't time replies.
- The longest notes and statement, 302 sites with 1,798 sightings, and 245 evenings. A board, the list and publishing each took under 50 ms.
- In scenes: half-written reviews, questions and reports across a reload or a change of evening, sending while offline, canceling a publish and going Back after one, a list of two pages, phone layouts, and Arabic text.

### Bugs, worst first
**1. After a site's time zone is corrected, a clear sky can be taken before the viewing time that the board shows.**
- **Input.** Lagos observes from 19:00 to 19:45, but its zone was entered as Asia/Riyadh. At 16:05 the chair enters a phoned-in cloud for it, withdraws that, and corrects the zone to Africa/Lagos. At 16:40, which is 17:40 in Lagos, its observer reports a clear sky.
- **Right answer.** The report is refused. Viewing times go by the site's own clock, and by that clock this one is 80 minutes away (rule 2). NOTES.md does fix a site's times once it has reported, so the correction could fairly be refused or warned of. But the times that are shown and those that are enforced have to agree.
- **What it did.** It saved the correction, took the report, and made Lagos "Clear, not seen". The observer's form said both "Your viewing time is from 7:00 PM to 7:45 PM site time" and "A clear sky can be reported from 5:35 PM site time". The board had Lagos due an hour before that viewing time begins. Editing the times is refused with "Lagos has reported".
- **It needs no earlier report if there's a decision.** Enter Los Angeles as America/New_York, publish at 11:45, and correct the zone. A clear sky is then taken at 15:45 in Los Angeles, beside "5:50 PM – 6:50 PM site time".

**2. Arabic text is shown out of order in the announcement.**
- **Input.** Rename Jakarta `مكة المكرمة`, accept two sightings there, and publish with the statement `ثبتت رؤية هلال شوال في Jakarta مساء اليوم.` Look at a visitor's front page in Chromium. It takes a screenshot to see this, since the page's text is right.
- **Right answer.** The site's name, and then ": 2 sightings accepted". The statement reads from the right, in the order that it was written. Such a committee is likely to write in Arabic or Urdu.
- **What it did.** From the left, the line reads "2 :NAME sightings accepted", so the name cuts the count off from its noun. The statement's two Arabic halves change places around "Jakarta", so a reader meets "this evening" first, with the full stop before it. A witness's note has its full stop at the wrong end too.

### For the owner to decide
The rules allow each of these, but each could hurt someone. I saw them all.
1. **One witness can be announced as two sightings.** Siti phones hers in, and also sends it under the same name. Nothing points out the match, and if both are accepted, visitors read "Jakarta: 2 sightings accepted". If she then withdraws hers, the phoned-in one still stands.
2. **The front page can say that there's no decision on the month's first morning.** Plan 1 and 2 March for Shawwal, in case it's cloudy, and publish at 03:30 that Shawwal begins. At 06:01 a visitor gets "The crescent of Shawwal 1448. The committee hasn't announced its decision yet", unless someone has deleted the second evening.
3. **A chair can give the verdict on their own sighting.** Siti reports one, its only review rejects it, and she's made a chair. She accepts it and begins the month, with no confirmation asked. Rule 6 covers only reviews.
4. **A member can take a silent site off the record.** At 19:30 Lagos is overdue and Los Angeles is still to come. A member blanks both sites' times. The chair then needn't say that they aren't waiting, and visitors read "1 of 1 site reported".
5. **A wrong month or Hijri year can't be put right after the decision.** A correction changes the ruling and the statement, but the headline keeps the mistake.
6. **A member can review their own sighting in disguise,** as NOTES.md says. One invited a second address as an observer, reported from it, and reviewed that. With a Cyrillic "а" in their name, a member's review also reads "The chair accepts it".
7. **A name or a question can look blank.** One that's only a right-to-left mark (U+200F) is taken.
