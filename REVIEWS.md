# Reviews

## 9 January 2027, after the Reports column
I found two bugs, and no lost data, panic or leak of a sealed report. The examples use the committee in src/committee.tests, on 1 March 2027. Times are UTC unless they say otherwise.

**What I tried**
- On the built server: some 1,800 calls with odd dates, ids, times and zones, as a visitor, an observer, a member and the chair. Also a repeated call, two chairs demoting each other at once, `kill -9` and a restart, and an ADMIN_EMAIL that's an observer's.
- Watching an observer's live connection while another site reported and withdrew. It was sent nothing of either. I didn't time replies.
- The longest notes and statement, 302 sites with 1,798 sightings, and 245 evenings. A board, the list and publishing each took under 50 ms.
- In scenes: half-written reviews, questions and reports across a reload or a change of evening, sending while offline, canceling a publish and going Back after one, a list of two pages, phone layouts, and Arabic text.

### Bugs, worst first
**1. After a site's time zone is corrected, a clear sky can be taken before the viewing time that the board shows.**
- **Input.** Lagos observes from 19:00 to 19:45, but its zone was entered as Asia/Riyadh. At 16:05 the chair enters a phoned-in cloud for it, withdraws that, and corrects the zone to Africa/Lagos. At 16:40, which is 17:40 in Lagos, its observer reports a clear sky.
- **Right answer.** The report is refused. Viewing times go by the site's own clock, and by that clock this one is 80 minutes away (rule 2). NOTES.md does fix a site's times once it has reported, so the correction could fairly be refused or warned of. But the times that are shown and those that are enforced have to agree.
- **What it did.** It saved the correction, took the report, and made Lagos "Clear, not seen". The observer's form said both "Your viewing time is from 7:00 PM to 7:45 PM site time" and "A clear sky can be reported from 5:35 PM site time". The board had Lagos due an hour before that viewing time begins. Editing the times is refused with "Lagos has reported".
- **It needs no earlier report if there's a decision.** Enter Los Angeles as America/New_York, publish at 11:45, and correct the zone. A clear sky is then taken at 15:45 in Los Angeles, beside "5:50 PM – 6:50 PM site time".

**2. Arabic text is shown out of order in the announcement.**
- **Input.** Rename Jakarta `مكة المكرمة`, accept two sightings there, and publish with the statement `ثبتت رؤية هلال شوال في Jakarta مساء اليوم.` Look at a visitor's front page in Chromium. It takes a screenshot to see this, since the page's text is right.
- **Right answer.** The site's name, and then ": 2 sightings accepted". The statement reads from the right, in the order that it was written. Such a committee is likely to write in Arabic or Urdu.
- **What it did.** From the left, the line reads "2 :NAME sightings accepted", so the name cuts the count off from its noun. The statement's two Arabic halves change places around "Jakarta", so a reader meets "this evening" first, with the full stop before it. A witness's note has its full stop at the wrong end too.

### For the owner to decide
The rules allow each of these, but each could hurt someone. I saw them all.
1. **One witness can be announced as two sightings.** Siti phones hers in, and also sends it under the same name. Nothing points out the match, and if both are accepted, visitors read "Jakarta: 2 sightings accepted". If she then withdraws hers, the phoned-in one still stands.
2. **The front page can say that there's no decision on the month's first morning.** Plan 1 and 2 March for Shawwal, in case it's cloudy, and publish at 03:30 that Shawwal begins. At 06:01 a visitor gets "The crescent of Shawwal 1448. The committee hasn't announced its decision yet", unless someone has deleted the second evening.
3. **A chair can give the verdict on their own sighting.** Siti reports one, its only review rejects it, and she's made a chair. She accepts it and begins the month, with no confirmation asked. Rule 6 covers only reviews.
4. **A member can take a silent site off the record.** At 19:30 Lagos is overdue and Los Angeles is still to come. A member blanks both sites' times. The chair then needn't say that they aren't waiting, and visitors read "1 of 1 site reported".
5. **A wrong month or Hijri year can't be put right after the decision.** A correction changes the ruling and the statement, but the headline keeps the mistake.
6. **A member can review their own sighting in disguise,** as NOTES.md says. One invited a second address as an observer, reported from it, and reviewed that. With a Cyrillic "а" in their name, a member's review also reads "The chair accepts it".
7. **A name or a question can look blank.** One that's only a right-to-left mark (U+200F) is taken.

## 9 January 2027, a second look
The code hasn't changed since the review above, so all of that is still open. I looked elsewhere, and found three more bugs, with no panic or loss of saved data. The examples use the same committee and date.

**What I tried**
- Accounts: a member inviting again or withdrawing someone of a higher role, and odd addresses. Also being demoted with the board open, a session that ends over a half-written report, and Back after signing out.
- Two members editing one plan while a site is added or its zone is corrected. Half-written answers and verdicts across a reload, and a report whose reply is lost just before one.
- Open boards through a 30-minute outage, two evenings for one month, Arabic, Persian and Urdu browsers, printing and dark mode.
- Real keys and clicks in Chromium, on the built server, with half-typed and cleared times.
- A second server on the same data, and a data file that's cut short. Both refused to start, and said why. 200 visitors at once were all answered.
- Timing an observer's board over 48,000 calls. One sealed sighting made no difference that showed above the noise.

### Bugs, worst first
**1. Correcting a site's time zone shows anyone whether that sealed site has reported.**
- **Input.** At 11:45 the chair changes Jakarta's zone to Asia/Makassar. Do it once with no report, and once after Siti has reported cloud. Look at a visitor's front page.
- **Right answer.** It reads the same both times, since nobody outside the committee may learn whether a site has reported (rule 3).
- **What it did.** With a report, Jakarta's line still said "Sealed, Viewing until 11:50 AM". With none, it said only "Sealed", since its viewing had moved an hour earlier. Both said "6:10 PM – 6:50 PM site time". So whoever sees a site move, while its site time stays the same, knows that it hasn't reported. This takes the same step as the first bug above, so check both after a fix.

**2. Capitals make a different name in Turkish, so a member can review their own sighting.**
- **Input.** A member is called `İbrahim Yıldız`. At 11:45 the chair enters his phoned-in sighting with the witness as `İBRAHİM YILDIZ`, or just `İbrahim YILDIZ`. He reviews it.
- **Right answer.** He's refused, as he is for `İbrahim yıldız`. The witness has his name (rule 6), and NOTES.md says that capitals make no difference. Nobody here is in disguise, since a surname is often written in capitals.
- **What it did.** It saved the review, and the card read "İbrahim Yıldız accepts it" under the witness "İBRAHİM YILDIZ". An observer could also take `İBRAHİM YILDIZ` as their own name, and `Diyarbakır` and `DİYARBAKIR` were both taken as sites. An observer could take his exact name too, by adding U+2800, which doesn't show.

**3. On a phone, an overdue site's name is written downward, a letter to a line.**
- **Input.** Post Abdullahi Ibrahim, Muhammad Abubakar and Aisha Bello to Lagos. At 19:30, open the chair's board at 390 by 844, and take a screenshot. Two observers with three-word names are enough too.
- **Right answer.** "Lagos" and its viewing time can be read, as on every other row. It's the row that the committee has to act on.
- **What it did.** They were squeezed into a column 11 pixels wide and 411 tall, which reads "L", "a", "g", "o", "s", "7:", "0", "0" and so on.
- **At 1280 by 800,** three overdue sites with four observers each leave the fourth row cut off, where NOTES.md promises four whole sites.

### For the owner to decide
I saw each of these, and no rule forbids them.
1. **Two evenings can give one month two first days.** Plan 1 and 2 March for Shawwal, and complete thirty days on both. Nothing warns the chair. The list then has Shawwal 1448 beginning on 3 March and on 4 March, and the front page says 4 March, which gives Ramadan 31 days.
2. **The next night's crescent can pass for the first night's.** Publish thirty days for 1 March, with Jakarta silent and no second evening planned. At 11:45 on 2 March, Siti's front page still says "Your viewing time is from 6:10 PM to 6:50 PM", above the form for 1 March. A sighting at 18:40 is taken and isn't flagged. The chair's card says "received 11:45 AM, after the decision", with no date.
3. **A late sighting or a question can go unnoticed once the front page has moved on.** With 2 March planned too, a sighting for 1 March that comes at 08:30, after a decision of thirty days, raises no alert on the chair's front page or in the list. At 05:01, Siti's front page doesn't show a question on her sighting.
4. **"GMT+3" is taken as three hours behind GMT.** The time zone field offers nothing for "Makkah", "Mecca", "Delhi" or "UTC+3". For "GMT+3" it offers Etc/GMT+3, and Makkah's 18:20 then begins at 21:20, six hours late. A correction after it has reported runs into the first bug of the review above.
5. **Nobody can take back a disabled observer's report.** If an account is stolen and sends cloud, disabling it leaves that standing, where it outranks another observer's clear sky. The chair is refused (rule 5).
6. **A click beside a dialog throws away what was typed,** without asking. A half-written review was blank when it was opened again, and a phoned-in report's dialog closes in the same way.
7. **Enough long reviews stop an evening from being published.** With 120 sightings, each with nine reviews of 1,000 Arabic letters, publishing gets "the request is too large". With 100 it worked.
