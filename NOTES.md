# Notes

## Open questions
- May a member review a sighting that a namesake sent from another account? It can happen where two saved names have come to match. The ticket on Turkish names says that nobody reviews a sighting in their own name, so for now they're refused, as for one that's phoned in, and another member has to (rule 6).

## Rules that must always hold

### Who may see and do what
| | Sees | Does |
|-|-|-|
| A visitor | The evenings, their sites and viewing times, and each published decision with where every site stood at the time, and its verdicts by site. Never a witness's name or words, or a report that came after the latest decision | Nothing |
| An observer | That, their own reports and their own site's. Once the decision is published, every site's reports. The questions on their own sighting. Never a review | Reports for their own site, withdraws their own report, and answers the questions on it |
| A committee member | Every report, review, question, answer and verdict | Lists sites, invites observers and posts them to sites, plans evenings, enters viewing times, enters reports that are phoned in, withdraws those that they entered, reviews and questions sightings, and enters the answers for one that was phoned in |
| The chair | The same | All that a member does. Also gives out roles, withdraws any report that was phoned in, records verdicts, and publishes the decision |

### The evening
1. Silence or cloud never counts as a clear sky with no crescent. Nor does a sighting that the committee rejects.
2. Nobody can report for a site before its viewing time begins. No report of a clear sky, sent or phoned in, is taken while more than ten minutes of that time remain.
3. An observer can't find out what another site has reported, or whether it has, until the decision is published. The exception is a change that the committee makes by hand to a silent site's plan (see README.md).
4. Nobody can report in another observer's name, or for a site that isn't theirs. An observer's report has the name that they had as they sent it. A name can be made to look like another, so the committee, and nobody else, also sees their email address on it. A report that's phoned in says which member entered it.
5. A report is never edited or erased. It can be withdrawn, and then stays on the record and no longer counts. An observer's report is withdrawn only by them. One that was phoned in is withdrawn only by a chair, or by the member who entered it while they're on the committee.
6. Only the committee reviews sightings, each in their own name, and nobody reviews their own sighting. Any whose witness has their present name counts as their own, however it's capitalized. So does one that's phoned in, if they entered it or then had its witness's name.
7. The app never declares the month. Only the chair publishes a decision, and nothing is chosen for them. An evening gets no first decision until one of its sites has begun its viewing time, so none if it has no sites.
8. Publishing is refused if a sighting has arrived that this chair hasn't marked as read, even one that has been withdrawn, or an answer that they haven't. A mark covers only the answers that their screen showed.
9. Publishing is refused while a sighting that stands has no review, or no verdict.
10. A published decision is never edited or erased. Nor is a mark as read, and a review that a decision rested on stays on the record.
11. What a decision told visitors never changes. An evening's first decision fixes its sites' names, wherever that evening is shown and through corrections too. Undecided evenings and the lists of sites and people follow a rename. README.md has the exception for evenings that an earlier release decided.
12. Only the committee puts questions, and only to a sighting that stands. Each is answered once, by its witness, or by any member if the sighting was phoned in. Both say who wrote them and when, and are never edited or erased.
13. Only the committee and the witness ever learn of a question or its answer, even after the decision. A witness who isn't on the committee isn't told who asked.
14. Only a chair records or changes a verdict, and only on a sighting that stands and has a review.
15. Nobody outside the committee learns a verdict until a decision publishes it. Each decision saves the verdicts on the sightings that then stand, and observers and visitors go only by the newest decision's.
16. Beginning the month with no accepted sighting, or completing thirty days despite one, is refused until the chair confirms that it's meant. That's separate from saying that they aren't waiting.
17. The list of evenings never counts a silent site as having reported, or any site twice. An evening with no decision says "Not decided yet" there, whatever its counts.
18. While an evening takes a site's reports, the site times that it shows are the ones that it enforces.
19. Correcting a time zone never tells anyone outside the committee whether a site has reported.

## Other rules that a user would notice
- Nobody joins by themselves. The committee invites them by email.
- Nobody can take, or be invited by, a name that someone else has, even someone who is disabled. Capitals, spaces and characters that don't show, such as U+2800, make no difference, and I, ı, İ and i are one letter. A witness's name is compared in the same way. Saved names that have come to match are kept, and such a site can still be edited. A chair who is added by ADMIN_EMAIL begins as "The chair", with a number if that's taken.
- A name of a person, a site or a witness is refused if nothing in it shows, as with only U+3164, U+200F or U+2800. So is a question, an answer or a statement. Such text that's already saved stays.
- An observer is posted to one site at a time, so one who is moved sees the new site's reports in place of the old one's. They can still read and withdraw their own. Someone who is disabled loses their post. So does someone who joins the committee, since they can then read every report.
- An evening can be planned from yesterday to two years ahead. There's one to a date, and its date can't be changed. It can be deleted until it has a report or a decision, and its month, year and time allowed can be edited until it has a decision.
- Viewing times are entered by the site's own clock. They begin between noon and 3 in the morning, and last up to six hours. A time before noon is taken to be after that evening's midnight.
- A site's viewing times are fixed once it has reported, or the decision is published. Until then they can be edited by hand, so that an evening can be rescued. Once the site has begun, its row in the plan warns that outsiders could tell from a change that it hasn't reported.
- A site's time zone can't be changed from when its viewing time begins, or that evening is decided if that's sooner, until the evening stops taking its reports. Whether it has reported makes no difference, and it can still be renamed or retired. The refusal says in UTC from when it can be changed, allowing for any later evening that will have begun by then.
- At other times, correcting the zone moves only viewing times that haven't begun, on undecided evenings. They stay the same by the site's clock.
- If a site's observers disagree, any sighting comes first, whatever its verdict. Otherwise any report of cloud makes it cloud, even if another observer there had a clear sky.
- Going by its standing sightings, a site is "Sighting accepted" if any is accepted, "Sighting not accepted" if all have that verdict, and otherwise "Sighting claimed". Only the first is green, and the tally counts each.
- A site is overdue once its viewing time has ended, the evening's time allowed (15 minutes unless it's changed) has passed, and it has no report that stands.
- "The last site" is the one that's due latest, among those that aren't overdue and either haven't reported or could still see the crescent. For an observer or a visitor, a sealed site counts until it's due.
- A site may report before its viewing time ends. The board and the chair are then told that it could still see the crescent, and so is a visitor if the decision is published by then. That goes for a clear sky, cloud and "Sighting not accepted".
- While a site's reports are taken, both forms say from when, by its clock, a clear sky can be reported, and so does the refusal of an earlier one. One that an earlier release took sooner still counts.
- Reports are taken until two days after the site's viewing time ends.
- An observer has one report standing in an evening, even if they're moved to another site. To change it, they withdraw it and report again. They can send ten in an evening, counting those that they've withdrawn, and after that have to phone the committee.
- A sighting can't be timed in the future. One that's timed outside the viewing time is taken, and flagged.
- A sighting needs one review, which may be the chair's. The app doesn't count votes, and the chair's decision needn't follow the reviews.
- The member who enters a phoned-in sighting can't review it, since they could give their own sighting any name. So a chair who takes such a call needs another member's review before publishing, and a committee needs at least two people.
- Members are trusted not to review their own sighting in disguise, as by a second account or another name. A review shows only its author's present name, which can be made to look like another's.
- If a sighting needs a review that a member may not give, its card tells them why, and that another member has to.
- A member can change their review, which replaces it. If a decision has been published since the sighting came, the committee still sees the old one, below the new. When the chair reviews a sighting, that marks it as read, with the answers that its card had as they began the review.
- A question or an answer has up to 1,000 characters, and isn't blank. Questions can be put before or after a decision. A withdrawn sighting takes no more answers, so its waiting questions stay on the record as unanswered.
- A witness finds their waiting questions at the top of that evening's board, even after moving site. Nobody is mailed. An observer whose sighting was phoned in isn't shown its questions.
- An answer makes its sighting unread again for every chair, even one who entered it, and their board says so beside any other alert. If another appears while they have one to read, their next press of "I've read this" is stopped, and they press again.
- An unanswered question doesn't stop publishing, but the decision screen lists it.
- A verdict is accepted, or not accepted for one of four reasons: "Not visible there at that time", "Description didn't fit", "Not corroborated" or "Witness not reached". Nothing is preselected, and it needn't follow the reviews. A chair may record it on a sighting that they entered, and that doesn't mark the sighting as read.
- Where a verdict differs from the one in the newest decision, the committee's card shows both. An observer's card shows the published one.
- The chair may publish before every site has reported, since one sighting in the east may settle the matter. They have to say that they aren't waiting, and the announcement shows which sites hadn't reported. Observers who are still to look can then read the other reports.
- A report that arrives after the decision is kept, and marked as late. The decision stands unless the chair publishes a correction, and both stay on the record.
- When a sighting that stood at the newest decision is withdrawn, whatever the ruling, the committee's board and the chair's decision screen have an alert that names the site and the witness. It shows beside any other, until the next decision. Nobody else gets it, and visitors read what they did before.
- A review that's first given after the decision isn't marked as late.
- The decision screen says beforehand if it's too soon to publish. It's never too soon for a correction, even of a decision that an earlier release took months ahead.
- Publishing is also stopped if any report, review or verdict has changed since the chair's screen showed them. The chair can then press again.
- The chair chooses one of two rulings, and writes a statement. The month's first day is the day after the evening, or else the old month completes thirty days and it's the day after that.
- Under its ruling, each decision lists the sites that had standing sightings, with how many were accepted, how many weren't, and the reasons. A count of zero is left out, as in "1 sighting not accepted (Description didn't fit)". If none was accepted, even because none was claimed, it says "No sighting was accepted." A decision from before there were verdicts has neither, and only the committee's tally for it counts verdicts. Correcting it takes verdicts.
- Every name, note, question, answer, reason and statement runs in the direction of its own first letter, wherever it's typed or shown, and leaves the words around it in order. A text that has several lines keeps that direction throughout. The app's own words stay English.
- At 1280 by 800, the committee's undecided board with one alert shows four whole sites. On a 390 by 844 phone, an observer needn't scroll to send a clear sky or cloud, to see which evening their form is for, or to see a waiting question. So on a phone their form comes above the banner. On that phone, a row in the list of evenings needs no sideways scrolling, and is laid out the same whether or not it's decided.
- However many observers an overdue site has, those four sites still show, and on that phone its name and viewing time can be read. A long list of whom to ask is cut to one observer, as in "Ask Aisha Bello or 2 more", and one press shows it all.
- The list of evenings has a Reports column, as in "2 of 3 sites reported, 1 sighting accepted". The total is the sites with viewing times. A site has reported if any report stands there, sent or phoned in. Each standing sighting that's accepted is counted, and with none that part is left out. Until a site's viewing time has begun it reads "3 sites planned", and with no viewing times, "No sites yet".
- That column tells each person only what their board does. The committee's goes by the present reports and verdicts, an observer's by the present reports and the published verdicts, and a visitor's by the newest decision alone. Before the decision, an observer has counts only while no site but their own has begun. While a site that has begun is sealed from someone, they read "3 sites planned, reports sealed".
- A visitor's page catches up every 15 seconds, and a signed-in one within about two.
- No two sites have the same name, compared as people's are. Sites aren't deleted. A retired one isn't offered for new viewing times.
- The front page opens on the evening that's nearest to now. For an observer who is posted, that's by their site's clock, from noon to noon. Anyone else stays on an evening from when its first site begins until its last is due, even if the next has begun in the east.
