# Notes

## Open questions
There are none.

## Rules that must always hold

### Who may see and do what
| | Sees | Does |
|-|-|-|
| A visitor | The evenings, their sites and viewing times, and each published decision with where every site stood at the time, and its verdicts by site. Never a witness's name or words, or a report that came after the latest decision | Nothing |
| An observer | That, their own reports and their own site's. Once the decision is published, every site's reports. The questions on their own sighting. Never a review | Reports for their own site, withdraws their own report, and answers the questions on it |
| A committee member | Every report, review, question, answer and verdict | Lists sites, invites observers and posts them to sites, plans evenings, enters viewing times, enters reports that are phoned in, withdraws those that they entered, reviews and questions sightings, and enters the answers for one that was phoned in |
| The chair | The same | All that a member does. Also gives out roles, withdraws any report that was phoned in, records verdicts, and publishes the decision |

### The evening
A report *stands* until it's withdrawn.

1. Silence or cloud never counts as a clear sky with no crescent. Nor does a sighting that the committee rejects.
2. Nobody can report for a site before its viewing time begins. No report of a clear sky, sent or phoned in, is taken while more than ten minutes of that time remain.
3. An observer can't find out what another site has reported, or whether it has, until the decision is published. Correcting a time zone never tells anyone outside the committee either. The exception is a change that the committee makes by hand to a silent site's plan (see Limits in README.md).
4. Nobody can report in another observer's name, or for a site that isn't theirs. An observer's report has the name that they had as they sent it, and the committee, and nobody else, also sees their email address on it. A report that's phoned in says which member entered it.
5. A report is never edited or erased. It can be withdrawn, and then stays on the record and no longer counts. An observer's report is withdrawn only by them. One that was phoned in is withdrawn only by a chair, or by the member who entered it while they're on the committee.
6. Only the committee reviews sightings, each in their own name, and nobody reviews their own. A sighting counts as a member's own if they sent or entered it, if it was phoned in while they had its witness's name, or if they have that name now, even where a namesake sent it.
7. The app never declares the month. Only the chair publishes a decision, and nothing is chosen for them. An evening gets no first decision until one of its sites has begun its viewing time, so none if it has no sites.
8. Publishing is refused if a sighting has arrived that this chair hasn't marked as read, even one that has been withdrawn, or an answer that they haven't. A mark covers only the answers that their screen showed.
9. Publishing is refused while a sighting that stands has no review, or no verdict.
10. A published decision is never edited or erased. Nor is a mark as read, and a review that a decision rested on stays on the record.
11. What a decision told visitors never changes. An evening's first decision fixes its sites' names, wherever that evening is shown and through corrections too. Undecided evenings and the lists of sites and people follow a rename. README.md has the exception for evenings that an earlier release decided.
12. Only the committee puts questions, and only to a sighting that stands. Each is answered once, by its witness, or by any member if the sighting was phoned in. Both say who wrote them and when, and are never edited or erased.
13. Only the committee and the witness ever learn of a question or its answer, even after the decision. A witness who isn't on the committee isn't told who asked.
14. Only a chair records or changes a verdict, and only on a sighting that stands and has a review.
15. Nobody outside the committee learns a verdict until a decision publishes it. Each decision saves the verdicts on the sightings that then stand, and observers and visitors go only by the newest decision's.
16. Beginning the month with no accepted sighting, or completing thirty days despite one, is refused until the chair confirms that it's meant. That's separate from saying that they aren't waiting.
17. The list of evenings never counts a silent site as having reported, or any site twice. An evening with no decision says "Not decided yet" there, whatever its counts.
18. While an evening takes a site's reports, the site times that it shows are the ones that it enforces.

## Other rules that a user would notice

### People, sites and names
- No two people have the same name, even if one is disabled or only invited, and nor do two sites. Capitals, spaces and characters that don't show make no difference, and I, ı, İ and i are one letter. A witness's name is compared in the same way. A chair who is added by ADMIN_EMAIL begins as "The chair", with a number if that's taken.
- A name, a question, an answer or a statement is refused if nothing in it shows, as with only U+3164, U+200F or U+2800. Saved text isn't checked again until it changes, so a site whose name looks blank, or has come to match another's, can still be edited.
- An observer is posted to one site at a time, so one who is moved sees the new site's reports in place of the old one's. They can still read and withdraw their own. Someone who is disabled or joins the committee loses their post.
- Sites aren't deleted. A retired one isn't offered for new viewing times.

### Planning
- An evening can be planned from yesterday to two years ahead. There's one to a date, and its date can't be changed. It can be deleted until it has a report or a decision, and its month, year and time allowed can be edited until it has a decision.
- Viewing times begin between noon and 3 in the morning by the site's clock, and last up to six hours. A time before noon is taken to be after that evening's midnight. They're fixed once the site has reported, or the decision is published.
- Correcting a site's time zone moves only the viewing times that haven't begun, on undecided evenings, and they stay the same by the site's clock. It's refused if a change of the clocks there would leave one of them with no length. While an open evening stops a correction (see Limits in README.md), the site can still be renamed or retired, and the refusal says in UTC when to try again, allowing for any later evening that will have begun by then.

### Reporting
- Reports are taken until two days after the site's viewing time ends. Until then both forms say from when, by its clock, a clear sky can be reported, and so does the refusal of an earlier one.
- An observer has one report standing in an evening, even if they're moved to another site. To change it, they withdraw it and report again. They can send ten in an evening, counting those that they've withdrawn, and after that have to phone the committee.
- A sighting can't be timed in the future. One that's timed outside the viewing time is taken, and flagged.

### The board
- The front page opens on the evening that's nearest to now. For an observer who is posted, that's by their site's clock, from noon to noon. Anyone else stays on an evening from when its first site begins until its last is due, even if the next has begun in the east.
- A visitor's page catches up every 15 seconds, and a signed-in one within about two.
- A site's status goes by its standing reports. With sightings, it's "Sighting accepted" if any is accepted, "Sighting not accepted" if all have that verdict, and otherwise "Sighting claimed". Only the first is green, and the tally counts each. With no sighting, any report of cloud makes it cloud, even if another observer there had a clear sky. With no report, it's overdue once its viewing time and the evening's time allowed (15 minutes unless it's changed) have passed.
- A site that has a clear sky, cloud or "Sighting not accepted" could still see the crescent until its viewing time ends. The board and the chair are told so, and so is a visitor if the decision is published by then.
- "The last site" is the one that's due latest, among those that aren't overdue and either haven't reported or could still see the crescent. For an observer or a visitor, a sealed site counts until it's due.

### Reviews, questions and verdicts
- A sighting needs one review, which may be the chair's. If a member may not give it, the card tells them why, and that another member has to, so a committee needs at least two people. A review shows its author's present name. They can replace it, and if a decision has been published since the sighting came, the committee still sees the old one below the new.
- A question or an answer has up to 1,000 characters, and can come before or after a decision. Nobody is mailed: a witness finds their waiting questions at the top of that evening's board, even after moving site. An observer whose sighting was phoned in isn't shown its questions. A withdrawn sighting takes no more answers, so its waiting questions stay unanswered.
- A chair's review marks the sighting as read, with the answers that its card had as they began the review, and a verdict doesn't. An answer makes it unread again for every chair, even one who entered it, and their board says so beside any other alert. If another appears while they have one to read, their next press of "I've read this" is stopped, and they press again.
- A verdict is accepted, or not accepted for one of four reasons: "Not visible there at that time", "Description didn't fit", "Not corroborated" or "Witness not reached". Nothing is preselected. The app doesn't count votes, so neither a verdict nor the decision need follow the reviews. Where a verdict differs from the one in the newest decision, the committee's card shows both.

### The decision
- The chair chooses one of two rulings, and writes a statement. The month's first day is the day after the evening, or else the old month completes thirty days and it's the day after that.
- The chair may publish before every site has finished, since one sighting in the east may settle the matter. They have to say that they aren't waiting, and the announcement shows which sites hadn't reported. Observers who are still to look can then read the other reports.
- The decision screen says beforehand if it's too soon to publish, which it never is for a correction. It lists any unanswered question, though that doesn't stop publishing. Publishing is stopped if any report, review or verdict has changed since that screen showed them, and the chair can then press again.
- Under its ruling, each decision lists the sites that had standing sightings, with how many were accepted, how many weren't, and the reasons. A count of zero is left out, as in "1 sighting not accepted (Description didn't fit)". If none was accepted, even because none was claimed, it says "No sighting was accepted." A decision from before there were verdicts has neither, and only the committee's tally for it counts verdicts. Correcting it takes verdicts.
- A report that arrives after the decision is kept, and marked as late. When a sighting that stood at the newest decision is withdrawn, whatever the ruling, the committee's board and the chair's decision screen have an alert that names the site and the witness. Nobody else gets it, and it shows beside any other, until the next decision. Only a correction takes a decision's place, and both stay on the record.

### The list of evenings
- Its Reports column reads as in "2 of 3 sites reported, 1 sighting accepted". The total is the sites with viewing times. A site has reported if any report stands there, sent or phoned in. Each standing sighting that's accepted is counted, and with none that part is left out. Until a site's viewing time has begun it reads "3 sites planned", and with no viewing times, "No sites yet".
- That column tells each person only what their board does. The committee's goes by the present reports and verdicts, an observer's by the present reports and the published verdicts, and a visitor's by the newest decision alone. While a site that has begun is sealed from someone, they read "3 sites planned, reports sealed".

### Layout
- Whatever people type runs in the direction of its own first letter, through all of its lines, wherever it's typed or shown, and leaves the words around it in order.
- At 1280 by 800, the committee's undecided board with one alert shows four whole sites, however many observers an overdue one has. A long list of whom to ask is cut to one observer, as in "Ask Aisha Bello or 2 more", and one press shows it all.
- On a 390 by 844 phone, an observer's form comes above the banner, and they needn't scroll to send a clear sky or cloud, to see which evening it's for, or to see a waiting question. An overdue site's name and viewing time can be read. A row in the list of evenings needs no sideways scrolling, and is laid out the same whether or not it's decided.
