# Waiting for the West

This is an evening board for a committee that announces the start of the Islamic month. Observers at sites around the world report that they saw the new crescent, had a clear sky with no crescent, or had cloud. The board shows which sites are still to come, which are overdue and when the last could report, so that silence or cloud is never taken for a clear sky. Members review each claimed sighting and question its witness. The chair records the committee's verdict on each, and publishes the decision for anyone to read. The app never declares the month itself.

SPEC.md has the owner's brief, and NOTES.md has the rules.

## Trying it
You need Stet, and Node 22.15 or later. This starts the app, with a first chair. A password needs at least eight characters.

    ADMIN_EMAIL=you@example.com ADMIN_PASSWORD=change-this-password stet run

These steps go from the first sign-in to a published decision. They use yesterday's evening, so that you needn't wait for a sunset.

1. Open http://127.0.0.1:8080, press Sign in, and give that address and password. You're called "The chair" until you change that under Your account.
2. Under Sites, add a site called Makkah. Type Riyadh as its time zone, and choose Asia/Riyadh.
3. Under People, invite an observer, with Makkah as their site. Nobody joins without an invitation. Until mail is set up, the invitation's link is printed in the terminal.
4. Under Evenings, plan an evening for yesterday's date in UTC, with any month and a Hijri year such as 1448. Give Makkah a viewing time from 18:20 to 19:00, which is by its own clock, and save the times.
5. Open the invitation's link in a private window, choose a password, and sign in as the observer. Choose "The crescent", say that it was first seen at 18:35 with the naked eye, and send the report.
6. As the chair, go to the Board and press "Record the decision". Review the sighting, and then record the verdict "Accepted".
7. Choose the ruling that the month begins, write a statement, press Publish, and confirm it. The front page now gives the month's first day to anyone, with no sign-in.

A real committee needs at least two people, since nobody can review a sighting that they entered for a caller. A chair can invite members and other chairs, and any chair can demote or disable another. The app keeps its data in the folder data/.

## Limits
**Planning**
- A site's time zone can't be changed from when its viewing time begins, or that evening is decided if that's sooner, until the evening stops taking its reports, two days after the viewing time. So check each zone beforehand.
- Zones are found only by their listed names, so "Makkah" and "UTC+3" find nothing. Etc/GMT+3 is three hours behind GMT.
- A silent site's times can still be edited by hand, to rescue an evening. Once it has begun, observers and visitors could tell from that change that it hasn't reported, and the plan warns of this beforehand. Deleting an evening likewise shows them that no site had reported.
- Blanking an overdue site's times takes it off the record.
- With two evenings for a month, the front page may move on from the decided one, and hide its late sightings and questions. The two can give different first days.
- A decided evening's month and year can't be put right.

**Reports and reviews**
- Reports are taken for two days, so the next night's crescent can be sent as the first night's.
- A witness who both phones and sends a sighting is counted twice.
- Nobody else can withdraw a disabled observer's report.
- A chair can judge their own sighting, and a member can review theirs in disguise, by a second account or another name.
- Look-alike letters from other alphabets, such as a Cyrillic а for a Latin a, still make a different name. So does an accent, except for the dot on an i. The committee sees the email address on each report that an observer sends.
- About 120 sightings, each with nine reviews of the greatest length, are too many to publish.

**The page**
- Closing a dialog loses what was typed in it.

## What's proved, and what's tested
`stet prove --thorough` checks the proofs, and `stet test --thorough --scripts` runs the tests. The numbers below are those of the rules in NOTES.md.

The proofs are of the server, and not of the page. They trust Stet's store, and its sign-in to say who is calling and in what role. They go by the viewing times as they were saved, and say nothing of what an earlier release saved.

### Proved of every change to the saved data
These also bind any code that's added later, and are checked again on every write.

- **Plans.** Only the committee changes sites, postings and plans. A report fixes its site's viewing times and stops the evening from being deleted, and a decision fixes the whole plan.
- **Time zones.** A viewing time is saved as the instants that its site times have in the site's zone. That zone changes only if each viewing time that still takes reports then agrees with it (18). Correcting it moves just the times that haven't begun, on undecided evenings, whatever has been reported (3).
- **Names and text.** Nobody takes a name that's in use, and only the committee sets someone else's (4). No new name, question, answer or statement is saved unless one of its characters shows.
- **Reports.** None is taken before its site's viewing time, and no clear sky while more than ten minutes remain (2). Each says when it came. It's from an observer at that site, with their own name and email address, or else it says which member entered it (4). An observer sends at most ten in an evening, and only one of those stands at a time.
- **Withdrawals.** A report is never changed, except to be withdrawn. An observer's is withdrawn only by them, and a phoned-in one only by a chair, or by the member who entered it while they're on the committee (5).
- **Reviews.** Only the committee reviews, each as themselves, and never a sighting that counts as their own by its account or its witness's name (6). A review can't be removed. If it's replaced, the old one is kept when there's been a decision since the sighting came (10).
- **Questions.** Only the committee asks, and only about a sighting that stands. A question is answered at most once, while the sighting stands, by its witness, or by a member if it was phoned in. Both say who wrote them and when, and neither is edited or erased (12).
- **Verdicts.** Only a chair records or changes one, on a sighting that stands and has a review (14). It can't be removed.
- **Publishing.** Only a chair publishes, under their own name, and no first decision comes before a site has begun (7). That chair has to have marked each of the evening's sightings and answers as read (8), and each standing sighting needs a review and a verdict (9). Nobody can make a mark for someone else, or before there's something to read. No decision or mark is edited or erased (10).
- **What a decision says.** It lists each observing site once, with the status that its reports, their verdicts and the time then gave it. A site is "Clear, not seen" only if a report stands there, and all that stand say so (1). It has the verdict on each standing sighting, and no others (15). A first decision saves the sites' names, and a correction saves the same ones (11).

### Proved of each action that succeeds
- Only publishing adds a decision (7). Only sending or entering a report adds one (1), and only withdrawing changes one (5).
- A report is saved with the finding and the note that were sent, a question or an answer with its text, and a decision with the chair's ruling and statement.
- Only reviewing or pressing "I've read this" marks a sighting as read, and it marks only the answers that the page lists (8).
- The chair has to confirm a ruling that begins the month with no accepted sighting, or completes thirty days despite one (16).
- The chair has to say that they aren't waiting if a site that's "Sighting not accepted" has viewing time left.

### Proved of what people are sent
- **Secrets.** Before the decision, an observer can read only their own reports and their site's (3), and a visitor's board never has any. Only the committee gets reviews and marks as read. Only the committee and the witness get a sighting's questions, and a witness outside the committee isn't told who asked (13). Outside the committee, a verdict is always the newest decision's (15). The compiler checks that the server reads these rows only through the few functions that apply those limits.
- **A board's sites.** Each observing site is listed once, by the name that the newest decision saved, if any (11). For someone who may read its reports, its status agrees with them and with the verdicts that they may know (1, 15). Anyone else gets the status that the newest decision saved, or before that, only whether the site has begun (3).
- **A board's decisions.** It has them all, newest first, with each ruling and statement as it was saved. Each lists every site that it saved a verdict for, with the right count of each verdict. One from before there were verdicts has no list.
- **The last site.** The one that's picked is due no sooner than any other that's unfinished and still has time. A site that's "Sighting not accepted" is unfinished just until its viewing time ends.
- **The list of evenings.** A row has the number of sites with viewing times, no other count until one has begun, and no ruling until there's a decision (17). For the committee, it counts each site with a standing report once, and each standing sighting that's accepted. An observer gets the same by the newest decision's verdicts (15), or no counts while a site that has begun is sealed from them (3). A visitor gets only the counts of what the newest decision saved.

### Only tested
Most tests are scenes, which run the real page and server. src/model.tests also plays generated evenings against a plain model, and compares what's accepted and what each person is shown.

- **That allowed actions succeed,** that a review or a verdict is saved as it was chosen, and that nothing is left out of a board's reports, reviews and questions, or of the list of evenings.
- **Clocks.** Converting a site's times to instants and back, when a change of zone is refused, and the time that the refusal gives.
- **Names.** Which spellings count as the same, which characters show, and that the rest of an evening's screens name a site as its timeline does (11).
- **The rest of publishing.** That it's stopped by a report, a review or a verdict that the chair's screen didn't show. That the chair has to say that they aren't waiting for a silent site, or after an early report of cloud or a clear sky. That a visitor's whole page reads the same until a correction (11).
- **The rest of a board.** Its times, which other sites are unfinished, that it names the last site that was picked, and the names in a decision's list of verdicts, which leaves out sites with none. Also the alert for a sighting that's withdrawn after the decision, and that only the committee gets it.
- **That no reply hints at a secret.** Every byte that an outsider is sent is the same whether or not a sealed site has reported, withdrawn or had its sighting read, a question has been asked or answered, or a verdict is unpublished. A witness's replies are the same whichever member asked.
- **The page.** That covers all that it sends and shows, such as which answers it marks as read, the tally, the month's first day, the direction of Arabic text and what fits on a screen.
- **Accounts and failures.** Which account has which role, that only an observer who isn't disabled has a post, and what happens in races, lost replies and crashes. Also which evening the front page opens on, and which ruling the list of evenings gives.
- **That data from earlier releases opens, and counts as it did.** src/old_data has samples. A decision that was saved with no names follows a rename until it's next corrected, which fixes them as they are then. Viewing times that were left out of step with a corrected zone stay as they are.

The tests for hints leave out signing in, and nothing checks how long a reply takes. An observer's board takes about a microsecond longer for each of the evening's reports, sealed or not.

## The code
The server is in src/, the page is in site/src/, and what both need is in share/. Start with src/records.stet, which has the saved rows, and then read src/rules.stet, src/access.stet and src/status.stet. Most other files in src/ export what the screens call, or work out a part of a reply. AGENTS.md says how to work here, and where the tests and their helpers are.

The page uses Stet's look, data tables, dialogs, menus, toasts, combobox and icons. Two lists don't use extra/data_table: the timeline is a drawing whose rows share a scale, and the viewing times are one form whose fields belong to a draft. Countdowns don't use widgets/relative_time, since they have to agree with the server's clock and not the device's. site/catalogs/en.json only adds direction marks to Stet's own messages that quote what someone typed.

## Putting it online
Stet's pages are experimental.

For a hosting service, run `stet release --verify --target x86_64-linux-gnu` and then `stet deploy docker`, which adds a Dockerfile and out/backup. Ship everything in out/, and give it these settings. `stet doc DEPLOY BACKUPS` has the rest.
- HOST=0.0.0.0 serves other machines, and PORT is 8080 by default. HOSTS lists the names that people call it by, separated by commas, such as crescent.example.com. The server refuses any other, apart from an address or a local name such as localhost.
- STET_BEHIND_PROXY=https says that a proxy in front of it handles TLS. With no proxy, as on a local network, set it to `none`. Passwords and cookies then travel unencrypted.
- DATA is the folder that it saves in, which has to be on a disk that lasts. After the first start, set DATA_THERE=1, so that it won't start empty if that disk is missing. Back it up with `out/backup --from FOLDER --to NEW_FOLDER`, and never with cp.
- Back up before an upgrade. A release from before there were verdicts refuses this one's data, so going back to it takes that backup.
- ADMIN_EMAIL and ADMIN_PASSWORD add the first chair. Use an address that's yours, since its mail can reset the password. If no chair can sign in, a new address adds another.
- SMTP is the mail relay's HOST:PORT, and SMTP_LOGIN is user:password@HOST if it needs a login. MAIL_FROM is the sender's address, and SITE_URL is where a mail's links lead.
