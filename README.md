# Waiting for the West

An evening board for a crescent sighting committee. The committee lists its sites and their viewing times. Observers report the crescent seen, a clear sky with no crescent, or cloud, and the board shows which sites are still to come, which are overdue and when the last could report. Members review each claimed sighting and question its witness. The chair records the committee's verdict on each, and publishes the decision for anyone to read, with what was found at each site. The list of evenings says how many sites reported on each. NOTES.md has the rules.

    ADMIN_EMAIL=you@example.com ADMIN_PASSWORD=… stet run --watch

Open http://127.0.0.1:8081, sign in as the chair, and put your name in under Your account. Then add sites, invite people and plan an evening. Until mail is set up, each invitation's link is printed in the terminal. Any chair can demote or disable another. That command and `stet test` need Node 22.15 or later.

## Limits
- A site's time zone can't be changed from when its viewing time begins, or that evening is decided if that's sooner, until the evening stops taking its reports, two days after the viewing time. So check each zone beforehand.
- A silent site's times can still be edited by hand, to rescue an evening. Once it has begun, observers and visitors could tell from that change that it hasn't reported, and the plan warns of this beforehand. Deleting an evening likewise shows them that no site had reported.
- Look-alike letters from other alphabets, such as a Cyrillic а for a Latin a, still make a different name. So does an accent, except for the dot on an i. The committee sees the email address on each report that an observer sends.

## What's proved, and what's tested
The numbers are those of the rules in NOTES.md. The proofs are of the server, and not of the page. They trust Stet's store, and its sign-in to say who is calling and in what role.

They go by the viewing times as they were saved. Converting those from a site's own clock, and back, is only tested.

**Proved of every change to the saved data,** even by code that's added later, and checked again on every write. These say nothing of what an earlier release saved.
- A decision lists each observing site once, with the status that its reports, their verdicts and the time then gave it. It's "Clear, not seen" only if a report stands there, and all that stand say so (1).
- No report is taken before its site's viewing time, and no clear sky while more than ten minutes of it remain (2).
- A report comes from an observer at that site, with their own name and email address, or is marked as phoned in to the member who entered it (4). It says when it came, and is never changed, except to be withdrawn (5).
- Nobody but a chair withdraws a report that someone else sent or entered, and a chair only one that was phoned in. Nobody outside the committee withdraws a phoned-in report, even one that they entered (5).
- An observer sends at most ten reports in an evening, and only one of those stands at a time, even at different sites. Neither limit covers phoned-in reports, so a witness who both phones and sends a sighting can be counted twice.
- Nobody takes a name that's in use, and only the committee sets someone else's (4). Which spellings count as the same name is only tested.
- No new name, question, answer or statement is saved unless one of its characters shows. Which characters show is only tested.
- Only the committee reviews, each as themselves. Nobody reviews a sighting that they sent or entered, one whose witness has their present name, or a phoned-in one whose witness has the name that they had then (6). That goes by accounts and names, so it doesn't stop a member who uses a second account or another name.
- Only the committee puts a question, as themselves, and only to a sighting that stands. It's answered at most once, while the sighting stands, by its witness, or by a member if it was phoned in. Both say who wrote them and when, and neither is ever edited or erased (12).
- Only a chair records or changes a verdict, on a sighting that stands and has a review (14). That may be the chair's own sighting. A verdict can be replaced, but not removed.
- Only a chair publishes, under their own name. An evening gets no first decision until one of its sites has begun its viewing time (7).
- No decision is saved while a sighting or an answer from that evening lacks that chair's mark as read (8), or a sighting stands without a review or a verdict (9). Nobody can make that mark for someone else, or before the sighting or the answer arrives.
- A decision saves the verdict on each sighting that then stands, and no others (15).
- A decision or a mark as read is never edited or erased. A review can be replaced, but not removed. The old one is kept if there's been a decision since the sighting came (10).
- Only the committee changes sites, postings and plans. A report fixes its site's viewing times and stops the evening from being deleted, and a decision fixes the whole evening's plan.
- A viewing time is saved as the instants that its site times have in the site's zone. That zone changes only if each viewing time that still takes reports then agrees with it (18). Times that an earlier release left out of step with a corrected zone stay as they are.
- Correcting a zone moves just the viewing times that haven't begun, on undecided evenings, whatever has been reported (3). That it's refused at just the right times, with or without a report, and from when the refusal says to try again, are only tested.
- An evening's first decision saves each observing site's name, and a correction saves the same ones (11). A decision from an earlier release has no names, so its evening follows a rename until it's next corrected, which fixes them as they are then.

**Proved of what people do,** whenever it succeeds.
- A report is saved with the finding and the note that were sent, a question or an answer with its text, and a decision with the chair's ruling and statement. That a review or a verdict is saved as it was chosen is only tested.
- Only publishing adds a decision (7). Only sending or entering a report adds one (1), and only withdrawing changes one (5).
- Only reviewing or pressing "I've read this" marks a sighting as read. It marks only the answers that the page lists (8). That the page lists just the ones that it showed is only tested.
- The chair has to confirm a ruling that begins the month with no accepted sighting, or completes thirty days despite one (16).
- The chair has to say that they aren't waiting, if a site that's "Sighting not accepted" has viewing time left. That they have to for a silent site, or after an early report of cloud or a clear sky, is only tested.

**Proved of what people are sent.**
- Before the decision, an observer can read only their own reports and their site's (3). A visitor's board never has reports. Only the committee gets reviews and marks as read.
- Only the committee and the witness get a sighting's questions, and a witness outside the committee isn't told who asked (13). Outside the committee, a verdict is always the newest decision's (15).
- The compiler checks that the rest of the server reads or counts reports, reviews, questions and verdicts only through the few functions that apply those limits. That a board has every report, review and question that its reader may see is only tested.
- A board lists each observing site once, by the name that the newest decision saved, if any (11).
- For someone who may read a site's reports, its status agrees with them (1). The committee's goes by the present verdicts, and an observer's by the newest decision's (15). Anyone else gets the status that the newest decision saved, or before that, only whether the site's viewing time has begun (3).
- A board has every decision's ruling and statement as they were saved, newest first. Each decision lists every site that it saved a verdict for, with the right count of each verdict. One from before there were verdicts has no list. The names in that list, and leaving out the other sites, are only tested.
- Each row in the list of evenings has the number of sites with viewing times, and no other count until one of those has begun. An evening with no decision has no ruling there (17). That every evening has a row is only tested.
- For the committee, a row counts each site that has a standing report once, and each standing sighting that's accepted (17). An observer gets the same by the newest decision's verdicts (15), or no counts while a site that has begun is sealed from them (3). A visitor gets only the counts of what the newest decision saved, and none before that.
- The site that's picked as "the last" is due no sooner than any other that's unfinished and still has time. One that's "Sighting not accepted" is unfinished until its viewing time ends, and no longer. Which other sites are unfinished, the times that a board gives, and that it names the site that was picked, are only tested.

**Only tested,** mostly by scenes that run the real page and server.
- That allowed actions succeed. src/model.tests plays generated evenings against a plain model, and compares what's accepted and what each person is shown.
- That every byte of an outsider's replies is the same whether or not a sealed site has reported, withdrawn or had its sighting read, a question has been asked or answered, or a verdict has been recorded or changed without being published. A witness's are the same whichever member asked. Sign-in is left out of that test, and nothing checks how long a reply takes. An observer's board takes about a microsecond longer for each of the evening's reports, sealed or not.
- The alert for a sighting that's withdrawn after the decision, and that only the committee gets it. It's proved that a withdrawal saves how many decisions came before it. One from an earlier release goes by its time.
- That reports, the plan and an observer's own panel name a site as the timeline does, and that a visitor's whole page reads the same until a correction (11).
- That publishing is stopped by a report, a review or a verdict that differs from what the chair's screen showed.
- That Arabic text is set apart from the words around it, on each screen and in each dialog.
- That data from earlier releases opens and counts as it did. src/old_data has samples.
- Which account has which role, that only an observer who isn't disabled has a post, which evening the front page opens on, races, lost replies, crashes, which ruling the list of evenings gives, and all that the page sends and shows, including the tally, the month's first day, "No sighting was accepted." and what fits on a screen.

## The code
Start with src/records.stet, which has the saved rows, then src/rules.stet, src/access.stet and src/status.stet. The other files in src/ export what the screens in site/src/ call, and each has its tests beside it. Run `stet accept` after a saved type changes.

The page uses Stet's look, data tables, dialogs, menus, toasts, combobox and icons. Two lists don't use extra/data_table: the timeline is a drawing whose rows share a scale, and the viewing times are one form whose fields belong to a draft. site/catalogs/en.json only adds direction marks to Stet's own messages that quote what someone typed. Countdowns don't use widgets/relative_time, since they have to agree with the server's clock and not the device's.

## Putting it online
Stet's pages are experimental.

For a hosting service, run `stet release --verify --target x86_64-linux-gnu` and then `stet deploy docker`, which adds a Dockerfile and out/backup. Ship everything in out/, and give it these settings. `stet doc DEPLOY BACKUPS` has the rest.
- HOST=0.0.0.0 serves other machines, and PORT is 8080 by default. HOSTS lists the names that people call it by, separated by commas, such as crescent.example.com. The server refuses any other, apart from an address or a local name such as localhost.
- STET_BEHIND_PROXY=https says that a proxy in front of it handles TLS. With no proxy, as on a local network, set it to `none`. Passwords and cookies then travel unencrypted.
- DATA is the folder that it saves in, which has to be on a disk that lasts. After the first start, set DATA_THERE=1, so that it won't start empty if that disk is missing. Back it up with `out/backup --from FOLDER --to NEW_FOLDER`, and never with cp.
- Back up before an upgrade. A release from before there were verdicts refuses this one's data, so going back to it takes that backup.
- ADMIN_EMAIL and ADMIN_PASSWORD add the first chair. Use an address that's yours, since its mail can reset the password. If no chair can sign in, a new address adds another.
- SMTP is the mail relay's HOST:PORT, and SMTP_LOGIN is user:password@HOST if it needs a login. MAIL_FROM is the sender's address, and SITE_URL is where a mail's links lead.
