# Waiting for the West

An evening board for a crescent sighting committee. The committee lists its sites and their viewing times. Observers report the crescent seen, a clear sky with no crescent, or cloud, and the board shows which sites are still to come, which are overdue and when the last could report. Members review each claimed sighting, and the chair publishes the decision for anyone to read. NOTES.md has the rules.

    ADMIN_EMAIL=you@example.com ADMIN_PASSWORD=… stet run --watch

Open http://127.0.0.1:8081, sign in as the chair, and put your name in under Your account. Then add sites, invite people and plan an evening. Until mail is set up, each invitation's link is printed in the terminal. Any chair can demote or disable another. That command and `stet test` need Node 22.15 or later.

## What's proved, and what's tested
`stet prove` shows these for every mutation, including any that's added later. They're checked again on every write.
- No decision is saved while a sighting from that evening lacks that chair's mark as read, or stands without a review. Nobody can make that mark for someone else, or before the sighting arrives.
- Only a chair publishes, in their own name, and a decision is never edited or erased. That the ruling saved is the one they chose is only tested.
- A report comes from an observer at that site, or is marked as phoned in to a committee member. None is taken before the viewing time, and none is changed, except to be withdrawn.
- Only the committee changes sites, postings and plans, or reviews sightings. Nobody reviews in another's name, or a sighting that they sent as an observer.

These are proved of one function each.
- A site is "Clear, not seen" exactly when it has a report that stands, and all that stand say so. It's a claimed sighting exactly when one that stands says so. Gathering its reports, working out its times and adding up the tally are only tested.
- No unfinished site that still has time is due later than the one that's named as the last. Which sites are unfinished is only tested.
- A report is opened only for the committee, for its own site's observers, or once the evening has a decision. A review is opened only for the committee. The compiler checks that queries and mutations have no other way to look inside either.

The rest is only tested, mostly by scenes that run the real page and server. That includes which account has which role, that allowed actions succeed, that an outsider can't tell whether a site has reported, races with publishing, lost replies, crashes, and all that the page shows. That a plan can't change after a report or a decision is checked on every write, and not proved.

## The code
Start with src/records.stet, which has the saved rows, then src/rules.stet, src/access.stet and src/status.stet. The other files in src/ export what the screens in site/src/ call, and each has its tests beside it. Run `stet accept` after a saved type changes.

The page uses Stet's look, data tables, dialogs, menus, toasts, combobox and icons. Two lists don't use extra/data_table: the timeline is a drawing whose rows share a scale, and the viewing times are one form whose fields belong to a draft. Countdowns don't use widgets/relative_time, since they have to agree with the server's clock and not the device's.

## Putting it online
Stet's pages are experimental.

For a hosting service, run `stet release --verify --target x86_64-linux-gnu` and then `stet deploy docker`, which adds a Dockerfile and out/backup. Ship everything in out/, and give it these settings. `stet doc DEPLOY BACKUPS` has the rest.
- HOST=0.0.0.0 serves other machines, and PORT is 8080 by default. HOSTS lists the names that people call it by, separated by commas, such as crescent.example.com. The server refuses any other, apart from an address or a local name such as localhost.
- STET_BEHIND_PROXY=https says that a proxy in front of it handles TLS. With no proxy, as on a local network, set it to `none`. Passwords and cookies then travel unencrypted.
- DATA is the folder that it saves in, which has to be on a disk that lasts. After the first start, set DATA_THERE=1, so that it won't start empty if that disk is missing. Back it up with `out/backup --from FOLDER --to NEW_FOLDER`, and never with cp.
- ADMIN_EMAIL and ADMIN_PASSWORD add the first chair. Use an address that's yours, since its mail can reset the password. If no chair can sign in, a new address adds another.
- SMTP is the mail relay's HOST:PORT, and SMTP_LOGIN is user:password@HOST if it needs a login. MAIL_FROM is the sender's address, and SITE_URL is where a mail's links lead.
