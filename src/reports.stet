// What observers report, and what the committee enters for those who phone in.
import calls
import time { Date, TimeOfDay }
import server/backend { Staff, Tx, User }
import ./access
import ./account
import ./legible
import ./names
import ./records {
  Finding, Note, QuestionKey, Report, ReportKey, SiteId, UserName, Viewing, Withdrawal,
  max_reports_an_evening,
}
import ./site_clock
import ./sites
import ./state { State }

pub data ReportId { date: Date, site_id: SiteId, number: Int }

pub fn ReportId.new(key: ReportKey) -> ReportId {
  ReportId { date: key.0, site_id: key.1, number: key.2 }
}

pub fn ReportId.row_key(self) -> ReportKey { (@date, @site_id, @number) }

pub fn ReportId.question_key(self, question: Int) -> QuestionKey {
  (@date, @site_id, @number, question)
}

// A witness still finds their own, after a move to another site.
pub fn find(db: State, user: User, id: ReportId) -> Report {
  access.report(db, user, id.row_key())
    else access.own_report(db, user, id.row_key())
    else fail calls.not_found("There's no such report.")
}

pub fn find_sighting(db: State, user: User, id: ReportId) -> Report {
  if access.report(db, user, id.row_key()) is some(report) and report.is_sighting() {
    return report
  }

  fail calls.not_found("There's no such sighting.")
}

pub fn check_stands(claimed: Report) {
  if not claimed.stands() { fail calls.invalid("That sighting has been withdrawn.") }
}

// `site_id` is the site that the observer's screen showed, in case they've been moved since.
export mutation submit(
  user: User,
  edit db: State,
  edit tx: Tx,
  date: Date,
  site_id: SiteId,
  finding: Finding,
  note: Note,
) {
  claim if succeeds {
    added_report(old db, db, date, site_id) is some(saved)
      and saved.finding == finding
      and saved.note == note
      and not saved.is_relayed
      and saved.entered_by == tx.user_id
  }

  // The proofs of `State.rules` need these two.
  claim if succeeds {
    every key: ReportKey {
      if key.0 == date and access.saved_report((old db).report_rows(), key) is some(other) {
        other.is_relayed or other.entered_by != tx.user_id or other.withdrawal is not none
      }
    }
  }

  claim if succeeds {
    access.sent_count((old db).report_rows(), date, tx.user_id) < max_reports_an_evening
  }

  // The checks below go by `user` and the rules by `tx`, which a proof doesn't know are the same.
  if user.id != tx.user_id { panic("a change is made in its caller's name") }
  access.check_is_posted_at(db, tx, site_id)
  if has_standing_report(db, user, date) {
    fail calls.invalid("You've already reported. To change your report, withdraw it first.")
  }

  if why_at_limit(db, user, date) is some(reason) { fail calls.invalid(reason) }

  witness = account.name_of(db, tx.user_id)
  add(edit db, date, site_id, Report {
    finding,
    note,
    witness,
    witness_email: tx.members.get(tx.user_id)?.name,
    entered_by: tx.user_id,
    is_relayed: false,
    received_at: tx.now,
  })
}

export mutation relay(
  _: Staff,
  edit db: State,
  edit tx: Tx,
  date: Date,
  site_id: SiteId,
  witness: UserName,
  finding: Finding,
  note: Note,
) {
  claim if succeeds {
    added_report(old db, db, date, site_id) is some(saved)
      and saved.finding == finding
      and saved.note == note
      and saved.is_relayed
      and saved.witness == witness
      and saved.witness_email is none
      and names.has_every_holder(saved.witness_ids, old db, witness)
  }

  legible.check_shows(witness, field: "witness")
  add(edit db, date, site_id, Report {
    finding,
    note,
    witness,
    witness_ids: names.holders(db, witness),
    entered_by: tx.user_id,
    is_relayed: true,
    received_at: tx.now,
  })
}

// The site's new report. It's none if there isn't one, or if any other report has changed.
spec fn added_report(before: State, after: State, date: Date, site_id: SiteId) -> Report? {
  next = (date, site_id, before.report_rows().count_in(:under((date, site_id))) + 1)
  if not after.report_rows().differs_only_at(before.report_rows(), next) { return none }
  access.saved_report(after.report_rows(), next)
}

pub fn has_standing_report(db: State, user: User, date: Date) -> Bool {
  access.own_reports(db, user, date).any(((_, report)) => report.stands())
}

// Returns none while the user may send more.
pub fn why_at_limit(db: State, user: User, date: Date) -> Text? {
  if access.own_reports(db, user, date).size < max_reports_an_evening { return none }
  "You've sent {max_reports_an_evening} reports for this evening. Phone the committee with any more."
}

fn add(edit db: State, date: Date, site_id: SiteId, report: Report) {
  // This comes first, so that one from before the viewing time isn't told to wait only for that.
  if report.finding is :clear
      and db.viewings.get((date, site_id)) is some(viewing)
      and report.received_at < clear_from(viewing) {
    clock = clear_from_by_site_clock(db, site_id, viewing)
    from = "{clock.hour.zero_pad(2)}:{clock.minute.zero_pad(2)}"
    fail calls.invalid("It's too early to report a clear sky. That's taken from {from} site time.")
  }

  if why_closed(db, date, site_id, report.received_at) is some(reason) {
    fail calls.invalid(reason)
  }

  if report.finding is :seen(sighting)
      and site_clock.moment_of(date, sighting.at, sites.find(db, site_id).zone)
        > report.received_at + clock_slack {
    fail calls.invalid(
      "That time hasn't come yet at the site. Check its clock, and am or pm.",
      field: "finding.seen.at",
    )
  }

  dated = Report { ..report, decisions_before: db.decisions.count_under(date) }
  db.add_report(date, site_id, dated)
}

// A clear sky speaks for the whole viewing time, so it's only taken once that's nearly over.
fn clear_from(viewing: Viewing) -> Moment { max(viewing.starts_at, viewing.ends_at - 10m) }

pub fn clear_from_by_site_clock(db: State, site_id: SiteId, viewing: Viewing) -> TimeOfDay {
  site_clock.minute_from(clear_from(viewing), sites.find(db, site_id).zone)
}

// A witness's watch may be a little fast.
const clock_slack = 2m

// A remote site may have no signal until it's back in town.
const late_reports_taken_for = 48h

// The last moment at which a report is taken.
pub fn closes_at(viewing: Viewing) -> Moment { viewing.ends_at + late_reports_taken_for }

// Returns none while the site can report.
pub fn why_closed(db: State, date: Date, site_id: SiteId, now: Moment) -> Text? {
  viewing =
    db.viewings.get((date, site_id)) else return "That site isn't observing on this evening."
  if now < viewing.starts_at {
    return "It's too early to report. The viewing time hasn't begun."
  }

  if now > closes_at(viewing) {
    return "It's too late to report. The viewing time ended more than two days ago."
  }

  none
}

// A report can't be edited, so its id is enough to say what the person saw.
export mutation withdraw(user: User, edit db: State, edit tx: Tx, id: ReportId) {
  report = find(db, user, id)
  if not access.may_withdraw(tx.user_id, tx.role, report) {
    fail calls.forbidden(
      if report.is_relayed {
        "Only a chair, or the member who entered a phoned-in report, can withdraw it."
      } else {
        "Only the observer who made a report can withdraw it."
      }
    )
  }

  if not report.stands() { return }
  decisions_before = db.decisions.count_under(id.date)
  withdrawal = Withdrawal { by: tx.user_id, at: tx.now, decisions_before }
  db.put_report(id.row_key(), Report { ..report, withdrawal })
}
