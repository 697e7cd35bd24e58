// The rules that every change to the saved data has to follow. `State.rules` names each one, and
// applies it. The mutations refuse first, in words that suit the person.
import time { Date }
import server/private_rows { Private }
import server/saved_state { Tx }
import ./names
import ./records { EarlierReview, Report, SiteId, Withdrawal }
import ./roles
import ./state { State }

pub fn names_are_own(before: State, after: State, tx: Tx) -> Bool {
  after.names.all_changes(
    before.names,
    (id, _, _) => id == tx.user_id or roles.is_on_committee(tx.role),
  )
}

pub fn names_differ(before: State, after: State) -> Bool {
  after.names.all_changes(before.names, (id, _, new_name) => {
    taken = names.key_of(new_name else return true)
    after.names.all().keys().all(other_id => {
      other_id == id or names.key_of(after.names.get(other_id) else return true) != taken
    })
  })
}

pub fn committee_plans(before: State, after: State, tx: Tx) -> Bool {
  is_on_committee = roles.is_on_committee(tx.role)
  after.sites.all_changes(before.sites, (_, _, _) => is_on_committee)
    and after.postings.all_changes(before.postings, (_, _, _) => is_on_committee)
    and after.evenings.all_changes(before.evenings, (_, _, _) => is_on_committee)
    and after.viewings.all_changes(before.viewings, (_, _, _) => is_on_committee)
}

pub fn plans_stay_on_record(before: State, after: State) -> Bool {
  evenings_stay = after.evenings.all_changes(before.evenings, (date, _, new_evening) => {
    before.decisions.count_under(date) == 0
      and (new_evening is not none or before.report_rows().count_under(date) == 0)
  })

  evenings_stay and after.viewings.all_changes(before.viewings, (key, _, _) => {
    before.decisions.count_under(key.0) == 0 and before.report_rows().count_under(key) == 0
  })
}

// What a loop that edits viewing times has to keep true, for the rule above to be proved.
pub spec fn keeps_fixed_times(before: State, after: State) -> Bool {
  every key: (Date, SiteId) {
    if before.decisions.count_in(:under(key.0)) > 0
        or before.report_rows().count_in(:under(key)) > 0 {
      identical(after.viewings.row(key), before.viewings.row(key))
    }
  }
}

// ## Reports

// The claim in main.stet lets only `State.rules` call this.
fn opened<T>(stored: Private<T>) -> read T {
  from stored

  stored.read(private_rows.read_as(stored.owner)) else never
}

pub fn reports_are_own(before: State, after: State, tx: Tx) -> Bool {
  after.report_rows().all_changes(before.report_rows(), (key, old_row, new_row) => {
    if old_row is not none { return true }
    report = opened(new_row else return true)
    report.entered_by == tx.user_id
      and if report.is_relayed {
        roles.is_on_committee(tx.role)
      } else {
        before.postings.get(tx.user_id) == key.1
      }
  })
}

// The committee reads the name and the address, and not `entered_by`.
pub fn reports_are_signed(before: State, after: State, tx: Tx) -> Bool {
  after.report_rows().all_changes(before.report_rows(), (_, old_row, new_row) => {
    if old_row is not none { return true }
    report = opened(new_row else return true)
    if report.is_relayed { return report.witness_email is none }
    is_own_name(before, tx, report.witness)
      and report.witness_email == tx.members.get(tx.user_id)?.name
  })
}

fn is_own_name(before: State, tx: Tx, name: Str) -> Bool {
  name == (before.names.get(tx.user_id) else "Someone")
}

// Otherwise a report that came after the decision could pass as one that it rested on.
pub fn reports_are_dated(before: State, after: State, tx: Tx) -> Bool {
  after.report_rows().all_changes(before.report_rows(), (key, old_row, new_row) => {
    if old_row is not none { return true }
    report = opened(new_row else return true)
    report.received_at == tx.now
      and report.decisions_before == before.decisions.count_under(key.0)
      and report.withdrawal is none
  })
}

pub fn reports_follow_sunset(before: State, after: State, tx: Tx) -> Bool {
  after.report_rows().all_changes(before.report_rows(), (key, old_row, _) => {
    old_row is not none
      or (after.viewings.get((key.0, key.1)) is some(viewing) and viewing.starts_at <= tx.now)
  })
}

pub fn reports_stay(before: State, after: State, tx: Tx) -> Bool {
  after.report_rows().all_changes(before.report_rows(), (_, old_row, new_row) => {
    was = opened(old_row else return true)
    saved = opened(new_row else return false)
    may_withdraw = if was.is_relayed {
      roles.is_on_committee(tx.role)
    } else {
      was.entered_by == tx.user_id
    }

    may_withdraw
      and was.withdrawal is none
      and saved == Report { ..was, withdrawal: Withdrawal { by: tx.user_id, at: tx.now } }
  })
}

// ## Reviews

// This is what stops a witness from changing their name, and then reviewing their own sighting.
pub fn witnesses_are_noted(before: State, after: State) -> Bool {
  after.report_rows().all_changes(before.report_rows(), (_, old_row, new_row) => {
    if old_row is not none { return true }
    report = opened(new_row else return true)
    if not report.is_relayed { return true }
    witness = names.key_of(report.witness)
    before.names.all().keys().all(id => {
      report.witness_ids.has(id) or names.key_of(before.names.get(id) else return true) != witness
    })
  })
}

pub fn reviews_are_own(before: State, after: State, tx: Tx) -> Bool {
  after.reviews.all_changes(before.reviews, (key, _, _) => {
    report = opened(before.report_rows().get((key.0, key.1, key.2)) else return false)
    has_their_name = before.names.get(tx.user_id) is some(name)
      and names.key_of(name) == names.key_of(report.witness)
    may_be_own_sighting = report.entered_by == tx.user_id
      or report.witness_ids.has(tx.user_id)
      or (report.is_relayed and has_their_name)
    roles.is_on_committee(tx.role) and key.3 == tx.user_id and not may_be_own_sighting
  })
}

pub fn readings_are_own(before: State, after: State, tx: Tx) -> Bool {
  after.readings.all_changes(before.readings, (key, _, _) => {
    key.3 == tx.user_id and before.report_rows().has((key.0, key.1, key.2))
  })
}

// A review can be replaced. If there's been a decision since the sighting came, the old one is
// kept.
pub fn reviews_stay(before: State, after: State, tx: Tx) -> Bool {
  after.reviews.all_changes(before.reviews, (key, old_row, new_row) => {
    saved = opened(new_row else return false)
    was = opened(old_row else return saved.earlier.is_empty())
    report = opened(before.report_rows().get((key.0, key.1, key.2)) else return false)
    is_replaced = saved.opinion != was.opinion or saved.reason != was.reason
    if is_replaced and before.decisions.count_under(key.0) > report.decisions_before {
      kept = EarlierReview { opinion: was.opinion, reason: was.reason, replaced_at: tx.now }
      saved.earlier == was.earlier + [kept]
    } else {
      saved.earlier == was.earlier
    }
  })
}

pub fn readings_stay(before: State, after: State) -> Bool {
  after.readings.all_old_rows(before.readings, _ => false)
}

// ## Decisions

pub fn chair_publishes(before: State, after: State, tx: Tx) -> Bool {
  after.decisions.all_changes(before.decisions, (_, old_decision, new_decision) => {
    old_decision is none and roles.is_chair(tx.role) and new_decision?.chair_id == tx.user_id
  })
}

// The readings are those from before the change, so publishing can't mark a sighting as read
// itself.
pub fn sightings_are_heard(before: State, after: State, tx: Tx) -> Bool {
  after.decisions.all_changes(before.decisions, (decision_key, _, _) => {
    after.report_rows().all().under(decision_key.0).keys().all(key => {
      report = opened(after.report_rows().get(key) else return true)
      is_read = before.readings.has((key.0, key.1, key.2, tx.user_id))
      needs_review = report.withdrawal is none and before.reviews.count_under(key) == 0
      report.finding is not :seen(_) or (is_read and not needs_review)
    })
  })
}
