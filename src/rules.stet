// The rules that every change to the saved data has to follow. `State.rules` names each one, and
// applies it. The mutations refuse first, in words that suit the person.
import server/saved_state { Tx }
import ./roles
import ./state { State }

pub fn names_are_own(before: State, after: State, tx: Tx) -> Bool {
  roles.is_on_committee(tx.role)
    or after.names.all_changes(before.names, (id, _, _) => id == tx.user_id)
}

pub fn committee_plans(before: State, after: State, tx: Tx) -> Bool {
  is_on_committee = roles.is_on_committee(tx.role)
  after.sites.all_changes(before.sites, (_, _, _) => is_on_committee)
    and after.postings.all_changes(before.postings, (_, _, _) => is_on_committee)
    and after.evenings.all_changes(before.evenings, (_, _, _) => is_on_committee)
    and after.viewings.all_changes(before.viewings, (_, _, _) => is_on_committee)
}
