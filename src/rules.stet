// The rules that every change to the saved data has to follow. Each is checked on every write, and
// `proved require` has the prover show that no mutation can break it. The mutations refuse first,
// in words that suit the person.
import server/saved_state { Tx }
import ./roles
import ./state { State }

pub fn for_people(before: State, after: State, edit tx: Tx) {
  only_own_name = after.names.all_changes(before.names, (id, _, _) => id == tx.user_id)
  tx.guard_rule(
    "only the committee can set someone else's name",
    only_own_name or roles.is_on_committee(tx.role),
  )
}

pub fn for_plans(before: State, after: State, edit tx: Tx) {
  is_on_committee = roles.is_on_committee(tx.role)
  committee_plans = after.sites.all_changes(before.sites, (_, _, _) => is_on_committee)
  kept_committee_plans = tx.keeps_rule("only the committee makes plans", committee_plans)
  proved require kept_committee_plans
}
