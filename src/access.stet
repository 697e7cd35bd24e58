// Who may see and do what. An export that takes `Staff` is for the committee alone, and every other
// test of who the user is belongs in this file.
import calls
import server/backend { Staff, User }
import ./roles

pub fn check_is_chair(staff: Staff) {
  if not roles.is_chair(staff.role) { fail calls.forbidden("Only the chair can do that.") }
}

pub type Audience = visitor | observer | committee

pub fn audience(user: User?) -> Audience {
  known = user else return :visitor
  if roles.is_on_committee(known.role) { :committee } else { :observer }
}

pub fn may_read_site(user: User?) -> Bool { audience(user) is :committee }
