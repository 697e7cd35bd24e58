// Who may see and do what. An export that takes `Staff` is for the committee alone, and every other
// test of who the user is belongs in this file.
import calls
import server/backend { Staff }
import ./roles

pub fn check_is_chair(staff: Staff) {
  if not roles.is_chair(staff.role) { fail calls.forbidden("Only the chair can do that.") }
}
