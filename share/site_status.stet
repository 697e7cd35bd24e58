// Where a site can stand on an evening. src/status.stet works that out from its reports.

// The first three are kinds of silence, which differ only in the time. The last three are kinds of
// sighting, where `sighting` is one that's only claimed.
pub type Status = to_come | watching | overdue | cloud | clear | not_accepted | sighting | accepted

// Whether a site that has reported this could still see the crescent, while its viewing time lasts.
// The server goes by this in saying that a site is unfinished, and the page in saying why.
pub table could_still_see_crescent(status: Status?) -> Bool {
  some(:clear | :cloud | :not_accepted) => true
  else                                  => false
}
