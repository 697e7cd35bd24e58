// The rows that the server saves. A form shows the message that follows each `where`.

pub type UserName = Text
  where not it.is_blank() and it.char_count() <= 100, "Enter a name of up to 100 characters."

pub type SiteName = Text
  where not it.is_blank() and it.char_count() <= 60, "Enter a name of up to 60 characters."

// Sites are numbered from 1. An id from `tx.new_id()` would count the changes that came before it,
// and so tell an observer that other sites had been reporting.
pub type SiteId = Int

// `zone` is a time zone's name, such as Africa/Johannesburg.
pub data Site { name: SiteName, zone: Text, is_retired: Bool = false }
