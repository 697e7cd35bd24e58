// The names that people go by. The board shows a name and not an account, so no two may share one.
import calls
import unicode
import ./legible
import ./records { UserName }
import ./state { State }

// Two names have the same key if they differ only in capitals, spaces, characters that don't show,
// or the way that a letter was typed.
pub fn key_of(name: Str) -> Text {
  var visible = ""
  for char in unicode.nfkc(name).chars {
    if legible.shows(char) { visible.push_char(char) }
  }

  with_one_i(unicode.name_key(visible))
}

// Turkish pairs I with ı and İ with i, where other languages pair I with i, so all four count as
// one letter. Unicode's lower case of İ is an i with a second dot.
fn with_one_i(lower_case: Str) -> Text {
  var plain = "", is_on_i = false
  for char in unicode.nfd(lower_case.replace("ı", "i")).chars {
    if unicode.mark_category(char) is none { is_on_i = char == 'i' }
    if not (is_on_i and char == '\u{307}') { plain.push_char(char) }
  }

  plain
}

// The ids of those who have this name. There's only more than one if they took it under an earlier
// release, which let such names through.
pub fn holders(db: State, name: Str) -> List<Text> {
  claim has_every_holder(result, db, name)

  wanted = key_of(name)
  db.names.all().keys().filter(id => db.names.get(id) is some(held) and key_of(held) == wanted)
}

pub spec fn has_every_holder(ids: [Text], db: State, name: Str) -> Bool {
  every id: Text {
    if db.names.row(id) is some(held) and key_of(held) == key_of(name) { ids.has(id) }
  }
}

pub fn is_free_for(db: State, user_id: Str, name: Str) -> Bool {
  holders(db, name).all(holder => holder == user_id)
}

pub fn give(edit db: State, user_id: Str, name: UserName) {
  // A name that's already saved is kept, even if someone else's has come to match it.
  if db.names.get(user_id) == name { return }
  legible.check_shows(name)
  if not is_free_for(db, user_id, name) {
    fail calls.invalid("Someone else has that name. Add something that tells the two apart.")
  }

  db.names.put(user_id, name)
}
