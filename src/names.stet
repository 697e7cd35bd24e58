// The names that people go by. The board shows a name and not an account, so no two may share one.
import calls
import unicode
import ./records { UserName }
import ./state { State }

// Two names have the same key if they differ only in capitals, spaces, characters that don't show,
// or the way that a letter was typed.
pub fn key_of(name: Str) -> Text {
  var visible = ""
  for word in unicode.words(unicode.nfkc(name)) {
    for char in word.chars {
      if unicode.is_printable(char) and not unicode.is_default_ignorable(char) {
        visible.push_char(char)
      }
    }
  }

  unicode.name_key(visible)
}

// The ids of those who have this name. There's only more than one if they took it before names had
// to differ.
pub fn holders(db: State, name: Str) -> List<Text> {
  claim has_every_holder(result, db, name)

  wanted = key_of(name)
  db.names.all().keys().filter(id => db.names.get(id) is some(held) and key_of(held) == wanted)
}

pub spec fn has_every_holder(ids: [Text], db: State, name: Str) -> Bool {
  every id: Text {
    if db.names.row(id) is some(held) and key_of(held) == key_of(name) { ids.has(id) }
  }
}

pub fn is_free_for(db: State, user_id: Str, name: Str) -> Bool {
  holders(db, name).all(holder => holder == user_id)
}

pub fn give(edit db: State, user_id: Str, name: UserName) {
  if not is_free_for(db, user_id, name) {
    fail calls.invalid("Someone else has that name. Add something that tells the two apart.")
  }

  db.names.put(user_id, name)
}
