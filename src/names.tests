import calls { Edit }
import tasks
import test_tabs { css }
import server/scenarios { kill, start }
import ./account
import ./actions { add_site, change_name }
import ./committee { id_of, invited, signed_in }
import ./main { play }
import ./people
import ./records { UserName }

test "capitals, spaces and hidden characters don't make a new name" {
  disguised = each(
    "bob lee",
    " Bob  Lee ",
    "BobLee",
    "Bob\u{a0}Lee",
    "Bob\nLee",
    "B\u{200b}ob Lee",
    "Bob Lee\u{3164}",
    "\u{ff22}ob Lee",
    "Bob\u{1} Lee",
  )
  expect key_of(disguised) == key_of("Bob Lee")
}

// The ways that a name's case gets changed: by Unicode's rules, and by Turkish ones.
fn recased(name: Str) -> List<Text> {
  composed = unicode.nfc(name)
  [
    unicode.upper(name),
    unicode.lower(name),
    unicode.upper(composed.replace("i", "İ")),
    unicode.lower(composed.replace("I", "ı").replace("İ", "i")),
  ]
}

test "no letter of any alphabet makes a new name by changing its case" {
  for code in 0..0x20000 {
    letter = Char.of(code) else continue
    if not unicode.is_upper(letter) and not unicode.is_lower(letter) { continue }
    name = "a{letter}b"
    for other in recased(name) { expect key_of(other) == key_of(name) }
  }
}

// Each kind of i, accents that can go on one, and characters that don't show.
const pieces = ["I", "ı", "İ", "i", "ß", "b", "\u{307}", "\u{301}", "\u{328}"]
const unseen = [" ", "\u{a0}", "\u{200b}", "\u{200f}", "\u{3164}", "\u{2800}", "\u{1d159}"]

test "a name is the same however it's capitalized, typed or padded" (picks: List<(u8, u8)>) {
  name = picks.map(((piece, _)) => pieces[Int(piece) % pieces.size]).join("")
  padded = picks
    .map(((piece, gap)) => "{pieces[Int(piece) % pieces.size]}{unseen[Int(gap) % unseen.size]}")
    .join("")
  for other in recased(name) + [unicode.nfd(name), padded] { expect key_of(other) == key_of(name) }
}

expect key_of("Ame\u{301}lie") == key_of("Am\u{e9}lie")
expect key_of("Bob Lee") != key_of("Bob Lea") and key_of("Bob 1") != key_of("Bob 2")
expect key_of("Inés") != key_of("Ínés") and key_of("Żak") != key_of("Zak")
expect key_of("عمر") != key_of("عامر")

test "nobody takes a name that's in use, or is invited by it" with scenarios, test_tabs {
  play(() => {
    ((ann, _), _, chair) = (invited("ann"), invited("bob"), signed_in("chair"))
    tab = ann.open_tab("/account")
    tab.type("Your name", "Bob")
    tab.click("Save name")
    expect tab.has_text(css("main"), "Someone else has that name.")
    expect chair.send(Server.people.invite("Bob", "bob2@example.com", :observer)) fails e
      and e.message.contains("Someone else has that name.")
    expect chair.send(Server.people.list()).size == 3

    change_name(ann, "Ann")
    expect ann.send(Server.account.my_name()) == "Ann"
  })
}

test "Turkish capitals and a blank Braille cell don't make a new name" with scenarios {
  play(() => {
    ((ibrahim, _), (ann, _), chair) = (invited("ibrahim"), invited("ann"), signed_in("chair"))
    change_name(ibrahim, "İbrahim Yıldız")
    alike: List<UserName> = [
      "İBRAHİM YILDIZ",
      "İbrahim YILDIZ",
      "Ibrahim Yildiz",
      "İbrahim Yıldız\u{2800}",
    ]
    for name in alike {
      expect change_name(ann, name) fails e and e.message.contains("Someone else has that name.")
      expect chair.send(Server.people.invite(name, "bob@example.com", :observer)) fails e
        and e.message.contains("Someone else has that name.")
    }

    _ = add_site(chair, "Diyarbakır", "Europe/Istanbul")
    expect add_site(chair, "DİYARBAKIR", "Europe/Istanbul") fails e
      and e.message == "There's already a site with that name."
  })
}

test "an invitation can be sent again, and withdrawing it frees the name" with scenarios {
  play(() => {
    chair = signed_in("chair")
    for _ in 0..2 {
      chair.send(Server.people.invite("Bob", "bbo@example.com", :observer))
    }

    chair.send(Server.people.withdraw(id_of(chair, "bbo")))
    expect chair.send(Server.people.invite("Bob", "bob@example.com", :observer)) succeeds
  })
}

test "when two people ask for a name at once, one of them gets it" with scenarios {
  play(() => {
    old_names: List<UserName> = ["ann", "bob"]
    clients = old_names.map(name => invited(name).0)
    simulate(only: [], () => {
      replies = tasks.map_index(
        2,
        i => clients[i].post_call(Server.account.rename(Edit.of(old_names[i], "Cy"))),
      )
      expect replies.count(reply => reply.status() < 300) == 1
      expect replies.count(reply => reply.contains("Someone else has that name.")) == 1
    })
  })
}

test "a chair who is added to replace the first gets a name of their own" with scenarios {
  play(() => {
    kill()
    start(["ADMIN_EMAIL=rescuer@example.com"])
    expect signed_in("rescuer").send(Server.account.my_name()) == "The chair 2"
  })
}
