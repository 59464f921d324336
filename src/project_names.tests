// Scenes about which projects' names are the same, and what order they go in.
import random
import sim
import test_tabs { css }
import unicode
import server/scenarios
import ./board
import ./disabling
import ./earlier_releases { rename_as_before }
import ./main { play }
import ./office { Office }

with scenarios, test_tabs

const taken = "Another project has that name."
const broken = "A name can't have a line break in it."

fn board_names(acme: Office) -> List<Text> {
  acme.dana.send(Server.board.standings()).map(it => it.name)
}

test "the board and the question about disabling ignore accents in their order" {
  play(() => {
    (acme, _, _) = Office.with_projects()
    for name in ["Zephyr", "Écho"] { _ = acme.add_project(name) }
    tab = acme.dana.open_tab("/")
    expect tab.texts(css(".ranking .title a")) == ["Atlas", "Beacon", "Écho", "Zephyr"]
    for target in ["People", "Change ann@example.com", "Disable"] { tab.click(target) }
    expect tab.has_text(css("dialog p"), "They'll leave Atlas, Beacon, Écho, and Zephyr.")
  })
}

test "a name is refused if it has a line break, or differs from another by nothing visible" {
  play(() => {
    (acme, _, beacon) = Office.with_projects()
    for (name, reason) in [
      ("At\u{200B}las", taken),
      ("At\u{AD}las", taken),
      ("North\nStar", broken),
      ("\u{AD}", "Enter a name of up to 60 characters."),
    ] {
      expect acme.add_project(name) fails e and e.message == reason and e.field == "name"
      expect acme.rename(beacon, name) fails e and e.message == reason
    }
  })
}

test "names differ by an accent, a space, or a letter that only looks like another" {
  play(() => {
    acme = Office()
    names: [Str] = ["Atlas", "At las", "\u{410}tlas", "Écho", "Echo"]  // U+0410 is Cyrillic.
    for name in names { _ = acme.add_project(name) }
    expect board_names(acme).size == names.size
  })
}

test "a project keeps a name that an earlier release allowed, but no other can take it" {
  play(() => {
    (acme, atlas, beacon) = Office.with_projects()
    (twin, north) = (acme.add_project("Twin"), acme.add_project("North"))
    rename_as_before(twin, "At\u{200B}las")
    rename_as_before(north, "North\nStar")

    tab = acme.dana.open_tab("/")
    expect tab.count(css(".ranking .title a")) == 4
    for id in [atlas, beacon, twin, north] {
      tab.visit("/projects/{id}/edit")
      tab.type("Goal", "Ship by June")
      tab.click("Save")
      expect tab.texts(css("hgroup p")) == ["Ship by June"]
    }

    expect board_names(acme) == ["Atlas", "At\u{200B}las", "Beacon", "North\nStar"]
    expect acme.rename(beacon, "At\u{200B}las") fails e and e.message == taken
    expect acme.rename(north, "North\nPole") fails e and e.message == broken
    acme.rename(north, "North Star")
    acme.rename(twin, "Atlas II")
  })
}

// A letter has its place in the alphabet, and several ways to be typed.
table Letter | plain: Str | spellings: Str {
  a          | "a"        | "a A"
  e          | "e"        | "e E"
  e_acute    | "e"        | "é É e\u{301} E\u{301}"
  o_slash    | "o"        | "ø Ø"
  z          | "z"        | "z Z"
}

fn any_invisible(edit rng: random.Rng) -> Char {
  ranges = unicode.property_ranges("Default_Ignorable_Code_Point") else never
  at = 2 * rng.below(ranges.size / 2)
  Char.of(ranges[at + rng.below(2)]) else never
}

// Returns one of the ways to type these words, with things that don't show between their parts.
fn any_spelling(words: [List<Letter>], edit rng: random.Rng) -> Text {
  var plain = "", typed = ""
  for i, word in words {
    plain += ["", " ", "  ", "\u{A0}", "\t"][if i == 0 { rng.below(2) } else { 1 + rng.below(4) }]
    for letter in word {
      spellings = letter.spellings.words().list()
      plain += spellings[rng.below(spellings.size)]
    }
  }

  for c in "{plain} ".chars {
    if rng.below(4) == 0 { typed.push_char(any_invisible(edit rng)) }
    if rng.below(20) == 0 { typed.add(["\u{1}", "\u{7F}", "\u{FFF9}"][rng.below(3)]) }
    typed.push_char(c)
  }

  typed
}

fn plainly(words: [List<Letter>]) -> Text {
  words.map(word => word.map(it => it.plain).join("")).join(" ")
}

test "however names are typed, they clash and are ordered just as their letters are" (
  seed: sim.Seed,
) {
  play(() => {
    acme = Office()
    var saved = Map<Text, (List<List<Letter>>, Text)>(), rng = random.new(seed)
    for _ in 0..25 {
      words = List.filled_by(1 + rng.below(2), _ => {
        List.filled_by(1 + rng.below(3) / 2, _ => Letter.all[rng.below(Letter.all.size)])
      })

      has_break = rng.below(6) == 0
      line_break = ["\n", "\r", "\u{B}", "\u{C}", "\u{85}", "\u{2028}", "\u{2029}"][rng.below(7)]
      name = "{any_spelling(words, edit rng)}{if has_break { line_break } else { "" }}"
      renamed = saved.keys().get(rng.below(2 * saved.size + 1))
      is_taken = saved.any((id, it) => it.0 == words and id != renamed)
      refusal = {
        if renamed is some(id) { acme.rename(id, name) }
        saved[renamed else acme.add_project(name)] = (words, name)
        Text("")
      } catch e {
        e.message
      }

      expect refusal == if has_break { broken } else if is_taken { taken } else { "" }
    }

    in_order = saved.values().sorted_by(it => plainly(it.0)).map(it => it.1)
    expect board_names(acme) == in_order
    expect acme.dana.send(Server.disabling.departure(acme.member_ids[0])).leaving == in_order
  })
}
