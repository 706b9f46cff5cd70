import json
import unicode
import server/scenarios { Reply }
import ./club { add_match, add_member, pick, renew_token, saturday, steward, with_server }
import ./stored { run_sql }

with scenarios

fn join(name: Str) -> Reply {
  steward().post("/accounts", json.object().put("name", name).finish())
}

fn add_match_against(team: Str) -> Reply {
  body = json.object().put("home_team", "Rovers").put("away_team", team)
  steward().post("/matches", body.put("kickoff", saturday).finish())
}

test "a name can't be blank, or differ from another only in case or padding" {
  with_server(() => {
    _ = add_member("Ann")
    expect join(" aNN ").text_at("code") == "name_taken"
    expect join(" ").status() == 400
  })
}

test "invisible characters don't make a name different, and it's listed as it was typed" {
  with_server(() => {
    _ = add_member("Ann")
    for twin in [
      "An\u{200b}n",
      "Ann\u{200d}",
      "\u{2060}Ann",
      "A\u{ad}nn",
      "\u{feff}Ann",
      "Ann \u{200b}",
    ] {
      refused = join(twin)
      expect refused.status() == 409 and refused.text_at("code") == "name_taken"
    }

    expect join("Bo\u{200c}b").status() == 201
    expect steward().get("/accounts").text_at("items.2.name") == "Bo\u{200c}b"
    expect join("Bob").status() == 409
    expect join("\u{410}nn").status() == 201  // NOTES.md gives this limit. That A is Cyrillic.
  })
}

test "the kind of an i or of a space doesn't make a name different, but other accents do" {
  with_server(() => {
    _ = add_member("Bo")
    for at, name in ["Ayd\u{131}n", "\u{130}pek", "Ann Lee", "Zo\u{eb}"] {
      expect join(name).status() == 201
      expect steward().get("/accounts").text_at("items.{at + 2}.name") == name
    }

    for twin in [
      "AYDIN",
      "Aydin",
      "ipek",
      "I\u{307}PEK",
      "Ann\u{a0}Lee",
      "Ann  Lee",
      "Bo\u{2800}",
    ] {
      refused = join(twin)
      expect refused.status() == 409 and refused.text_at("code") == "name_taken"
    }

    expect join("AnnLee").status() == 201 and join("Zoe").status() == 201
  })
}

test "an account or a team can't have a name that shows as a blank" {
  with_server(() => {
    for blank in ["\u{200b}", "\u{200b} \u{200b}", "\u{2800}"] {
      expect join(blank).status() == 400 and add_match_against(blank).status() == 400
    }
  })
}

test "accounts and matches that an older build let in go on working, and their names are taken" {
  with_server(() => {
    id = add_match(saturday)
    run_sql("update fixture set away_team = {"\u{200b}"}")
    old_names: [Str; 11] = [
      "An\u{200b}n",
      "Ann",
      "Bo\u{200b} \u{200b}",
      "B\u{ad}o",
      "Zoe\u{200b}\u{308}",
      "\u{200b}",
      "\u{2800}",
      "Ayd\u{131}n",
      "AYDIN",
      "\u{130}pek",
      "Cy\u{a0} Lee",
    ]
    for name in old_names {
      run_sql("""
        insert into account (name, name_key, role) values ({name}, {unicode.name_key(name)}, 'member')
        """)
    }

    // The second start finds the keys as the first left them.
    for _ in 0..2 {
      scenarios.start([])
      for at, name in old_names {
        expect steward().get("/accounts").text_at("items.{at + 1}.name") == name
        expect pick(renew_token("member {at}", at + 2), id, 1, 0).status() == 200
      }

      for twin in ["ann", "An\u{200b}n", "Bo", "Zo\u{eb}", "Ayd\u{131}n", "ipek", "Cy Lee"] {
        expect join(twin).status() == 409
      }
    }

    expect steward().get("/standings").int_at("standings.size") == old_names.size
    expect steward().patch("/matches/{id}", `{"pot":5}`).text_at("away_team") == "\u{200b}"
  })
}

// Default_Ignorable_Code_Point, from Unicode's DerivedCoreProperties.txt. This leaves out the marks
// that change the direction of text, which no name may have.
const invisible_ranges: [(u32, u32)] = [
  (0xad, 0xad),
  (0x34f, 0x34f),
  (0x115f, 0x1160),
  (0x17b4, 0x17b5),
  (0x180b, 0x180f),
  (0x200b, 0x200d),
  (0x2060, 0x2065),
  (0x206a, 0x206f),
  (0x3164, 0x3164),
  (0xfe00, 0xfe0f),
  (0xfeff, 0xfeff),
  (0xffa0, 0xffa0),
  (0xfff0, 0xfff8),
  (0x1bca0, 0x1bca3),
  (0x1d173, 0x1d17a),
  (0xe0000, 0xe0fff),
]

fn character(code: u32) -> Char { Char.of(code) else panic("that isn't a character") }

test "no invisible character makes a twin, or a name that shows as a blank" {
  var invisible = List<Text>()
  for (first, last) in invisible_ranges {
    for code in first..=last { invisible.push("{character(code)}") }
  }

  with_server(() => {
    _ = add_member("Ann")
    for batch in invisible.chunks(97) {
      expect join("An{batch.join("")}n").status() == 409 and join(batch.join("")).status() == 400
    }
  })
}

// Each accent is a character of its own, so that something can come between it and its letter.
const words: [Str; 8] = [
  "ann",
  "ann lee",
  "annlee",
  "ayd\u{131}n ipek",
  "ayd\u{131}n i\u{323}pek",
  "zoe\u{308} o'neill",
  "\u{3c3}\u{3bf}\u{3c6}\u{3af}\u{3b1}",
  "\u{c774}\u{bbfc}",
]

// All that Unicode calls space separators, and the blank Braille cell.
const spaces: [u32; 18] = [
  0x20, 0xa0, 0x1680, 0x2000, 0x2001, 0x2002, 0x2003, 0x2004, 0x2005, 0x2006, 0x2007, 0x2008,
  0x2009, 0x200a, 0x202f, 0x205f, 0x3000, 0x2800,
]

const kinds_of_i: [Str; 4] = ["I", "i", "\u{130}", "\u{131}"]

type Space = Int where 0 <= it <= 17
type KindOfI = Int where 0 <= it <= 3
type Range = Int where 0 <= it <= 15

type Disguise =
  | capitals
  | small_letters
  | compose
  | decompose
  | swap_i(KindOfI, KindOfI)
  | pad_start(Space)
  | pad_end(Space)
  | swap_spaces(Space)
  | widen_spaces(Space)
  | hide(at: u8, range: Range)

type Disguises = List<Disguise> where it.size <= 6

fn disguised(word: Str, disguises: Disguises) -> Text {
  var name: Text = word
  for disguise in disguises {
    name = match disguise {
      :capitals => unicode.upper(name)
      :small_letters => unicode.lower(name)
      :compose => unicode.nfc(name)
      :decompose => unicode.nfd(name)
      :swap_i(from, to) => name.replace(kinds_of_i[from], kinds_of_i[to])
      :pad_start(space) => "{character(spaces[space])}{name}"
      :pad_end(space) => "{name}{character(spaces[space])}"
      :swap_spaces(space) => name.replace(" ", "{character(spaces[space])}")
      :widen_spaces(space) => name.replace(" ", " {character(spaces[space])}")
      :hide(at, range) => {
        var letters = name.char_list()
        letters.insert(Int(at) % (letters.size + 1), character(invisible_ranges[range].0))
        letters.map(letter => "{letter}").join("")
      }
    }
  }

  name
}

test "a name is taken just if it's an earlier one with other case, spaces or invisible characters" (
  attempts: [Disguises; 24],
) {
  set_time_limit(2m)
  with_server(() => {
    for at, disguises in attempts {
      expected = if at < words.size { 201 } else { 409 }
      expect join(disguised(words[at % words.size], disguises)).status() == expected
      expect join(disguised("", disguises)).status() == 400
    }
  })
}

test "every character has the same key in capitals, in small letters and taken apart" {
  set_time_limit(2m)
  for code in u32(0)..0x20000 {
    name = "{Char.of(code) else continue}"
    for twin in [unicode.upper(name), unicode.lower(name), unicode.nfd(name)] {
      if twin != name { expect key(twin) == key(name) }
    }
  }
}

test "every accent counts, on any kind of i as on another letter, but for an i's own dot" {
  for code in u32(0x300)..=0x36f {
    accent = character(code)
    if unicode.is_default_ignorable(accent) { continue }
    expect key("z{accent}") != key("z")
    for letter in kinds_of_i {
      expect key("{letter}{accent}") == key("i{accent}")
      expect (key("{letter}{accent}") == key("i")) == (code == 0x307)
    }
  }
}
