import json
import unicode
import server/scenarios { Reply }
import ./club { add_match, add_member, pick, refusal_of, renew_token, steward, with_server }

with scenarios

fn join(name: Str) -> Reply {
  steward().post("/accounts", json.object().put("name", name).finish())
}

fn add_match_against(team: Str) -> Reply {
  body = json.object().put("home_team", "Rovers").put("away_team", team)
  steward().post("/matches", body.put("kickoff", "2027-03-06T15:00:00Z").finish())
}

test "invisible characters don't make a name different, and it's listed as it was typed" {
  with_server(() => {
    _ = add_member("Ann")
    for twin in [
      "An\u{200b}n",
      "Ann\u{200d}",
      "\u{2060}Ann",
      "A\u{ad}nn",
      "\u{feff}Ann",
      "Ann \u{200b}",
    ] {
      refused = join(twin)
      expect refused.status() == 409 and refused.text_at("code") == "name_taken"
    }

    expect join("Bo\u{200c}b").status() == 201
    expect steward().get("/accounts").text_at("items.2.name") == "Bo\u{200c}b"
    expect join("Bob").status() == 409
    expect join("\u{410}nn").status() == 201  // README.md gives this limit. That A is Cyrillic.
  })
}

test "an account or a team can't have a name that shows as a blank" {
  with_server(() => {
    for blank in ["\u{200b}", "\u{200b} \u{200b}"] {
      expect join(blank).status() == 400 and add_match_against(blank).status() == 400
    }
  })
}

test "accounts and matches that an older build let in go on working, and their names are taken" {
  with_server(() => {
    id = add_match("2027-03-06T15:00:00Z")
    expect refusal_of("update fixture set away_team = {"\u{200b}"}") is none
    old_names: [Str; 6] = [
      "An\u{200b}n",
      "Ann",
      "Bo\u{200b} \u{200b}",
      "B\u{ad}o",
      "Zoe\u{200b}\u{308}",
      "\u{200b}",
    ]
    for name in old_names {
      expect refusal_of("""
        insert into account (name, name_key, role) values ({name}, {unicode.name_key(name)}, 'member')
        """)
        is none
    }

    // The second start finds the keys as the first left them.
    for _ in 0..2 {
      scenarios.start([])
      for at, name in old_names {
        expect steward().get("/accounts").text_at("items.{at + 1}.name") == name
        expect pick(renew_token("member {at}", at + 2), id, 1, 0).status() == 200
      }

      for twin in ["ann", "An\u{200b}n", "Bo", "Zo\u{eb}"] { expect join(twin).status() == 409 }
    }

    expect steward().get("/standings").int_at("standings.size") == old_names.size
    expect steward().patch("/matches/{id}", `{"pot":5}`).text_at("away_team") == "\u{200b}"
  })
}
