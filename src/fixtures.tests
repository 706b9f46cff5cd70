import time
import server/scenarios { anonymous }
import ./club { add_match, add_member, new_match, saturday, steward, with_server }

with scenarios

test "a steward adds a match, and members see it" {
  with_server(() => {
    ann = add_member("ann")
    body = `{"home_team":"Rovers","away_team":"City","kickoff":"2030-03-09T16:00:00+01:00"}`
    expect ann.post("/matches", body).status() == 403
    expect steward().post("/matches", body).status() == 201

    shown = ann.get("/matches/1")
    expect shown.text_at("home_team") == "Rovers" and shown.text_at("away_team") == "City"
    expect time.parse(shown.text_at("kickoff")) == time.parse(saturday)
    expect shown.text_at("round") == "2030-03-04" and shown.int_at("pot") == 100
    expect ann.get("/matches/2").status() == 404
    expect anonymous().get("/matches/1").status() == 401
  })
}

test "a match needs a kickoff that's ahead, and a pot" {
  with_server(() => {
    expect new_match("2027-03-01T09:00:00Z").text_at("code") == "kickoff_passed"
    for pot in [0, 1_000_001] { expect new_match(saturday, pot).status() == 400 }
  })
}

test "matches are listed by kickoff, for the season or for one round" {
  with_server(() => {
    later = add_match("2030-03-11T00:00:00Z")
    earlier = add_match("2030-03-10T23:59:59Z")

    season = steward().get("/matches")
    expect season.int_at("items.0.id") == earlier and season.int_at("items.1.id") == later
    round = steward().get("/matches?round=2030-03-16")
    expect round.int_at("items.size") == 1 and round.int_at("items.0.id") == later
  })
}
