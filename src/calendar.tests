// Which week a match is in, and dates at the calendar's ends.
import time { Date }
import server/scenarios { Reply, TestClient }
import ./club {
  add_two_rounds, ann_id, card_text, member_card_text, move_match, new_match, play_two_rounds,
  saturday, send_card, steward, with_server,
}
import ./stored { run_sql }

with scenarios

test "a week goes by the club's time zone" {
  with_server(time_zone: "Pacific/Auckland", () => {
    expect new_match("2030-03-10T10:59:00Z").text_at("round") == "2030-03-04"
    expect new_match("2030-03-10T11:00:00Z").text_at("round") == "2030-03-11"
  })
}

test "a new time zone decides a match's week only as that's added or changed" {
  with_server(() => {
    late_on_sunday: Str = "2030-06-30T23:30:00Z"
    expect new_match(late_on_sunday).text_at("round") == "2030-06-24"

    scenarios.start(["TIME_ZONE=Europe/London"])
    expect steward().get("/matches/1").text_at("round") == "2030-06-24"
    expect new_match(late_on_sunday).text_at("round") == "2030-07-01"
    expect steward().patch("/matches/1", `{"pot":5}`).text_at("round") == "2030-07-01"
  })
}

// ## The calendar's ends

test "a kickoff can't be in the year 0, or after the year 9999 in UTC" {
  with_server(time_zone: each("UTC", "Pacific/Auckland"), () => {
    _ = add_two_rounds()
    expect new_match("0000-01-01T00:00:00Z").text_at("code") == "kickoff_passed"

    too_late: Str = "9999-12-31T23:59:59-12:00"
    expect new_match(too_late).status() == 400 and move_match(1, too_late).status() == 400

    last = new_match("9999-12-31T23:59:59Z")
    expect last.status() == 201 and last.text_at("round") == "9999-12-27"
  })
}

test "a match that an older build put after the year 9999 can be given a pot, or moved back" {
  with_server(() => {
    _ = add_two_rounds()
    run_sql("""
      update fixture set kickoff = '10000-01-01T11:59:59Z', day = '9999-12-31', round = '9999-12-27'
      where id = 1
      """)
    expect steward().patch("/matches/1", `{"pot":5}`).int_at("pot") == 5
    expect move_match(1, saturday).status() == 200
  })
}

test "a day before the calendar's first Monday has no round" {
  with_server(() => {
    ann = add_two_rounds().0
    for day in ["0000-01-01", "0000-01-02"] {
      expect ann.get("/rounds/{day}/card").status() == 404
      expect steward().get("/matches?round={day}").status() == 400
    }

    expect ann.get("/rounds/0000-01-03/card").text_at("round") == "0000-01-03"
  })
}

test "the rounds at the calendar's ends are empty" {
  with_server(() => {
    (ann, bo, _) = play_two_rounds()
    for day in ["0000-01-03", "0000-12-31", "0001-01-01", "9999-12-31"] {
      expect card_text(ann, day) == "0 points, 0 to pick"
      expect member_card_text(bo, day, ann_id) == "0 points"
      expect send_card(ann, [], day: day).body == `{"picks":[]}`
      expect steward().get("/matches?round={day}").int_at("items.size") == 0
    }
  })
}

// That's the day or one of the six before it.
fn expect_monday_of(day: Date, round: Str) {
  monday = Date.parse(round) else panic("that isn't a date")
  expect 0 <= day.day_number() - monday.day_number() <= 6
  expect (monday.day_number() - 4).floor_mod(7) == 0  // Day 4 is Monday 1970-01-05.
}

type Hour = Int where 0 <= it <= 23
type Offset = Int where -23 <= it <= 23

test "a kickoff on the last day is refused if it's past 9999 in UTC, and otherwise reads back" (
  times: [(Hour, Bool, Offset); 8],
) {
  set_time_limit(2m)
  with_server(time_zone: each("UTC", "Pacific/Kiritimati"), () => {
    _ = add_two_rounds()
    for (hour, is_at_its_end, offset) in times {
      rest: Str = if is_at_its_end { "59:59.999999" } else { "00:00" }
      sign: Str = if offset < 0 { "-" } else { "+" }
      kickoff = "9999-12-31T{hour.zero_pad(2)}:{rest}{sign}{offset.abs().zero_pad(2)}:00"
      for reply in [new_match(kickoff), move_match(1, kickoff)] {
        if hour - offset >= 24 {
          expect reply.status() == 400
        } else {
          expect reply.text_at("kickoff").starts_with("9999-12-3")
          expect time.parse(reply.text_at("kickoff")) == time.parse(kickoff)
          expect reply.text_at("round") == "9999-12-27"
        }
      }
    }
  })
}

// Everywhere that a day stands for a round. The first three name that round.
fn ask_about(member: TestClient, day: Str) -> [Reply; 5] {
  [
    member.get("/rounds/{day}/card"),
    member.get("/rounds/{day}/cards/{ann_id}"),
    member.get("/rounds/{day}/standings"),
    send_card(member, [], day: day),
    member.get("/matches?round={day}"),
  ]
}

test "a day stands for its Monday's round, or if it has none, is refused like what isn't a date" {
  with_server(() => {
    ann = add_two_rounds().0
    refusals = ask_about(ann, "2030-02-30").map(reply => (reply.status(), copy reply.body))
    for start in ["0000-01-01", "0000-12-25", "9999-12-22"] {
      for days in 0..10 {
        day = Date.parse(start)?.plus_days(days) else panic("that isn't a date")
        replies = ask_about(ann, "{day}")
        if "{day}" < "0000-01-03" {
          expect replies.map(reply => (reply.status(), copy reply.body)) == refusals
        } else {
          expect replies.all(reply => reply.status() == 200)
          for reply in replies[..3] { expect_monday_of(day, reply.text_at("round")) }
        }
      }
    }
  })
}
