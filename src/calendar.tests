// Dates at the calendar's ends.
import server/scenarios
import ./club { add_two_rounds, move_match, new_match, with_server }

with scenarios

test "a kickoff can't be after the year 9999, in UTC" {
  with_server(() => {
    _ = add_two_rounds()
    too_late: Str = "9999-12-31T23:59:59-12:00"
    expect new_match(too_late).status() == 400 and move_match(1, too_late).status() == 400

    last = new_match("9999-12-31T23:59:59Z")
    expect last.status() == 201 and last.text_at("round") == "9999-12-27"
  })
}

test "a day before the calendar's first Monday has no card" {
  with_server(() => {
    ann = add_two_rounds().0
    for day in ["0000-01-01", "0000-01-02"] { expect ann.get("/rounds/{day}/card").status() == 404 }
    expect ann.get("/rounds/0000-01-03/card").text_at("round") == "0000-01-03"
  })
}
