import server/scenarios
import ./club {
  add_match, add_member, enter_score, enter_status, pick, rows_text, skip_to, steward, with_server,
}

with scenarios

fn months_text() -> List<Text> {
  reply = steward().get("/months")
  List.filled_by(reply.int_at("months.size"), at => {
    state = if reply.json_at("months.{at}.is_final") == "true" { "won" } else { "led" }
    "{reply.text_at("months.{at}.month")} {state} by {rows_text(reply.json_at("months.{at}.winners"))}"
  })
}

test "each month has its own winners, even when a round spans two" {
  with_server(() => {
    (ann, bo, cy) = (add_member("ann"), add_member("bo"), add_member("cy"))
    (march, april) = (add_match("2027-03-31T19:00:00Z", 900), add_match("2027-04-03T15:00:00Z"))
    _ = [
      pick(ann, march, 0, 0),
      pick(bo, march, 1, 1),
      pick(bo, april, 1, 1),
      pick(cy, april, 2, 2),
    ]
    expect months_text().is_empty()

    skip_to("2027-04-03T17:00:00Z")
    _ = [enter_status(march, "finished"), enter_status(april, "finished")]
    expect months_text() == ["2027-03 won by 1 ann 450 1", "2027-04 led by 1 bo 50 0, 1 cy 50 0"]
  })
}

test "a month ends at the club's midnight" {
  with_server(time_zone: "Europe/London", () => {
    (ann, id) = (add_member("ann"), add_match("2027-03-31T19:00:00Z"))
    _ = pick(ann, id, 0, 0)
    _ = add_match("2027-03-31T23:00:00Z")
    skip_to("2027-03-31T22:59:59Z")
    _ = enter_status(id, "finished")
    expect months_text() == ["2027-03 led by 1 ann 100 1"]

    skip_to("2027-03-31T23:00:00Z")
    expect months_text() == ["2027-03 won by 1 ann 100 1", "2027-04 led by "]
  })
}

test "a month isn't final while an earlier match could still change its carry" {
  with_server(() => {
    ann = add_member("ann")
    (december, january) = (add_match("2027-12-26T15:00:00Z"), add_match("2028-01-01T15:00:00Z"))
    _ = [pick(ann, december, 1, 0), pick(ann, january, 1, 1)]
    skip_to("2028-02-01T00:00:00Z")
    _ = enter_status(january, "finished")
    expect months_text() == ["2027-12 led by ", "2028-01 led by 1 ann 200 0"]

    _ = [enter_score(december, 1, 0), enter_status(december, "finished")]
    expect months_text() == ["2027-12 won by 1 ann 100 1", "2028-01 won by 1 ann 100 0"]
  })
}
