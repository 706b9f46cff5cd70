// No new match has the same teams and kickoff as another, or one team on both sides.
import tasks
import server/scenarios { Reply }
import ./club {
  add_member, add_steward, double, doubled_matches, first_round, match_json, move_match,
  next_saturday, pick, saturday, steward, with_server,
}
import ./stored { run_sql }

with scenarios

fn add(home_team: Str, away_team: Str, kickoff: Str) -> Reply {
  steward().post("/matches", match_json(home_team, away_team, kickoff))
}

fn is_duplicate(reply: Reply) -> Bool {
  reply.status() == 409 and reply.text_at("code") == "duplicate_match"
}

test "a match can't be added or moved to be another's twin, but its pot can change" {
  with_server(() => {
    expect add("Rovers", "City", saturday).status() == 201
    expect is_duplicate(add("rovers ", "CITY", "2030-03-09T16:00:00+01:00"))
    expect is_duplicate(move_match(add("Rovers", "City", next_saturday).int_at("id"), saturday))
    expect steward().patch("/matches/1", `{"pot":200}`).status() == 200
  })
}

test "a move that would make a twin changes neither the match's pot nor its doubles" {
  with_server(() => {
    ann = add_member("ann")
    for kickoff in [saturday, next_saturday] { _ = add("Rovers", "City", kickoff) }
    _ = [pick(ann, 1, 1, 0), double(ann, 1)]
    expect is_duplicate(
      steward().patch("/matches/1", `{"kickoff":"2030-03-16T15:00:00Z","pot":200}`)
    )

    kept = ann.get("/matches/1")
    expect kept.text_at("round") == first_round and kept.int_at("pot") == 100
    expect doubled_matches(ann) == [1]
  })
}

test "a team can't play itself, and is told so even if the kickoff has passed" {
  with_server(() => {
    for kickoff in [saturday, "2020-03-09T15:00:00Z"] {
      refused = add("Rovers", "ROVERS", kickoff)
      expect refused.status() == 400 and refused.text_at("error") == "A team can't play itself."
    }
  })
}

test "a retry with the same idempotency key gets the first reply, even if it's sent at once" {
  with_server(() => {
    (keyed, body) = (steward().with_header("idempotency-key", "1"), match_json("A", "B", saturday))
    replies = simulate(only: [], () => tasks.map_index(2, _ => keyed.post("/matches", body)))
    again = keyed.post("/matches", body)
    expect again.status() == 201 and replies.all(reply => reply.body == again.body)
    expect is_duplicate(keyed.with_header("idempotency-key", "2").post("/matches", body))
  })
}

test "twins and a team against itself that an older build let in go on working" {
  with_server(() => {
    for away_team in ["City", "CITY", "Rovers"] {
      run_sql("""
        insert into fixture (home_team, away_team, kickoff, day, round, pot)
        values ('Rovers', {away_team}, '2030-03-09T15:00:00Z', '2030-03-09', '2030-03-04', 100)
        """)
    }

    ann = add_member("ann")
    for id in 1..=3 {
      expect pick(ann, id, 1, 0).status() == 200
      for body in [`{"pot":5}`, `{"pot":5,"kickoff":"2030-03-09T16:00:00+01:00"}`] {
        expect steward().patch("/matches/{id}", body).int_at("pot") == 5
      }
    }

    expect is_duplicate(add("Rovers", "City", saturday))
    for id in [2, 3] { expect move_match(id, next_saturday).status() == 200 }
    expect is_duplicate(move_match(2, saturday))
  })
}

test "of two calls at once that would make twins, just one succeeds" {
  moves = each(0, 1, 2)
  with_server(() => {
    stewards = [steward(), add_steward("sue")]
    for day in ["16", "23"] { _ = add("Rovers", "City", "2030-03-{day}T15:00:00Z") }
    replies = simulate(only: [], () => {
      tasks.map_index(2, at => {
        if at < moves {
          stewards[at].patch("/matches/{at + 1}", "\{\"kickoff\":\"{saturday}\"\}")
        } else {
          stewards[at].post("/matches", match_json("Rovers", "City", saturday))
        }
      })
    })

    expect replies.count(reply => reply.status() < 300) == 1 and replies.any(it => is_duplicate(it))
    expect steward().get("/matches?round=2030-03-09").int_at("items.size") == 1
  })
}

// Each team and each kickoff can be written in two ways.
const teams: [[Str; 2]; 3] = [
  ["Rovers", " ro\u{200b}vers"],
  ["Ayd\u{131}n City", "AYDIN\u{a0} CITY"],
  ["R\u{f6}vers", "RO\u{308}VERS\u{2800}"],
]

const times: [[Str; 2]; 3] = [
  [saturday, "2030-03-10T01:00:00.000+10:00"],
  ["2030-03-09T15:00:00.001Z", "2030-03-09T14:00:00.001-01:00"],
  [next_saturday, "2030-03-16T16:00:00+01:00"],
]

type Which = Int where 0 <= it <= 2
type Way = Int where 0 <= it <= 1
data Written { which: Which, way: Way }

type MatchId = Int where 1 <= it <= 4
type Step = add(Written, Written, Written) | move(MatchId, Written) | cancel(MatchId)

test "a match is refused just if it would be another's twin, or a team against itself" (
  steps: [Step; 24],
) {
  set_time_limit(2m)
  with_server(() => {
    var listed = Map<Int, (Which, Which, Which)>()
    for step in steps {
      match step {
        :add(home, away, time) => {
          wanted = (home.which, away.which, time.which)
          reply = add(
            teams[home.which][home.way],
            teams[away.which][away.way],
            times[time.which][time.way],
          )
          if home.which == away.which {
            expect reply.status() == 400
          } else if listed.values().has(wanted) {
            expect is_duplicate(reply)
          } else {
            listed[reply.int_at("id")] = wanted
          }
        }
        :move(id, time) => {
          (home, away, _) = listed.get(id) else continue
          wanted = (home, away, time.which)
          reply = move_match(id, times[time.which][time.way])
          if listed.any((other_id, other) => other_id != id and other == wanted) {
            expect is_duplicate(reply)
          } else {
            expect reply.status() == 200
            listed[id] = wanted
          }
        }
        :cancel(id) => if listed.swap_remove(id) is not none {
          expect steward().delete("/matches/{id}").status() == 204
        }
      }
    }

    expect steward().get("/matches").int_at("items.size") == listed.size
  })
}
