import tasks
import server/db
import server/scenarios { count_writes_containing, kill, start }
import server/test_db
import ./club {
  add_match, add_member, bo_id, double, enter_score, enter_status, goal, last_second, move_match,
  next_saturday, next_sunday, pick, saturday, skip_to, steward, table_text, with_server,
}
import ./stored { run_sql }

with scenarios

fn carry() -> Int { steward().get("/standings").int_at("carry") }
fn carried_into(id: Int) -> Int { steward().get("/matches/{id}/payout").int_at("carried_in") }

// A statement's words are only sent once on each connection, but its values are sent each time. So
// matches get ids that nothing else has, and the reads of their picks are counted by those.
fn use_rare_match_ids() { run_sql("select setval('fixture_id_seq', 987654000)") }
fn times_sent(id: Int) -> Int { count_writes_containing("{id}") }

test "the table follows the goals, and outlasts a restart" {
  with_server(() => {
    (ann, bo, cy, id) =
      (add_member("ann"), add_member("bo"), add_member("cy"), add_match(saturday, 101))
    _ = [pick(ann, id, 1, 0), pick(bo, id, 2, 0), pick(cy, id, 1, 1), double(cy, id)]
    expect table_text() == "1 ann 0 0, 1 bo 0 0, 1 cy 0 0" and carry() == 0
    expect ann.get("/matches/{id}/payout").text_at("code") == "not_started"

    skip_to(saturday)
    expect table_text() == "1 cy 202 0, 2 ann 0 0, 2 bo 0 0" and carry() == 0
    _ = goal(id, "home")
    expect table_text() == "1 ann 50 1, 2 bo 50 0, 3 cy 0 0" and carry() == 1
    _ = [goal(id, "home"), goal(id, "home"), enter_status(id, "finished")]

    kill()
    start([])
    expect table_text() == "1 ann 50 0, 1 bo 50 0, 3 cy 0 0"
    expect ann.get("/matches/{id}/payout").body
      == `{"carried_in":0,"winners":2,"share":50,"remainder":1}`
  })
}

test "an unwon pot goes to the next round's first kickoff, until a correction pays it out" {
  with_server(() => {
    ann = add_member("ann")
    (later, opener, first) =
      (add_match(next_sunday), add_match(next_saturday), add_match(saturday, 40))
    _ = [pick(ann, first, 1, 0), pick(ann, opener, 1, 1)]
    skip_to(saturday)
    expect carry() == 40

    skip_to(next_sunday)
    expect carried_into(opener) == 40 and carried_into(later) == 0
    expect table_text() == "1 ann 140 0" and carry() == 100

    _ = enter_score(first, 1, 0)
    expect carried_into(opener) == 0 and table_text() == "1 ann 140 1"
  })
}

test "an abandoned match pays nothing, and its carry goes to the next one" {
  with_server(() => {
    ann = add_member("ann")
    (_, opener, later) = (add_match(saturday, 40), add_match(next_saturday), add_match(next_sunday))
    _ = [pick(ann, opener, 0, 0), pick(ann, later, 1, 1)]
    skip_to(next_sunday)
    _ = enter_status(opener, "abandoned")
    expect ann.get("/matches/{opener}/payout").text_at("code") == "abandoned"
    expect carried_into(later) == 40 and table_text() == "1 ann 140 0" and carry() == 0
  })
}

test "old matches' picks are read once, even by a crowd, and a correction still counts" {
  with_server(() => {
    use_rare_match_ids()
    (ann, bo, id) = (add_member("ann"), add_member("bo"), add_match(saturday))
    _ = [pick(ann, id, 0, 0), pick(bo, id, 1, 0)]
    skip_to(next_saturday)
    before_crowd = times_sent(id)
    tables = simulate(only: [], () => tasks.map_index(3, _ => table_text()))
    expect tables.all(each_table => each_table == "1 ann 100 1, 2 bo 0 0")
    expect times_sent(id) - before_crowd == 1

    _ = enter_score(id, 2, 0)
    before_table = times_sent(id)
    expect table_text() == "1 bo 100 0, 2 ann 0 0"
    expect times_sent(id) == before_table
  })
}

test "a crowd that arrives after a restart doesn't read a match's picks once each" {
  with_server(() => {
    use_rare_match_ids()
    (ann, id) = (add_member("ann"), add_match(saturday))
    _ = pick(ann, id, 0, 0)
    skip_to(next_saturday)
    start([])
    before = times_sent(id)
    expect tasks.map_index(8, _ => table_text()).all(each_table => each_table == "1 ann 100 1")
    expect times_sent(id) - before == 1
  })
}

test "whatever fails while a crowd fills the cache, no table is wrong, and the next one works" {
  with_server(() => {
    (ann, ids) = (add_member("ann"), [add_match(saturday), add_match(next_saturday)])
    for id in ids { _ = pick(ann, id, 0, 0) }
    skip_to(next_sunday)
    replies = simulate(() => tasks.map_index(2, _ => ann.get("/standings")))
    for reply in replies {
      if reply.end is :status(200) { expect reply.int_at("standings.0.points") == 200 }
    }

    expect table_text() == "1 ann 200 2"
  })
}

type Question = standings | months | payout | what_if
type Crowd = List<Question> where 1 <= it.size <= 6
type Crowds = List<Crowd> where it.size <= 3

fn path_of(question: Question, live: Int) -> Text {
  match question {
    :standings => "/standings"
    :months => "/months"
    :payout => "/matches/{live}/payout"
    :what_if => "/matches/{live}/what-if"
  }
}

// Each day has a match, and a crowd comes a few hours after it.
test "however many ask at once, and whatever they ask, a match's picks are read just once" (
  crowds: Crowds,
) {
  set_time_limit(2m)
  with_server(() => {
    use_rare_match_ids()
    (ann, live) = (add_member("ann"), add_match("2027-03-01T15:00:00Z"))
    ids = List.filled_by(crowds.size, day => add_match("2027-03-0{day + 2}T15:00:00Z"))
    for id in ids { _ = pick(ann, id, 0, 0) }
    before = ids.map(id => times_sent(id))

    for day, crowd in crowds {
      skip_to("2027-03-0{day + 2}T18:00:00Z")
      replies = tasks.map_index(crowd.size, at => ann.get(path_of(crowd[at], live)))
      for at, reply in replies {
        expect reply.status() == 200 and reply.body == ann.get(path_of(crowd[at], live)).body
      }

      for at, id in ids { expect times_sent(id) - before[at] == Int(at <= day) }
    }
  })
}

test "of two matches that open a round together, the one that was added first gets the carry" {
  with_server(() => {
    (_, first, second) = (add_match(saturday, 40), add_match(next_sunday), add_match(next_saturday))
    _ = move_match(first, next_saturday)
    skip_to(next_saturday)
    expect carried_into(first) == 40 and carried_into(second) == 0
  })
}

// The pick passes the database's rule in time, and then its commit is held up.
test "a table that's read while a last-instant pick is committing doesn't lose that pick for good" {
  held_until = each(saturday, "2030-03-09T15:59:00Z")
  with_server(() => {
    (ann, _, id) = (add_member("ann"), add_member("bo"), add_match(saturday))
    _ = pick(ann, id, 0, 0)
    skip_to(last_second)
    with db.Pool = db.new_pool(), db.Db = test_db.of_scene() {
      db.transaction_no_retry(tx => {
        tx.execute("insert into pick values (1, {bo_id}, 1, 1)")
        tx.execute("set constraints all immediate")
        expect tx.one<Int>("select count(*) from pick") == 2
        skip_to(held_until)
        expect table_text() == "1 ann 100 1, 2 bo 0 0"
      })
    }

    expect table_text() == "1 ann 50 1, 2 bo 50 0"
    skip_to(next_saturday)
    for _ in 0..2 { expect table_text() == "1 ann 50 1, 2 bo 50 0" }
  })
}
