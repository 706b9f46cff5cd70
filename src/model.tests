// Plays generated seasons on the server and on a slow, plain model, which is written from the
// spec's words and calls none of the server's code.
import json
import server/scenarios { TestClient }
import ./club

with scenarios

// The kickoffs, in order, and each one's week. The third week has no match.
const slots: [(Str, Int); 5] = [
  ("2027-03-06T15:00:00Z", 1),
  ("2027-03-07T15:00:00Z", 1),
  ("2027-03-08T20:00:00Z", 2),
  ("2027-03-13T15:00:00Z", 2),
  ("2027-03-27T15:00:00Z", 4),
]

const names: [Str; 3] = ["ann", "bo", "cy"]

type Who = Int where 0 <= it <= 2
type Slot = Int where 0 <= it <= 4
type Few = Int where 0 <= it <= 2
type SmallPot = Int where 1 <= it <= 12

type Action =
  | pick(Who, Slot, Few, Few)
  | double(Who, Slot)
  | home_goal(Slot)
  | away_goal(Slot)
  | correct(Slot, Few, Few)
  | abandon(Slot)
  | next_kickoff

type Actions = List<Action> where it.size <= 16

data Guess { who: Int, slot: Int, home: Int, away: Int, is_double: Bool = false }
data Game { pot: Int, home: Int = 0, away: Int = 0, is_abandoned: Bool = false }

// The first `started` games have kicked off.
data Model { games: List<Game>, guesses: List<Guess> = [], started: Int = 0 }

fn Model.is_live(self, slot: Int) -> Bool { slot < @started and not @games[slot].is_abandoned }

// Returns false if the rules refuse the action.
fn Model.apply(edit self, action: Action) -> Bool {
  match action {
    :pick(who, slot, home, away) => {
      if slot < @started { return false }
      is_double = @guesses.any(it => it.who == who and it.slot == slot and it.is_double)
      @guesses.retain(it => it.who != who or it.slot != slot)
      @guesses.push(Guess { who, slot, home, away, is_double })
    }
    :double(who, slot) => {
      that_week = @guesses.filter(it => it.who == who and slots[it.slot].1 == slots[slot].1)
      if slot < @started or not that_week.any(it => it.slot == slot) { return false }
      if that_week.any(it => it.is_double and it.slot < @started) { return false }
      for edit guess in @guesses {
        if that_week.has(guess) { guess.is_double = guess.slot == slot }
      }
    }
    :home_goal(slot) => if @is_live(slot) { @games[slot].home += 1 } else { return false }
    :away_goal(slot) => if @is_live(slot) { @games[slot].away += 1 } else { return false }
    :correct(slot, home, away) => {
      if slot >= @started { return false }
      @games[slot] = Game { ..@games[slot], home, away }
    }
    :abandon(slot) => if slot < @started { @games[slot].is_abandoned = true } else { return false }
    :next_kickoff => if @started < slots.size { @started += 1 }
  }

  true
}

// Returns each member's points and exact scores, and the carry.
fn Model.totals(self) -> (List<(Int, Int)>, Int) {
  var totals = List.filled(names.size, (0, 0)), from_earlier_weeks = 0
  for week in 1..=4 {
    var left_over = 0
    for slot, game in @games {
      if slots[slot].1 != week or not @is_live(slot) { continue }
      right = @guesses.filter(it => {
        it.slot == slot and (it.home - it.away).sign() == (game.home - game.away).sign()
      })

      // The pot is dealt out a point each, for as long as there's enough to go around.
      var pot = game.pot + replace(edit from_earlier_weeks, 0)
      while 0 < right.size <= pot {
        pot -= right.size
        for guess in right {
          totals[guess.who].0 += if guess.is_double { 2 } else { 1 }
        }
      }

      left_over += pot
      for guess in right {
        if guess.home == game.home and guess.away == game.away { totals[guess.who].1 += 1 }
      }
    }

    from_earlier_weeks += left_over
  }

  (totals, from_earlier_weeks)
}

// Returns a member's rank, points and exact scores.
fn Model.place(self, who: Int) -> (Int, Int, Int) {
  (totals, _) = @totals()
  (1 + totals.count(other => other > totals[who]), totals[who].0, totals[who].1)
}

fn Model.after(self, action: Action) -> Model {
  var next = copy self
  expect next.apply(action)
  next
}

fn place_in(row: json.Node) -> (Int, Int, Int) {
  (row.at("rank").int(), row.at("points").int(), row.at("exact_scores").int())
}

// Matches are added in reverse, so that their ids aren't in order of kickoff.
fn id_of(slot: Int) -> Int { slots.size - slot }

fn play(edit model: Model, members: [TestClient], action: Action) {
  is_allowed = model.apply(action)
  reply = match action {
    :pick(who, slot, home, away) => club.pick(members[who], id_of(slot), home, away)
    :double(who, slot) => club.double(members[who], id_of(slot))
    :home_goal(slot) => club.goal(id_of(slot), "home")
    :away_goal(slot) => club.goal(id_of(slot), "away")
    :correct(slot, home, away) => club.enter_score(id_of(slot), home, away)
    :abandon(slot) => club.enter_status(id_of(slot), "abandoned")
    :next_kickoff => return club.skip_to(slots[model.started - 1].0)
  }

  expect reply.status()
    == if not is_allowed { 409 } else if action is :double(_, _) { 204 } else { 200 }
}

fn compare_tables(model: Model) {
  shown = json.parse(club.steward().get("/standings").body)
  expect shown.at("carry").int() == model.totals().1
  rows = shown.at("standings").items()
  for who, name in names {
    row = rows.first_where(it => it.at("name").as_text() == name) else panic("{name} has no row")
    expect place_in(row) == model.place(who)
  }
}

fn compare_what_ifs(model: Model, member: TestClient, who: Int, slot: Slot) {
  shown = json.parse(member.get("/matches/{id_of(slot)}/what-if").body)
  expect place_in(shown.at("now")) == model.place(who)
  expect place_in(shown.at("home_goal")) == model.after(:home_goal(slot)).place(who)
  expect place_in(shown.at("away_goal")) == model.after(:away_goal(slot)).place(who)
}

test "the server agrees with a plain model" (
  pots: [SmallPot; 5],
  first_picks: [(Few, Few)?; 15],
  actions: Actions,
  asker: Who,
) {
  set_time_limit(5m)
  club.with_server(() => {
    members = names.map(name => club.add_member(name))
    for slot in reverse 0..slots.size { _ = club.add_match(slots[slot].0, pots[slot]) }
    var model = Model { games: pots.map(pot => Game { pot }) }
    for at, picked in first_picks {
      if picked is some((home, away)) {
        play(edit model, members, :pick(at % 3, at / 3, home, away))
      }
    }

    for action in actions {
      play(edit model, members, action)
      compare_tables(model)
    }

    while model.started < slots.size { play(edit model, members, :next_kickoff) }
    compare_tables(model)
    for slot in 0..slots.size {
      if model.is_live(slot) { compare_what_ifs(model, members[asker], asker, slot) }
    }
  })
}
