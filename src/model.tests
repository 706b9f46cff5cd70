// Plays generated seasons on the server and on a slow, plain model, which is written from the
// spec's words and calls none of the server's code.
import json
import server/scenarios { Reply, TestClient }
import ./club

with scenarios

// The times at which a match can kick off. Two weeks have none, and the last spans two months.
data Slot { kickoff: Str, week: Int, month: Int }

const slots: [Slot; 6] = [
  Slot { kickoff: "2027-03-06T15:00:00Z", week: 1, month: 3 },
  Slot { kickoff: "2027-03-07T15:00:00Z", week: 1, month: 3 },
  Slot { kickoff: "2027-03-08T20:00:00Z", week: 2, month: 3 },
  Slot { kickoff: "2027-03-13T15:00:00Z", week: 2, month: 3 },
  Slot { kickoff: "2027-03-31T19:00:00Z", week: 5, month: 3 },
  Slot { kickoff: "2027-04-03T15:00:00Z", week: 5, month: 4 },
]

// The last one joins late, if at all.
const names: [Str; 4] = ["ann", "bo", "cy", "di"]

type Who = Int where 0 <= it <= 3
type MatchId = Int where 1 <= it <= 6
type SlotIndex = Int where 0 <= it <= 5
type Few = Int where 0 <= it <= 2
type SmallPot = Int where 1 <= it <= 12
type State = live | finished | abandoned

type Play = pick(Few, Few) | withdraw | double | undouble

type Edit =
  | move(SlotIndex)
  | set_pot(SmallPot)
  | cancel
  | home_goal
  | away_goal
  | correct(Few, Few)
  | set_state(State)

// Random matches would seldom be in a card's round. So a card is for the week in which a pair of
// matches began, and it names one as 0 or 1. A 2 is a match from another week, or none at all.
type CardPicks = List<(Few, Few, Few)> where it.size <= 2
data Card { pair: Few, picks: CardPicks, double: Few? }

fn Card.slot(self) -> Slot { slots[5 - 2 * @pair] }
fn Card.id_of(self, which: Few) -> Int { 2 * @pair + 1 + which }

type Action =
  | member(Who, MatchId, Play)
  | card(Who, Card)
  | steward(MatchId, Edit)
  | join
  | renew_token(Who)
  | renew_own_token(Who)

type Actions = List<Action> where it.size <= 16

// ## The model

// A double is marked for a week, and is on its guess whenever the match is in that week.
data Mark { week: Int, is_sealed: Bool = false }

data Guess {
  who: Int,
  id: Int,
  home: Int,
  away: Int,
  is_sealed: Bool = false,
  marks: List<Mark> = [],
}

data Game { slot: Int, pot: Int, home: Int = 0, away: Int = 0, state: State = :live }

// The first `passed` slots have kicked off.
data Model { games: Map<Int, Game>, guesses: List<Guess> = [], members: Int = 3, passed: Int = 0 }

fn Model.has_started(self, id: Int) -> Bool { @games[id].slot < @passed }
fn Model.is_live(self, id: Int) -> Bool { @has_started(id) and @games[id].state is :live }
fn Model.month_of(self, id: Int) -> Int { slots[@games[id].slot].month }
fn Model.week_of(self, id: Int) -> Int { slots[@games[id].slot].week }

fn Model.is_double(self, guess: Guess) -> Bool {
  guess.marks.any(mark => mark.week == @week_of(guess.id))
}

fn Model.shows_double(self, guess: Guess) -> Bool {
  guess.marks.any(mark => {
    mark.week == @week_of(guess.id) and (not mark.is_sealed or @has_started(guess.id))
  })
}

fn Model.shown_guess(self, who: Int, id: Int) -> Guess? {
  guess = try @guesses.first_where(it => it.who == who and it.id == id)
  if guess.is_sealed and not @has_started(id) { return none }
  guess
}

// Returns the status that the server should reply with, as the next three do.
fn Model.apply(edit self, action: Action) -> u16 {
  match action {
    :member(who, id, play) => @apply_play(who, id, play)
    :card(who, card) => @apply_card(who, card)
    :steward(id, change) => @apply_edit(id, change)
    :join => {
      if @members == names.size { return 409 }
      @members += 1
      201
    }
    :renew_token(who) => {
      if who >= @members { return 404 }
      started = @games.keys().filter(id => @has_started(id))
      for edit guess in @guesses {
        if guess.who == who and not started.has(guess.id) {
          guess.is_sealed = true
          for edit mark in guess.marks { mark.is_sealed = true }
        }
      }

      201
    }
    :renew_own_token(who) => if who < @members { 201 } else { 401 }
  }
}

fn Model.apply_play(edit self, who: Int, id: Int, play: Play) -> u16 {
  if who >= @members { return 401 }
  if not @games.has(id) { return 404 }
  if @has_started(id) { return 409 }

  own = @guesses.find_where(it => it.who == who and it.id == id and not it.is_sealed)
  week = @week_of(id)
  match play {
    :pick(home, away) => {
      if @guesses.find_where(it => it.who == who and it.id == id) is some(at) {
        @guesses[at] = Guess { ..@guesses[at], home, away, is_sealed: false }
      } else {
        @guesses.push(Guess { who, id, home, away })
      }

      return 200
    }
    :withdraw => _ = @guesses.remove(own else return 404)
    :double => {
      that_week = @guesses.filter(it => it.who == who and @week_of(it.id) == week)
      if own is none or that_week.any(it => @is_double(it) and @has_started(it.id)) { return 409 }
      for edit guess in @guesses {
        if guess.who != who { continue }
        guess.marks.retain(mark => mark.week != week)
        if guess.id == id { guess.marks.push(Mark { week }) }
      }
    }
    :undouble => {
      at = own else return 404
      if not @shows_double(@guesses[at]) { return 404 }
      @guesses[at].marks.retain(mark => mark.week != week)
    }
  }

  204
}

// A card is its single plays in turn, which are kept only if none of them is refused.
fn Model.apply_card(edit self, who: Int, card: Card) -> u16 {
  if who >= @members { return 401 }
  if card.picks.size == 2 and card.picks[0].0 == card.picks[1].0 { return 400 }

  var plays: List<(Few, Play)> =
    card.picks.map(((which, home, away)) => (which, Play.pick(home, away)))
  if card.double is some(which) { plays.push((which, :double)) }

  var next = copy self
  for (which, play) in plays {
    id = card.id_of(which)
    if not @games.has(id) or @week_of(id) != card.slot().week { return 409 }
    if @has_started(id) and @shown_guess(who, id) is some(guess) {
      if play is :pick(home, away) and (home, away) == (guess.home, guess.away) { continue }
      if play is :double and @shows_double(guess) { continue }
    }

    if next.apply_play(who, id, play) == 409 { return 409 }
  }

  self = next
  200
}

fn Model.apply_edit(edit self, id: Int, change: Edit) -> u16 {
  if not @games.has(id) { return 404 }
  is_allowed = match change {
    :move(_) | :set_pot(_) | :cancel => not @has_started(id)
    :home_goal | :away_goal => @is_live(id)
    :correct(_, _) | :set_state(_) => @has_started(id)
  }

  if not is_allowed { return 409 }
  match change {
    :move(slot) => {
      if slot < @passed { return 400 }
      @games[id].slot = slot
    }
    :set_pot(pot) => @games[id].pot = pot
    :cancel => {
      @games.retain((other, _) => other != id)
      @guesses.retain(it => it.id != id)
      return 204
    }
    :home_goal => @games[id].home += 1
    :away_goal => @games[id].away += 1
    :correct(home, away) => @games[id] = Game { ..@games[id], home, away }
    :set_state(state) => @games[id].state = state
  }

  200
}

// The matches that count, in the order in which they kicked off, or else were added.
fn Model.played(self) -> List<Int> {
  @games.keys()
    .filter(id => @has_started(id) and @games[id].state is not :abandoned)
    .sorted_by(id => (@games[id].slot, id))
}

data Paid is json.Json { carried_in: Int, winners: Int, share: Int, remainder: Int }

// `totals` has each member's points and exact scores, and `paid` is by match.
data Outcome { totals: List<(Int, Int)>, paid: Map<Int, Paid>, carry: Int }

// The matches that add to the totals.
type Span = all | month(Int) | week(Int) | up_to_week(Int) | only(Int)

fn Model.is_in(self, span: Span, id: Int) -> Bool {
  match span {
    :all => true
    :month(month) => @month_of(id) == month
    :week(week) => @week_of(id) == week
    :up_to_week(week) => @week_of(id) <= week
    :only(only) => id == only
  }
}

fn Model.outcome(self, span: Span = :all) -> Outcome {
  var totals = List.filled(@members, (0, 0)), paid = Map<Int, Paid>(), from_earlier_weeks = 0
  for week in 1..=5 {
    var left_over = 0
    for id in @played().filter(id => @week_of(id) == week) {
      game = @games[id]
      right = @guesses.filter(it => {
        it.id == id and (it.home - it.away).sign() == (game.home - game.away).sign()
      })

      // The pot is dealt out a point each, for as long as there's enough to go around.
      carried_in = replace(edit from_earlier_weeks, 0)
      var pot = game.pot + carried_in, share = 0
      while 0 < right.size <= pot {
        pot -= right.size
        share += 1
      }

      paid[id] = Paid { carried_in, winners: right.size, share, remainder: pot }
      left_over += pot
      if not @is_in(span, id) { continue }
      for guess in right {
        totals[guess.who].0 += if @is_double(guess) { 2 * share } else { share }
        if guess.home == game.home and guess.away == game.away { totals[guess.who].1 += 1 }
      }
    }

    from_earlier_weeks += left_over
  }

  Outcome { totals, paid, carry: from_earlier_weeks }
}

// Returns a member's rank, points and exact scores.
fn Model.place(self, who: Int, span: Span = :all) -> (Int, Int, Int) {
  totals = @outcome(span).totals
  (1 + totals.count(other => other > totals[who]), totals[who].0, totals[who].1)
}

fn Model.winners_text(self, month: Int) -> Text {
  var winners = List<Text>()
  for who, name in names[..@members] {
    (rank, points, exact_scores) = @place(who, :month(month))
    if rank == 1 and points > 0 { winners.push("1 {name} {points} {exact_scores}") }
  }

  winners.join(", ")
}

fn Model.after(self, id: Int, change: Edit) -> Model {
  var next = copy self
  expect next.apply_edit(id, change) == 200
  next
}

// ## The server

// The admin's account is the first.
fn account_id(who: Int) -> Int { who + 2 }

fn send(edit clients: List<TestClient>, action: Action) -> Reply {
  match action {
    :member(who, id, play) => match play {
      :pick(home, away) => club.pick(clients[who], id, home, away)
      :withdraw => clients[who].delete("/matches/{id}/pick")
      :double => club.double(clients[who], id)
      :undouble => clients[who].delete("/matches/{id}/double")
    }
    :card(who, card) => club.send_card(
      clients[who],
      card.picks.map(((which, home, away)) => (card.id_of(which), Int(home), Int(away))),
      card.double.map(which => card.id_of(which)),
      card.slot().kickoff[..10],
    )
    :steward(id, change) => match change {
      :move(slot) => club.move_match(id, slots[slot].kickoff)
      :set_pot(pot) => club.steward().patch("/matches/{id}", json.object().put("pot", pot).finish())
      :cancel => club.steward().delete("/matches/{id}")
      :home_goal => club.goal(id, "home")
      :away_goal => club.goal(id, "away")
      :correct(home, away) => club.enter_score(id, home, away)
      :set_state(state) => club.enter_status(id, state.name)
    }
    :join => hand_out(edit clients, 3, club.steward().post("/accounts", `{"name":"di"}`))
    :renew_token(who) =>
      hand_out(edit clients, who, club.steward().post("/accounts/{account_id(who)}/token", ""))
    :renew_own_token(who) => hand_out(edit clients, who, clients[who].post("/token", ""))
  }
}

fn hand_out(edit clients: List<TestClient>, who: Int, take reply: Reply) -> Reply {
  if reply.status() == 201 {
    clients[who] = club.with_token(names[who], reply.text_at("token"))
  }

  reply
}

fn play(edit model: Model, edit clients: List<TestClient>, action: Action) {
  expect send(edit clients, action).status() == model.apply(action)
}

// ## Comparing them

fn place_in(row: json.Node) -> (Int, Int, Int) {
  (row.at("rank").int(), row.at("points").int(), row.at("exact_scores").int())
}

fn compare_tables(model: Model) {
  shown = json.parse(club.steward().get("/standings").body)
  expect shown.at("carry").int() == model.outcome().carry
  rows = shown.at("standings").items()
  expect rows.count() == model.members
  for who, name in names[..model.members] {
    row = rows.first_where(it => it.at("name").as_text() == name) else panic("{name} has no row")
    expect place_in(row) == model.place(who)
  }
}

fn compare_months(model: Model, this_month: Int) {
  shown = club.steward().get("/months")
  months = [3, 4].filter(month => model.played().any(id => model.month_of(id) == month))
  expect shown.int_at("months.size") == months.size
  for at, month in months {
    is_open = model.played().any(id => model.is_live(id) and model.month_of(id) <= month)
    expect shown.text_at("months.{at}.month") == "2027-0{month}"
    expect shown.json_at("months.{at}.is_final") == "{month < this_month and not is_open}"
    expect club.rows_text(shown.json_at("months.{at}.winners")) == model.winners_text(month)
  }
}

fn compare_payouts(model: Model) {
  for id in model.games.keys() {
    shown = club.steward().get("/matches/{id}/payout")
    if model.outcome().paid.get(id) is some(paid) {
      expect json.decode<Paid>(shown.body) == paid
    } else {
      expect shown.status() == 409
    }
  }
}

// Each is a match's or a member's id, the score, and whether it's doubled.
fn picks_in(reply: Reply, key: Str) -> List<(Int, Int, Int, Bool)> {
  listed = json.parse(reply.body)
  listed.at("items").items().map(item => {
    score = item.at("score")
    (
      item.at(key).int(),
      score.at("home").int(),
      score.at("away").int(),
      item.at("is_double").bool(),
    )
  })
}

fn compare_picks(model: Model, clients: [TestClient]) {
  for who in 0..model.members {
    own = model.guesses.filter(
      it => it.who == who and (not it.is_sealed or model.has_started(it.id))
    )
    expect picks_in(clients[who].get("/picks"), "match_id")
      == own.map(it => (it.id, it.home, it.away, model.shows_double(it))).sorted()
  }

  for id in model.games.keys() {
    shown = clients[0].get("/matches/{id}/picks")
    if model.has_started(id) {
      revealed = model.guesses.filter(it => it.id == id)
      expect picks_in(shown, "member_id")
        == revealed.map(it => (account_id(it.who), it.home, it.away, model.is_double(it))).sorted()
    } else {
      expect shown.status() == 409
    }
  }
}

fn compare_what_ifs(model: Model, member: TestClient, who: Int) {
  for id in model.played().filter(id => model.is_live(id)) {
    shown = json.parse(member.get("/matches/{id}/what-if").body)
    expect place_in(shown.at("now")) == model.place(who)
    expect place_in(shown.at("home_goal")) == model.after(id, :home_goal).place(who)
    expect place_in(shown.at("away_goal")) == model.after(id, :away_goal).place(who)
  }
}

const mondays: [(Int, Str); 3] = [(1, "2027-03-01"), (2, "2027-03-08"), (5, "2027-03-29")]

// Until kickoff, nobody else sees a member's guess. `reader` is none for a steward.
fn Model.guess_seen_by(self, reader: Int?, who: Int, id: Int) -> Guess? {
  if reader == who or @has_started(id) { @shown_guess(who, id) } else { none }
}

fn Model.card_text(self, reader: Int?, who: Int, week: Int) -> Text {
  ids = @games.keys().filter(id => @week_of(id) == week).sorted_by(id => (@games[id].slot, id))
  to_pick = ids.count(id => not @has_started(id) and @shown_guess(who, id) is none)
  var text = "{@place(who, :week(week)).1} points"
  if reader == who { text.add(", {to_pick} to pick") }
  for id in ids {
    text.add("; {id}")
    if @guess_seen_by(reader, who, id) is some(guess) {
      text.add(" {guess.home}-{guess.away}{if @shows_double(guess) { " double" } else { "" }}")
    }

    (_, points, exact_scores) = @place(who, :only(id))
    if @has_started(id) { text.add(" {points}{" exact".repeat(exact_scores)}") }
  }

  text
}

fn compare_rounds(model: Model, member: TestClient, who: Int) {
  for (week, monday) in mondays {
    expect club.card_text(member, monday) == model.card_text(who, who, week)
    shown = json.parse(member.get("/rounds/{monday}/standings").body)
    expect shown.at("standings")
        .items()
        .map(row => (row.at("member_id").int(), place_in(row)))
        .sorted()
      == List.filled_by(
        model.members,
        each_one => (account_id(each_one), model.place(each_one, :week(week))),
      )
  }

  history = json.parse(member.get("/rounds").body)
  rounds = history.at("rounds").items()
  played = mondays.filter(((week, _)) => model.played().any(id => model.week_of(id) == week))
  expect history.at("member_id").int() == account_id(who) and rounds.count() == played.size
  for at, (week, monday) in played {
    round = history.at("rounds").item(at)
    (rank, points, _) = model.place(who, :up_to_week(week))
    expect round.at("round").text() == monday and place_in(round) == model.place(who, :week(week))
    expect (round.at("season_rank").int(), round.at("season_points").int()) == (rank, points)
  }

  expect rounds.map(round => round.at("points").int()).sum() == model.place(who).1
}

// The member reads everyone's cards, and a steward reads theirs.
fn compare_member_cards(model: Model, member: TestClient, who: Int) {
  for (week, monday) in mondays {
    for whose in 0..model.members {
      expect club.member_card_text(member, monday, account_id(whose))
        == model.card_text(who, whose, week)
    }

    expect club.member_card_text(club.steward(), monday, account_id(who))
      == model.card_text(none, who, week)
  }
}

// `days` has what happens before each slot, and after the last.
test "the server agrees with a plain model" (
  pots: [SmallPot; 6],
  first_picks: [(Few, Few, Bool)?; 18],
  days: [Actions; 7],
  asker: Who,
) {
  set_time_limit(5m)
  club.with_server(() => {
    var clients = names[..3].map(name => club.add_member(name))
    clients.push(scenarios.anonymous())

    // Matches are added in reverse, so that their ids aren't in order of kickoff.
    var model = Model { games: Map() }
    for slot in reverse 0..slots.size {
      model.games[club.add_match(slots[slot].kickoff, pots[slot])] = Game { slot, pot: pots[slot] }
    }

    for at, picked in first_picks {
      (home, away, is_double) = picked else continue
      play(edit model, edit clients, :member(at % 3, at / 3 + 1, :pick(home, away)))
      if is_double {
        play(edit model, edit clients, :member(at % 3, at / 3 + 1, :double))
      }
    }

    for day, actions in days {
      if day > 0 { club.skip_to(slots[day - 1].kickoff) }
      model.passed = day
      compare_tables(model)
      for action in actions {
        play(edit model, edit clients, action)
        compare_tables(model)
      }

      who = asker % model.members
      compare_what_ifs(model, clients[who], who)
      compare_months(model, slots[max(day - 1, 0)].month)
      compare_rounds(model, clients[who], who)
      compare_member_cards(model, clients[who], who)
      compare_payouts(model)
      compare_picks(model, clients)
    }

    // The months become final as their last matches are finished.
    club.skip_to("2027-05-01T00:00:00Z")
    compare_months(model, 5)
    for id in model.games.keys().filter(id => model.is_live(id)) {
      play(edit model, edit clients, :steward(id, :set_state(:finished)))
      compare_months(model, 5)
    }

    compare_tables(model)
  })
}

// A whole season seldom moves one match again and again. So here there are just two members and two
// matches, which go between three weeks.
type OneOfTwo = Int where 0 <= it <= 1

type Turn =
  | move(OneOfTwo, Few)
  | play(OneOfTwo, OneOfTwo, Play)
  | double_by_card(OneOfTwo, OneOfTwo)
  | renew_token(OneOfTwo)

fn action_of(turn: Turn) -> Action {
  match turn {
    :move(which, pair) => :steward(which + 1, :move(5 - 2 * pair))
    :play(who, which, played) => :member(who, which + 1, played)
    :double_by_card(who, which) =>
      :card(who, Card { pair: 0, picks: [(which, 1, 0)], double: which })
    :renew_token(who) => :renew_token(who)
  }
}

test "however matches are moved, the doubles that show and count are the model's" (
  turns: [Turn; 20],
) {
  set_time_limit(5m)
  club.with_server(() => {
    var clients = names[..2].map(name => club.add_member(name))
    var model = Model { games: Map(), members: 2 }
    for who in 0..2 {
      model.games[club.add_match(slots[5].kickoff, 12)] = Game { slot: 5, pot: 12 }
      play(edit model, edit clients, action_of(:double_by_card(who, who)))
    }

    // Last, both matches go back to where they began.
    for turn in turns.map(turn => turn) + [Turn.move(0, 0), Turn.move(1, 0)] {
      play(edit model, edit clients, action_of(turn))
      compare_picks(model, clients)
    }

    club.skip_to(slots[5].kickoff)
    model.passed = slots.size
    for id in [1, 2] { play(edit model, edit clients, :steward(id, :home_goal)) }
    compare_picks(model, clients)
    compare_tables(model)
  })
}
