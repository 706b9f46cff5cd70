// A member's card: a round's matches, with their picks and what those pay.
import error
import format { Flat }
import json { Json }
import time { Date }
import server/db { Tx }
import server/http { SignedIn }
import server/verbs { Caller, Verbs }
import ./access { Login, VisiblePick, Viewer }
import ./calendar { RoundDay }
import ./fixtures { Fixture }
import ./picks
import ./pots { Game, Payout, Points }
import ./score { Score }
import ./season { Season }
import ./standings { Member, points_due }

pub fn add_routes(edit router: http.Router<Login>) {
  // A query would hold its connection while it waited for the season's picks. So these are reads,
  // which admit their Viewer in the snapshot that has their picks.
  router.read("GET /rounds/:day/card", show_card)
  router.read("GET /rounds/:day/cards/:id", show_member_card)
}

// `points` and `is_exact` are none until kickoff.
data Line is Json {
  fixture: Flat<Fixture>,
  pick: Score?,
  is_double: Bool,
  points: Points? = none,
  is_exact: Bool? = none,
}

// `to_pick` is none on another member's card, since the reader may not know what's left to pick.
data Card is Json { round: Date, points: Points, to_pick: Size?, matches: List<Line> }

fn show_card(caller: SignedIn<Login>, request: http.Request, day: RoundDay) -> Card {
  (round, member_id) = (day.monday(), caller.id.account_id)
  (so_far, view) = season.load_with(tx => read_view(caller, edit tx, member_id, round))
  request.compute(() => card_of(so_far, member_id, round, view))
}

data MemberCard is Json { member_id: Int, name: Text, card: Flat<Card> }

fn show_member_card(
  caller: SignedIn<Login>,
  request: http.Request,
  day: RoundDay,
  id: Int,
) -> MemberCard {
  // It's about the member and the round that were asked for, whoever asks.
  claim before card_of(_, whose, week, _) { whose == id and week == day.monday() }
  claim if succeeds { result.member_id == id }

  // The caller's own picks, which may be hidden, only go on the caller's own card.
  claim before picks.own_among(_, _, _) { id == caller.id.account_id }

  round = day.monday()
  (so_far, (member, view)) = season.load_with(tx => {
    found = error.found(tx.one<Member>("select * from {access.members()} member where id = {id}"))
    (found, read_view(caller, edit tx, id, round))
  })

  card = request.compute(() => card_of(so_far, id, round, view))
  MemberCard { member_id: id, name: member.name, card: Flat(card) }
}

// A round's matches, and those of one member's picks on them that the reader may see.
data View { listed: List<Fixture>, shown: List<VisiblePick>, is_own: Bool }

// For another member it reads just their revealed picks, so nothing on their card can depend on a
// hidden one.
fn read_view(caller: SignedIn<Login>, edit tx: Tx, member_id: Int, round: Date) -> View {
  is_own = member_id == caller.id.account_id
  viewer = if is_own { some(Viewer.admit(copy caller, (), edit tx)) } else { none }
  listed = fixtures.list_round(edit tx, round)
  shown = if viewer is some(owner) {
    picks.own_among(owner, edit tx, listed)
  } else {
    picks.revealed_among(edit tx, member_id, listed)
  }

  View { listed, shown, is_own }
}

fn card_of(so_far: Season, member_id: Int, round: Date, view: View) -> Card {
  spec paid = pots.settle(so_far.games).payouts
  claim result.points == result.matches.sum(line => line.points else 0)
  claim if is_listing_of(round, view.listed, so_far.games) {
    result.points == points_due(so_far.games, paid, :round(round), member_id)
  }

  View { listed, shown, is_own } = view
  payouts = pots.settle(so_far.games).payouts
  matches = listed.map(fixture => line_of(fixture, shown, so_far.games, payouts, member_id))
  proof lines_add_up(listed, so_far.games, payouts, round, member_id, so_far.games.size)
  Card {
    round,
    points: matches.sum(line => line.points else 0),
    to_pick: if is_own { count_to_pick(matches) } else { none },
    matches,
  }
}

fn count_to_pick(lines: [Line]) -> Size {
  lines.count(line => line.fixture.value.status is :upcoming and line.pick is none)
}

// The points come from the picks that the table counts, and not from `shown`, so that the two
// agree. An abandoned match isn't among `games`, so it pays nothing.
fn line_of(
  fixture: Fixture,
  shown: [VisiblePick],
  games: [Game],
  payouts: [Payout],
  member_id: Int,
) -> Line {
  proved require games.size == payouts.size
  claim (result.points else 0)
    == if fixture.status is :upcoming {
      0
    } else {
      points_due(games, payouts, :one_match(fixture.id.value), member_id)
    }

  pick = shown.first_where(each => each.match_id == fixture.id.value)
  line = Line { fixture: Flat(fixture), pick: pick?.score, is_double: pick?.is_double else false }
  if fixture.status is :upcoming { return line }

  tallies = standings.add_up(games, payouts, :one_match(fixture.id.value))
  earned = standings.tally_of(tallies, member_id)
  Line { ..line, points: earned.points, is_exact: earned.exact_scores > 0 }
}

// ## Proving that the lines add up

// Of the matches that count, just the round's are listed as having kicked off, and once each.
spec fn is_listing_of(round: Date, listed: [Fixture], games: [Game]) -> Bool {
  every game in games { times_listed(listed, game) == Int(game.round == round) }
}

spec fn times_listed(listed: [Fixture], game: Game) -> Int {
  listed.count(fixture => fixture.id.value == game.id and fixture.status is not :upcoming)
}

spec fn points_listed(listed: [Fixture], games: [Game], paid: [Payout], id: Int) -> Int {
  require games.size == paid.size

  listed.sum(fixture => if fixture.status is :upcoming {
    0
  } else {
    points_due(games, paid, :one_match(fixture.id.value), id)
  })
}

proof fn lines_add_up(
  listed: [Fixture],
  games: [Game],
  paid: [Payout],
  round: Date,
  id: Int,
  count: Int,
) {
  require games.size == paid.size, 0 <= count <= games.size
  claim if is_listing_of(round, listed, games) {
    points_listed(listed, games[..count], paid[..count], id)
      == points_due(games[..count], paid[..count], :round(round), id)
  }

  if count > 0 {
    lines_add_up(listed, games, paid, round, id, count - 1)
    one_more_match(listed, games, paid, id, count - 1)
  }
}

proof fn one_more_match(listed: [Fixture], games: [Game], paid: [Payout], id: Int, at: Int) {
  require games.size == paid.size, 0 <= at < games.size
  claim points_listed(listed, games[..at + 1], paid[..at + 1], id)
    == points_listed(listed, games[..at], paid[..at], id)
      + times_listed(listed, games[at]) * standings.points_in(games[at], paid[at].share, id)

  if listed.size > 0 {
    one_more_match(listed[..listed.size - 1], games, paid, id, at)
  }
}
