// Saves a round's picks and its double together, or else none of them.
import error
import json { Json }
import time { Date }
import server/db { Tx }
import server/http { SignedIn }
import server/verbs { Caller, Verbs }
import ./access { Login, VisiblePick, Player }
import ./calendar { RoundDay }
import ./doubles
import ./fixtures { Fixture }
import ./picks
import ./score { Score }

pub fn add_routes(edit router: http.Router<Login>) {
  // A `change` couldn't catch a refusal of its commit. A `write` also remembers no idempotency key,
  // by which the account's next token could check a guess at a sealed pick.
  router.write("PUT /rounds/:day/card", save_card)
}

data SentPick is Json { match_id: Int, score: Score }
data SentCard is Json { picks: List<SentPick>, double: Int? = none }
data SavedCard is Json { picks: List<VisiblePick> }

fn save_card(caller: SignedIn<Login>, day: RoundDay, body: http.Later<SentCard>) -> SavedCard {
  access.check_plays(caller)
  card = body.read()
  check_has_no_repeats(card.picks)

  // If a match kicks off while the card is being saved, the database refuses the commit, and
  // doesn't say for which match. A second try begins after that kickoff, so it can.
  commit(caller, day.monday(), card) catch e {
    if e.status != 409 or e.source is not :store { fail e }
    commit(caller, day.monday(), card)
  }
}

fn commit(caller: SignedIn<Login>, round: Date, card: SentCard) -> SavedCard {
  db.change(tx => {
    player = Player.admit(copy caller, (), edit tx)
    tx.record(())  // A change has to leave a note, and this program's are all empty.
    save(player, edit tx, round, card)
  })
}

// Whatever the card repeats isn't written, so it can be sent again after a kickoff. That goes by
// what this token is shown, so it's no way to check a guess at something that's sealed.
fn save(player: Player, edit tx: Tx, round: Date, card: SentCard) -> SavedCard {
  listed = fixtures.list_round(edit tx, round)
  shown = picks.own_among(player.viewer, edit tx, listed)

  for SentPick { match_id, score } in card.picks {
    if shown.any(pick => pick.match_id == match_id and pick.score == score) { continue }
    _ = find_open(listed, match_id)
    _ = tx.execute_one<VisiblePick>(access.save_pick(player, match_id, score))
  }

  if card.double is some(id) and not shown.any(pick => pick.match_id == id and pick.is_double) {
    doubles.move_to(player, edit tx, find_open(listed, id)) catch doubles.Refusal(refusal) {
      fail error.conflict("Match {id} can't be doubled. {refusal.reason}", code: "{refusal}")
    }
  }

  SavedCard { picks: picks.own_among(player.viewer, edit tx, listed) }
}

fn check_has_no_repeats(sent: [SentPick]) {
  var seen = Set<Int>()
  for pick in sent {
    if not seen.add(pick.match_id) {
      fail error.bad_request("Match {pick.match_id} is picked twice.")
    }
  }
}

fn find_open(listed: [Fixture], id: Int) -> Fixture {
  fixture = listed.first_where(each => each.id.value == id)
    else fail error.conflict("Match {id} isn't in this round.", code: "not_in_round")
  if fixture.status is not :upcoming {
    fail error.conflict("Match {id} has kicked off.", code: "kicked_off")
  }

  fixture
}
