# Match Day Prediction Table

An HTTP service, on Postgres, for a supporters' club's season-long contest to predict match scores.

Members pick scores, and mark one pick a week to count double. Each match's pot is shared equally, in whole points, among those who called its outcome (home win, draw or away win), and what's left is carried to the next round. A steward enters the goals, and the service shows the table as if the current scores held, each round's table, each month's winners, and what one more goal would do to your rank. You can play a whole round on one card, which also shows where your points came from, and look at anyone else's. NOTES.md has the choices that were made where SPEC.md is silent.

## Running it

`stet build` writes tmp/main. It needs Postgres 14 or later, and creates its own tables.

```sh
export ADMIN_TOKEN=$(openssl rand -hex 16)
TIME_ZONE=Europe/London tmp/main &
```

| Setting | What it is |
|-|-|
| `DATABASE_URL` | The database's URL, which you have to set. To try the service without one, run `kit/bin/with-database tmp/main` |
| `ADMIN_TOKEN` | The token of `admin`, the first steward, of at least 16 bytes. To replace it, change this and restart every copy |
| `TIME_ZONE` | The club's zone, which decides a match's week and month as it's added or changed. It's UTC by default |
| `HOST`, `PORT`, `HOSTS` | Where it listens, by default 127.0.0.1:8080, and the names that it answers to |

Several copies can share a database. Each keeps old matches' picks in memory, so restart them after restoring a backup. To upgrade, stop them all before you start the new build, since an older one may show what's now hidden.

This plays one short match, with curl, jq and GNU date:

```sh
call() { curl -s -X "$2" "127.0.0.1:8080$3" -H "Authorization: Bearer $1" ${4:+--json "$4"}; echo; }
ann=$(call $ADMIN_TOKEN POST /accounts '{"name":"Ann"}' | jq -r .token)
bo=$(call $ADMIN_TOKEN POST /accounts '{"name":"Bo"}' | jq -r .token)
ann=$(call $ann POST /token | jq -r .token)
bo=$(call $bo POST /token | jq -r .token)
kickoff=$(date -u -d '+10 seconds' +%FT%TZ)
call $ADMIN_TOKEN POST /matches '{"home_team":"Rovers","away_team":"City","kickoff":"'$kickoff'"}'

call $ann PUT /matches/1/pick '{"home":1,"away":0}'
call $ann PUT /matches/1/double
call $bo PUT /matches/1/pick '{"home":1,"away":1}'

sleep 10
call $ADMIN_TOKEN POST /matches/1/goals '{"side":"home"}'
call $bo GET /standings            # Ann has 200 points
call $bo GET /matches/1/what-if    # an away goal would put Bo first
```

## Routes

All but `GET /healthz` need `Authorization: Bearer TOKEN`. Bodies and replies are JSON, and a score is `{"home":2,"away":1}`. A round is a week, and `:day` is any date in it, such as 2030-03-09, from 0000-01-03 on.

**Members: call `POST /token` before your first pick, and whenever a steward has given you a token.** Until you do, a steward who kept a copy can read the picks that you make.

| For anyone with a token | |
|-|-|
| `POST /token` | Replaces your own token, unless you're `admin`. It takes no body, and the reply shows the new `token`, once. That shows just what the old one did, and the old one stops working |
| `GET /standings` | Every member's `rank`, `points` and `exact_scores`, and the `carry` that waits for the next round |
| `GET /rounds/:day/standings` | The `round`, which is its Monday, and the same rows for just its matches, carry included |
| `GET /rounds/:day/cards/:id` | That member's `member_id` and `name`, and the same fields as your own card, below. Unless the id is yours, there's no `to_pick`, and an upcoming match has no `pick` and isn't doubled, whatever they've picked. An id that isn't a member's gets 404 |
| `GET /months` | Each month's `winners`, who are only its leaders until `is_final` |
| `GET /matches`, `GET /matches/:id` | Matches, each `upcoming`, `live`, `finished` or `abandoned`. `?round=2027-03-06` lists that day's week |
| `GET /matches/:id/picks` | Everyone's picks, from kickoff |
| `GET /matches/:id/payout` | Its `carried_in`, `winners`, `share` and `remainder`, from kickoff |

| For members | |
|-|-|
| `PUT`, `DELETE /matches/:id/pick` | Sets your pick to a score, or withdraws it, until kickoff. A new score keeps the pick's double |
| `PUT`, `DELETE /matches/:id/double` | Moves that week's double to this pick, or takes it off, until kickoff |
| `GET /picks` | Your own picks |
| `GET /rounds/:day/card` | Your `points` in the round, how many upcoming matches are left `to_pick`, and all of its `matches`. Each has your `pick` if any and `is_double`, and from kickoff its `points` and `is_exact` |
| `PUT /rounds/:day/card` | Saves several picks and the double together, as below, and replies with all of your `picks` in that round |
| `GET /rounds` | Your `member_id`, and the `rounds` that have a live or finished match, oldest first. Each has your `points`, `exact_scores` and `rank`, and your `season_points` and `season_rank` up to and including it |
| `GET /matches/:id/what-if` | For a live match, your rank and points `now`, after a `home_goal` and after an `away_goal` |

| For stewards | |
|-|-|
| `POST /accounts` | Takes a `name`, and a `role` of `member` (the default) or `steward`. The reply shows the token, once |
| `GET /accounts`, `POST /accounts/:id/token` | Lists the accounts, or replaces the token of any but `admin`. The new token doesn't show earlier picks or doubles until kickoff, though they still count |
| `POST /matches` | Takes `home_team`, `away_team`, an RFC 3339 `kickoff` up to the year 9999 in UTC, and optionally a `pot`. A team against itself gets 400. If another match has the same home team, away team and kickoff, this or a move gets 409 `duplicate_match` |
| `PATCH`, `DELETE /matches/:id` | Changes the `kickoff` or the `pot`, or cancels the match, until kickoff. The `kickoff` itself is fixed five seconds earlier. A match that leaves its week hands its doubles back, and gets them again if it returns |
| `POST /matches/:id/goals` | Adds a goal for a `side`, `home` or `away`. Send an `Idempotency-Key` header, so that a retry counts once |
| `PUT /matches/:id/score` | Corrects the score, even after full time |
| `PUT /matches/:id/status` | Sets the `status` to `finished`, `abandoned` or back to `live` |

A card is sent as `{"picks":[{"match_id":1,"score":{"home":2,"away":0}}],"double":1}`. Its `picks` may be empty, its `double` may be left out, and it withdraws nothing. It may repeat the pick or the double that you have on a match that has kicked off, so Saturday's card can be sent again on Sunday. If any part is refused, nothing is saved. A match that's picked twice gets 400, and a 409 names a match in its `error`, with the code `kicked_off`, `no_pick`, `double_used` or `not_in_round`.

Outside a card, accounts, matches and picks are listed as `items`, up to 500 at a time. If the reply has a `next`, pass it as `?after=`. A refusal has an `error` in words, and usually a `code`, such as `kicked_off`, `not_started` or `double_used`. One that comes too early or too late in a match is a 409. A member who already has 20 changes on their way gets 429 `too_many_changes` for another.

## What's proved, and what's tested

The rules' numbers are those in NOTES.md.

**Proved,** for any members, matches and picks that the scoring code is given:
- Everyone who called a match's outcome gets the same whole share, or twice that for a double, and nobody else gets anything (rule 4). The share is as large as the pot allows, so a call never pays less because fewer made it.
- The shares and the carry add up to the pots (rule 5), and a double's second share is paid on top. Matches are always settled in order of round and kickoff. A round's first match gets all that earlier rounds didn't share out, and its other matches get none of it.
- Every member has a row in the table, whose points and exact scores are the totals of their picks, for the season, a month or a round.
- A member's rank is one more than the number who have more points, or as many points and more exact scores. So those who are level on both share a rank (rule 6).
- A what-if is for the member who asked, and the match that they asked about. It gives their row in the table as it would be with one more goal for that side, and nothing else changed (rule 7). Entering a goal adds one to that side's score, but saving the new score is only tested.
- A member's season lists each round that has a live or finished match, oldest first. Each has their points, exact scores and rank in that round's table, and their points and rank in the season up to then. Their rounds add up to their points in the season's table (rule 14).
- Each match on a card has the points that it pays the member, and the card's points are their sum, whoever reads it. That sum is the member's points in the round's table (rule 14), as long as the card lists the right matches. Finding those is only tested.
- A card that's asked for by id is worked out for that member and that week.
- A month's winners are just the members who scored in it and have nobody ahead of them. It's final exactly when it's over, and no match in it or before it is live.
- No goal in a live match changes anyone's totals for a final month. Correcting, reopening or abandoning a match still can. The proof assumes that a match in an earlier month is never in a later round, which holds because its day decides both.
- A route's transaction saves nothing until it has checked a token (part of rule 8). That the check refuses a replaced token is only tested. Every route saves in such a transaction today, but the proof wouldn't notice one that didn't.

The proofs stop at the database and at the reply. They don't see what a statement reads or writes, the cache of picks, or the JSON that's sent. Apart from the what-if and a card by id, it's only tested that a reply is about the member, week or match that was asked for. The proofs also say nothing of a request that panics, which gets a 500.

**Checked by the compiler,** and tested: reading a card saves nothing (rule 15).

**Checked by the database on every write,** and tested:
- A pick or a double can't be added, changed or withdrawn after kickoff, even by a request that began before it (rule 2). A match that has kicked off can't be moved, deleted or given another pot.
- Nobody has two doubles in a week (rule 3).

The clock is read as a commit begins, so a write that passes in the last instant may finish just after kickoff. For that reason, a match can't be moved in its last five seconds, and its picks aren't cached until an hour after kickoff. A move that took longer than that to commit could reopen picks that had been shown, and a pick that did could leave a copy's table wrong until it's restarted.

**Only tested:**
- Picks and doubles are hidden until kickoff (rule 1). Scenes are played twice, with and without a hidden pick or double, and a rival, a steward and a stranger have to get the same replies from every route. That covers counts, order and refusals, but not how long a reply takes.
- A steward who replaces a member's token learns nothing of their hidden picks from the routes for picks and doubles, even by repeating an idempotency key, or if a pick was on its way.
- Once a member has replaced their own token, none that a steward has seen or can get shows their hidden picks or doubles (rule 11). That call changes no pick, and seals and unseals nothing.
- A card is saved whole or not at all (rule 12), even with a kickoff, a postponement, a cancellation, another card or a crash at the same moment. One that a kickoff overtakes is answered as if it had come just after.
- A card changes and shows only what the single routes would (rule 13), even to a steward who has replaced the member's token. Its picks, doubles, `is_exact` and `to_pick` are right.
- A card that's read by id shows its owner what their own card does, and shows everyone else only the picks and doubles of matches that have kicked off, with no `to_pick` (rules 1 and 13).
- A new score never costs a member their double, even a sealed one (rule 9).
- Moving a match away and back leaves every pick and double as it was (rule 17). A double that returns is sealed if a steward has replaced its member's token since it was marked.
- No new account's name differs from another's only in case, spaces, invisible characters or the kind of an i (rule 10), even if an older build added the other.
- No match is added or moved to have the same teams and kickoff as another (rule 18), even by two calls at once to different copies.
- Another member's flood of changes, with up to 1,000 going at once, doesn't get my pick, double or card refused (rule 16).
- Only stewards change matches and accounts.
- Each account has just one token that works, which is the last that was handed out. Of two calls at once to `POST /token`, just one succeeds. A change that was held up isn't saved after its token's replacement has been answered.
- The scoring code is given the right members, matches and picks, cached or not, and its results reach the replies.
- Each copy reads an old match's picks once, however many ask at the same time.
- Which week and month a match is in, and which month it is now.

Generated seasons use every route that changes something, and compare the server with a plain model. They compare each write's status, the table, the picks, the payouts, the months, the what-ifs, the cards and the rounds.

**Rule 1 has limits.** Stewards hand out the tokens, and whoever keeps a copy of one can read the picks that are then made with it, until its member replaces it by `POST /token`. A steward who makes that call first keeps those picks in view, but the member's token then stops working. A steward who replaces a token can't read the member's earlier picks, but can overwrite them. Anyone who can read the database sees every pick.

**Rule 10 has limits.** Look-alike letters from different alphabets stay different, so "Ann" with a Cyrillic A is another name. And I, i, İ and ı count as one letter, so "Aydin" and "Aydın" can't both join.

test/ has scripts that play a kickoff on two copies of the built program, flood it with one member's picks, send 2,000 members' cards at once, and load a season of 2,000 members and 600 matches. At that size, on four cores, the first table after a start took about a second, and 200 at once took under 5 s. After that a table took 0.05 s, a what-if 0.1 s, a member's rounds 0.07 s, and anyone's card or a round's table about 0.02 s. A pick or a card that was sent didn't wait for them. slow/huge-season.sh, which the gate doesn't run, does the same with 10,000 members.
