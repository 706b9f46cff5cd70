# Match Day Prediction Table

This is an HTTP service, on Postgres, for a supporters' club's season-long contest to predict match scores.

Members pick scores, and mark one pick a week to count double. Picks are hidden until kickoff, and fixed from then on. Each match's pot is shared equally, in whole points, among those who called its outcome (home win, draw or away win), and what's left is carried to the next round. A steward enters the goals, and the service shows the table as if the current scores held, each month's winners, and what one more goal would do to your rank.

SPEC.md is the owner's brief, NOTES.md has the rules, and AGENTS.md says how to work on the code.

## Trying it

You need Stet, Postgres 14 or later, curl, jq, openssl and GNU date. From the project's top, this builds the service and starts it on a new scratch database:

```sh
stet build
export ADMIN_TOKEN=$(openssl rand -hex 16)
DATA=$(mktemp -d) TIME_ZONE=Europe/London kit/bin/with-database tmp/main &
server=$!
curl -s --retry 30 --retry-delay 1 --retry-all-errors 127.0.0.1:8080/healthz
```

In the same shell, this plays one short match, and then stops the service:

```sh
call() { curl -s -X "$2" "127.0.0.1:8080$3" -H "Authorization: Bearer $1" ${4:+--json "$4"}; echo; }
ann=$(call $ADMIN_TOKEN POST /accounts '{"name":"Ann"}' | jq -r .token)
bo=$(call $ADMIN_TOKEN POST /accounts '{"name":"Bo"}' | jq -r .token)
ann=$(call $ann POST /token | jq -r .token)
bo=$(call $bo POST /token | jq -r .token)
kickoff=$(date -u -d '+10 seconds' +%FT%TZ)
call $ADMIN_TOKEN POST /matches '{"home_team":"Rovers","away_team":"City","kickoff":"'$kickoff'"}'

call $ann PUT /matches/1/pick '{"home":1,"away":0}'
call $ann PUT /matches/1/double
call $bo PUT /matches/1/pick '{"home":1,"away":1}'

sleep 10
call $ADMIN_TOKEN POST /matches/1/goals '{"side":"home"}'
call $bo GET /standings            # Ann has 200 points
call $bo GET /matches/1/what-if    # an away goal would put Bo first
kill $server
```

## Running it for a club

Run tmp/main with these settings. It creates its own tables.

| Setting | What it is |
|-|-|
| `DATABASE_URL` | The database's URL, which you have to set |
| `ADMIN_TOKEN` | The token of `admin`, the first steward. You have to set it, to at least 16 bytes. To replace it, change this and restart every copy |
| `TIME_ZONE` | The club's zone, which decides a match's week and month as it's added or changed. It's UTC by default |
| `HOST`, `PORT`, `HOSTS` | Where it listens, by default 127.0.0.1:8080, and the names that it answers to |

Several copies can share a database. To upgrade, stop them all before you start the new build, since an older one may show what's now hidden.

It's meant for up to 2,000 members. With that many and 600 matches, on four cores, the first table after a start took about a second, and later ones 0.05 s.

### Limits

- **Members should call `POST /token` before their first pick, and whenever a steward has given them a token.** Until they do, a steward who kept a copy can read the picks that they make. A steward can also take over the account, which stops the member's token working. A token from `POST /accounts/:id/token` can overwrite the member's hidden picks, though not read them. Anyone who can read the database sees every pick.
- Replacing a steward's token doesn't shut out another steward's account that they added, so look through `GET /accounts` too.
- Restoring a backup brings replaced tokens back, so replace those again. Restart every copy too, since each keeps old matches' picks in memory.
- In a rush just before kickoff, a card that was sent in time may be refused as late. What counts is when it's saved.
- A write that's accepted in the last instant may finish just after kickoff. A move that took over five seconds to commit could reopen picks that had been shown, and a pick that took over an hour could leave a copy's table wrong until it's restarted.
- `GET /healthz` doesn't check the database.

## What's proved, and what's tested

`stet prove` checks the proofs, and `stet test --scripts` runs the tests. The rules' numbers are those in NOTES.md.

**These are proved,** for any members, matches and picks that the scoring code is given:
- Everyone who called a match's outcome gets the same whole share, or twice that for a double, and nobody else gets anything (rule 4). The share is as large as the pot allows, so a call never pays less because fewer made it.
- The shares and the carry add up to the pots, and a round's first match gets all of the carry (rule 5).
- Every member has a row in each table, with the totals of their picks and the right rank (rule 6).
- A what-if gives the asker's row as it would be after one more goal in that match (rule 7). Entering a goal adds one to that side's score, but saving the new score is only tested.
- A member's season lists each round that's been played, with their points and rank, and those points add up to their season's. A card's points are the sum of what its matches pay, which is the member's points in the round's table if it lists the right matches (rule 13). Finding those is only tested.
- A month's winners are just those who scored in it and have nobody ahead of them. Once it's final, no goal in a live match changes its totals, assuming that a match in an earlier month is never in a later round.
- A route's transaction saves nothing until it has checked a token (part of rule 8). It's only tested that the check refuses a replaced token, and the proof wouldn't notice a route that saved outside such a transaction.

The proofs don't see the SQL, the cache of picks, the JSON that's sent, or a request that panics and gets a 500. They show that a what-if, and the points on a card that's read by id, are for the member and the match or week that were asked for. For other replies, that's only tested.

**The database checks on every write** that no pick or double changes after kickoff (rule 2), that a match isn't then moved, deleted or given another pot, and that nobody has two doubles in a week (rule 3). **The compiler checks** that reading a card saves nothing (part of rule 12).

**Everything else is only tested,** chiefly in these files of src/:

| What | Where |
|-|-|
| Picks and doubles are hidden until kickoff, even on a card (rules 1 and 12). Scenes are played with and without a hidden pick, and outsiders have to get the same replies. How long a reply takes isn't covered | secrecy.tests |
| A replaced token changes nothing, and a steward's copy shows no secrets (rules 1 and 8) | tokens.tests |
| A double outlasts a new score, and returns with its match (rules 9 and 15) | doubles.tests, waiting_doubles.tests |
| No new name or match is another's twin (rules 10 and 16) | names.tests, twin_matches.tests |
| A card is saved whole or not at all (rule 11) | sent_cards.tests, card_races.tests |
| Another member's flood of up to 1,000 changes doesn't get mine refused (rule 14) | floods.tests |
| Only stewards change matches and accounts | access.tests |
| Which week and month a match is in | calendar.tests, months.tests |
| The scoring is given the right rows, and its results reach the replies. Generated seasons are compared with a plain model | model.tests, results.tests |

The scripts in test/ put the built program through a kickoff on two copies, a flood, and a season of 2,000 members. slow/huge-season.sh, which you run by hand, has 10,000.

## Routes

All but `GET /healthz` need `Authorization: Bearer TOKEN`. Bodies and replies are JSON, and a score is `{"home":2,"away":1}`. A round is a week, and `:day` is any date in it, such as 2030-03-09.

| For anyone with a token | |
|-|-|
| `POST /token` | Replaces your own token, unless you're `admin`. The reply shows the new `token`, once |
| `GET /standings` | Every member's `rank`, `points` and `exact_scores`, and the `carry` that waits for the next round |
| `GET /rounds/:day/standings` | The `round`, which is its Monday, and the same rows for just its matches, carry included |
| `GET /rounds/:day/cards/:id` | A member's `member_id`, `name` and card. Unless it's yours, it has no `to_pick`, and upcoming matches look unpicked. An id that isn't a member's gets 404 |
| `GET /months` | Each month's `winners`, who are only its leaders until `is_final` |
| `GET /matches`, `GET /matches/:id` | Matches, each `upcoming`, `live`, `finished` or `abandoned`. `?round=2030-03-09` lists that day's week |
| `GET /matches/:id/picks` | Everyone's picks, from kickoff |
| `GET /matches/:id/payout` | Its `carried_in`, `winners`, `share` and `remainder`, from kickoff |

| For members | |
|-|-|
| `PUT`, `DELETE /matches/:id/pick` | Sets your pick to a score, or withdraws it, until kickoff |
| `PUT`, `DELETE /matches/:id/double` | Moves that week's double to this pick, or takes it off, until kickoff |
| `GET /picks` | Your own picks |
| `GET /rounds/:day/card` | Your `points` in the round, how many matches are left `to_pick`, and its `matches`. Each has any `pick` and `is_double`, and from kickoff its `points` and `is_exact` |
| `PUT /rounds/:day/card` | Saves a card, such as `{"picks":[{"match_id":1,"score":{"home":2,"away":0}}],"double":1}`, and replies with all of your `picks` in that round |
| `GET /rounds` | Your `member_id`, and the `rounds` that have a live or finished match, oldest first. Each has your `points`, `exact_scores` and `rank`, and your `season_points` and `season_rank` up to and including it |
| `GET /matches/:id/what-if` | For a live match, your rank and points `now`, after a `home_goal` and after an `away_goal` |

| For stewards | |
|-|-|
| `POST /accounts` | Takes a `name`, and a `role` of `member` (the default) or `steward`. The reply shows the token, once |
| `GET /accounts`, `POST /accounts/:id/token` | Lists the accounts, or replaces the token of any but `admin` |
| `POST /matches` | Takes `home_team`, `away_team`, an RFC 3339 `kickoff`, and a `pot`, which is 100 by default |
| `PATCH`, `DELETE /matches/:id` | Changes the `kickoff` or the `pot`, or cancels the match, until kickoff |
| `POST /matches/:id/goals` | Adds a goal for a `side`, `home` or `away`. Send an `Idempotency-Key` header, so that a retry counts once |
| `PUT /matches/:id/score` | Corrects the score, even after full time |
| `PUT /matches/:id/status` | Sets the `status` to `finished`, `abandoned` or back to `live` |

Accounts, matches and picks are listed as `items`, up to 500 at a time. If the reply has a `next`, pass it as `?after=`. A refusal has an `error` in words, and usually a `code`. One that comes too early or too late in a match is a 409, such as `not_started` or `kicked_off`.
