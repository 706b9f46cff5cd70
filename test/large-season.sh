#!/bin/bash
# Runs a large club's whole season through the built program, on the real clock.
. "$(dirname "$0")/common.sh"
members=${MEMBERS:-2000}
matches=${MATCHES:-600}
start_servers 1

ann=$(call "$ADMIN_TOKEN" POST /accounts '{"name":"ann"}' | jq -er .token)

# Every member has picked every match, ten to a week, and the last ten are live. The rules against
# late picks are off while that history goes in.
psql -q -v ON_ERROR_STOP=1 "$DATABASE_URL" <<SQL
alter table pick disable trigger user;
insert into account (name, name_key, role)
  select 'member ' || n, 'member ' || n, 'member' from generate_series(2, $members) n;
insert into fixture (home_team, away_team, kickoff, day, round, pot, home_goals, away_goals, ending)
  select 'Rovers', 'City', day, day, date_trunc('week', day), 1000000, n % 4, n % 3,
    case when n < $matches - 10 then 'finished' end
  from generate_series(0, $matches - 1) n,
    lateral (select current_date - 7 * ($matches / 10 - n / 10) as day) week
  order by n;
insert into pick (fixture_id, member_id, home_goals, away_goals)
  select fixture.id, account.id, hashint8(fixture.id * 100003 + account.id) & 3,
    hashint8(account.id * 100019 + fixture.id) & 3
  from fixture, account where role = 'member';
alter table pick enable trigger user;
analyze account, fixture, pick;
SQL

ann=$(call "$ann" POST /token | jq -er .token)
call "$ADMIN_TOKEN" POST /accounts '{"name":"mem\u200bber 2"}' > twin.json || true
check '.code == "name_taken"' < twin.json

# A crowd arrives while nothing is cached, as after a restart on a match day.
curl --no-progress-meter --fail --fail-early --parallel --parallel-immediate --parallel-max 200 \
  -H "Authorization: Bearer $ann" -o 'cold-#1.json' "$URL/standings?n=[1-200]"

# With no doubles, the points in the table and the carry add up to the pots.
call "$ann" GET /standings > table.json
check "(.standings | length) == $members
  and ([.standings[].points] | add) + .carry == $matches * 1000000" < table.json
for n in $(seq 200); do cmp table.json "cold-$n.json"; done
call "$ann" GET /months | check '.months | length > 0 and all(.winners | length > 0)'
call "$ann" GET "/matches/$matches/payout" |
  check '.winners * .share + .remainder == 1000000 + .carried_in'
call "$ann" GET "/matches/$matches/picks" | check '.items | length > 0'
call "$ann" GET /picks | check '.items | length > 0'
call "$ann" GET /matches | check '.items | length > 0'

# The goal that Ann asked about goes in, and a crowd refreshes the table at once.
promised=$(call "$ann" GET "/matches/$matches/what-if" | jq -ce '.away_goal | [.rank, .points]')
call "$ADMIN_TOKEN" POST "/matches/$matches/goals" '{"side":"away"}' > /dev/null
crowd=
for n in $(seq 20); do
  call "$ann" GET /standings > "table-$n.json" &
  crowd="$crowd $!"
done
for job in $crowd; do wait "$job"; done
for n in $(seq 20); do
  check ".standings[] | select(.name == \"ann\") | [.rank, .points] == $promised" < "table-$n.json"
done

# Ann's rounds add up to her season, and her last card to her row in that round's table.
own='.standings[] | select(.name == "ann")'
call "$ann" GET /rounds > rounds.json
check "(.rounds | length) == $matches / 10 and ([.rounds[].points] | add) == $promised[1]
  and (.rounds[-1] | [.season_rank, .season_points]) == $promised" < rounds.json
round=$(jq -er '.rounds[-1].round' rounds.json)
place=$(jq -ce '.rounds[-1] | [.rank, .points]' rounds.json)
call "$ann" GET "/rounds/$round/standings" > round.json
check "(.standings | length) == $members and ($own | [.rank, .points]) == $place" < round.json
call "$ann" GET "/rounds/$round/card" |
  check ".points == $place[1] and ([.matches[].points] | add) == .points"

# So do the cards of the round's winner and of its last member, for Ann and for a steward.
for at in 0 -1; do
  row=$(jq -ce ".standings[$at] | [.member_id, .name, .points]" round.json)
  for reader in "$ann" "$ADMIN_TOKEN"; do
    call "$reader" GET "/rounds/$round/cards/$(jq -n "$row[0]")" |
      check "[.member_id, .name, .points] == $row and ([.matches[].points] | add) == .points
        and (.matches | length == 10 and all(.pick))"
  done
done

# A card as large as a request can be, which is more than a page of matches.
psql -q -v ON_ERROR_STOP=1 "$DATABASE_URL" <<SQL
insert into fixture (home_team, away_team, kickoff, day, round, pot)
  select 'Rovers', 'City', day, day, date_trunc('week', day), 100
  from generate_series(1, 1400), lateral (select date '2999-01-01' as day) week
SQL
card=$(call "$ann" GET /rounds/2999-01-01/card |
  jq -ce '{picks: [.matches[] | {match_id: .id, score: {home: 1, away: 0}}], double: .matches[0].id}')
call "$ann" PUT /rounds/2999-01-01/card "$card" | check '.picks | length == 1400 and .[0].is_double'
call "$ann" GET /rounds/2999-01-01/card | check '.to_pick == 0 and (.matches | length) == 1400'

# Only Ann sees those picks, since none of their matches has kicked off.
path=/rounds/2999-01-01/cards/$(jq -er .member_id rounds.json)
call "$ann" GET "$path" | check '.to_pick == 0 and (.matches | length == 1400 and all(.pick))'
call "$ADMIN_TOKEN" GET "$path" |
  check '(has("to_pick") | not) and (.matches | length == 1400 and all(.pick or .is_double | not))'
