#!/bin/bash
# Plays a kickoff on two copies of the built program that share a database, on the real clock.
. "$(dirname "$0")/common.sh"
crowd=40
start_servers 2

# call_on N TOKEN METHOD PATH [BODY] calls one copy for an even N, and the other for an odd N.
call_on() { URL=${urls[$1 % 2]} call "${@:2}"; }

# at_once COUNT COMMAND runs the command with each number up to COUNT, and fails if any run does.
at_once() {
  local jobs=()
  for n in $(seq "$1"); do
    "$2" "$n" > /dev/null &
    jobs+=($!)
  done
  for job in "${jobs[@]}"; do wait "$job"; done
}

for n in $(seq $crowd); do
  tokens[n]=$(call_on "$n" "$ADMIN_TOKEN" POST /accounts "{\"name\":\"member $n\"}" | jq -er .token)
done

# Each token is sent to both copies at once, to be replaced. Just one of them may hand out another.
replace_token() {
  call_on "$1" "${tokens[($1 + 1) / 2]}" POST /token > "token-$1.json" 2> /dev/null || true
}
at_once $((2 * crowd)) replace_token
for n in $(seq $crowd); do
  replies=$(jq -s . "token-$((2 * n - 1)).json" "token-$((2 * n)).json")
  check 'map(.token | type) | sort == ["null", "string"]' <<< "$replies"
  tokens[n]=$(jq -r '.[].token // empty' <<< "$replies")
done

call_on 0 "$ADMIN_TOKEN" POST /matches \
  '{"home_team":"Rovers","away_team":"City","kickoff":"2999-01-01T15:00:00Z"}' | check '.id == 1'

pick_and_double() {
  call_on "$1" "${tokens[$1]}" PUT /matches/1/pick '{"home":1,"away":0}'
  call_on $(($1 + 1)) "${tokens[$1]}" PUT /matches/1/double
}
at_once $crowd pick_and_double

# A change of pick arrives in time, but waits for a lock until after kickoff. By then the others'
# picks are showing, so it has to be refused.
kickoff=$(psql -Atq "$DATABASE_URL" -c "select to_json(now() + interval '4 s')")
call_on 0 "$ADMIN_TOKEN" PATCH /matches/1 "{\"kickoff\":$kickoff}" | check '.status == "upcoming"'
psql -q -v ON_ERROR_STOP=1 -o /dev/null "$DATABASE_URL" <<'SQL' &
begin;
select from pick for update;
\! touch locked
select pg_sleep_until(kickoff + interval '0.2 s') from fixture;
commit;
SQL
holder=$!
while [ ! -e locked ] && kill -0 $holder; do sleep 0.05; done
call_on 1 "${tokens[1]}" PUT /matches/1/pick '{"home":9,"away":9}' > late.json 2> /dev/null || true
wait $holder
check '.error == "That match has kicked off."' < late.json
call_on 0 "${tokens[2]}" GET /matches/1/picks |
  check ".items | length == $crowd and all(.score == {home: 1, away: 0})"

home_goal() { call_on "$1" "$ADMIN_TOKEN" POST /matches/1/goals '{"side":"home"}'; }
at_once 6 home_goal
for n in 0 1; do
  call_on $n "${tokens[1]}" GET /matches/1 | check '.score == {home: 6, away: 0}'
  call_on $n "${tokens[1]}" GET /standings | check '.carry == 20 and all(.standings[]; .rank == 1)'
done

# A pick passes the database's rule in time, and commits just after kickoff. One copy reads the
# table in between. If it cached that match's picks, the two copies would never agree again.
kickoff=$(psql -Atq "$DATABASE_URL" -c "select to_json(now() + interval '4 s')")
call_on 0 "$ADMIN_TOKEN" POST /matches \
  "{\"home_team\":\"United\",\"away_team\":\"Town\",\"kickoff\":$kickoff}" | check '.id == 2'
TOKEN=${tokens[1]} psql -q -v ON_ERROR_STOP=1 -o /dev/null "$DATABASE_URL" <<'SQL'
begin;
insert into pick (fixture_id, member_id, home_goals, away_goals) values (2, 2, 0, 0);
set constraints all immediate;
select pg_sleep_until(kickoff + interval '0.2 s') from fixture where id = 2;
\! curl -fsS -H "Authorization: Bearer $TOKEN" -o early.json "$URL/matches/2/payout"
commit;
SQL
check '.winners == 0' < early.json
for n in 0 1; do
  call_on $n "${tokens[1]}" GET /matches/2/payout | check '.winners == 1'
  call_on $n "${tokens[1]}" GET /standings > "table-$n.json"
done
cmp table-0.json table-1.json

# Every member sends two cards at once, one to each copy. They end up with one of them, whole.
for n in $(seq 10); do
  call_on "$n" "$ADMIN_TOKEN" POST /matches \
    '{"home_team":"Rovers","away_team":"City '"$n"'","kickoff":"2999-01-01T15:00:00Z"}' > /dev/null
done
for n in 0 1; do
  cards[n]=$(jq -nc "{double: (3 + $n), picks: [range(3; 13) | {match_id: ., score: {home: $n, away: 0}}]}")
done
send_card() { call_on "$1" "${tokens[($1 + 1) / 2]}" PUT /rounds/2999-01-01/card "${cards[$1 % 2]}"; }
at_once $((2 * crowd)) send_card
for n in $(seq $crowd); do
  call_on "$n" "${tokens[n]}" GET /rounds/2999-01-01/card | check '.matches |
    [(map(.pick.home) | unique), map(select(.is_double).id)] | IN([[0], [3]], [[1], [4]])'
done

# One match is sent to both copies, many times at once, and is added once.
add_twin() {
  call_on "$1" "$ADMIN_TOKEN" POST /matches \
    '{"home_team":"Rovers","away_team":"City","kickoff":"2998-01-01T15:00:00Z"}' \
    > "twin-$1.json" 2> /dev/null || true
}
at_once $crowd add_twin
cat twin-*.json | check -s "map(.code // .status) | sort == [range($crowd - 1) | \"duplicate_match\"] + [\"upcoming\"]"
