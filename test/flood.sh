#!/bin/bash
# Has one member flood the built program with changes while another plays, and then has a whole club
# send its cards at once.
. "$(dirname "$0")/common.sh"
start_servers 1

# One curl keeps this many requests going.
batch=200
in_parallel=(--no-progress-meter --parallel --parallel-immediate --parallel-max $batch)

ann=$(call "$ADMIN_TOKEN" POST /accounts '{"name":"Ann"}' | jq -er .token)
bo=$(call "$ADMIN_TOKEN" POST /accounts '{"name":"Bo"}' | jq -er .token)
for n in $(seq 10); do
  call "$ADMIN_TOKEN" POST /matches \
    "{\"home_team\":\"Rovers\",\"away_team\":\"City $n\",\"kickoff\":\"2999-01-01T15:00:00Z\"}" > /dev/null
done

# card GOALS MATCHES picks that many goals to one, on the first so many matches.
card() { jq -nc "{picks: [range($2) | {match_id: (. + 1), score: {home: $1, away: 1}}]}"; }
card_path=/rounds/2999-01-01/card
for member in "$ann" "$bo"; do
  call "$member" PUT $card_path "$(card 0 2)" > /dev/null
  call "$member" PUT /matches/1/double
done

# send_cards MATCHES sends Ann's cards with no gap between them, on one connection.
send_cards() {
  local requests=()
  for goals in $(seq 20); do
    requests+=(--next --fail -X PUT -H "Authorization: Bearer $ann" --json "$(card "$goals" "$1")")
    requests+=("$URL$card_path")
  done

  curl -sS --fail-early "${requests[@]:1}" > /dev/null
  call "$ann" GET /picks | check '.items[0] | .score == {home: 20, away: 1} and .is_double'
}

for going in 600 1000; do
  while [ $((${#background[@]} * batch)) -lt $going ]; do
    curl "${in_parallel[@]}" -X PUT -H "Authorization: Bearer $bo" --json '{"home":0,"away":0}' \
      "$URL/matches/1/pick?n=[1-1000000]" > /dev/null &
    background+=($!)
  done

  sleep 2
  for matches in 1 10; do send_cards $matches; done
done

kill "${background[@]}"
background=()

# These members' tokens are their names, with enough after them to be too long to guess.
members=2000
suffix=-has-a-token-for-this-script
psql -q -v ON_ERROR_STOP=1 "$DATABASE_URL" <<SQL
insert into account (name, name_key, role, token_hash)
  select 'm' || n, 'm' || n, 'member', sha256(('m' || n || '$suffix')::bytea)
  from generate_series(1, $members) n
SQL
card 3 10 | jq -c '.double = 1' > card.json
crowd=()
for first in $(seq 1 $batch $members); do
  requests=()
  for n in $(seq "$first" $((first + batch - 1))); do
    requests+=(--next -X PUT -H "Authorization: Bearer m$n$suffix" --json @card.json)
    requests+=(-o /dev/null -w '%{http_code}\n' "$URL$card_path")
  done

  curl "${in_parallel[@]}" "${requests[@]:1}" > "statuses-$first" &
  crowd+=($!)
done
for job in "${crowd[@]}"; do wait "$job"; done
cat statuses-* | check -s "length == $members and all(. == 200)"
psql -Atq "$DATABASE_URL" -c "select count(*) from pick where home_goals = 3" | check ". == $members * 10"
