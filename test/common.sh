# What the scripts in this folder share. It has no #! line, so stet doesn't run it as a test.
set -e
set -o pipefail

export ADMIN_TOKEN=the-token-for-this-script

# These end with the script: the copies of the server, and whatever it lists in `background`.
servers=()
background=()
trap 'kill "${servers[@]}" "${background[@]}"' EXIT

# start_servers COUNT starts that many copies at once, from $PORT up, and waits until they answer.
# Their addresses are then in `urls`, and the first is $URL.
start_servers() {
  local n url
  urls=()
  for n in $(seq 0 $(($1 - 1))); do
    PORT=$((PORT + n)) "$PROGRAM" > "server-$n.log" 2>&1 &
    servers+=($!)
    urls+=("http://127.0.0.1:$((PORT + n))")
  done

  for url in "${urls[@]}"; do
    curl -fs --retry 60 --retry-delay 1 --retry-all-errors -o /dev/null "$url/healthz"
  done
}

# call TOKEN METHOD PATH [BODY] prints the reply, and fails if it's a refusal. How long it took goes
# to standard error.
call() {
  curl -sS --fail-with-body -X "$2" -H "Authorization: Bearer $1" ${4:+--json "$4"} \
    -w "%{stderr}$2 $3 took %{time_total} s\n" "$URL$3"
}

# check [OPTIONS] FILTER ends the script unless jq finds that true of standard input.
check() { jq -e "$@" > /dev/null || { echo "failed: $*" >&2; exit 1; }; }
