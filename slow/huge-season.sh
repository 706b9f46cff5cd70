#!/bin/sh
# Runs the large season with 10,000 members. A what-if then takes longer than a request may hold a
# core, as it does with fewer on a slow or busy machine. Run it from the project's top.
set -e
stet build
project=$PWD
scratch=$(mktemp -d)
trap 'rm -r "$scratch"' EXIT
cd "$scratch"

unset DATABASE_URL
export MEMBERS=10000 PROGRAM="$project/tmp/main" PORT="${PORT:-8080}"
URL="http://127.0.0.1:$PORT" "$project/kit/bin/with-database" "$project/test/large-season.sh"
