#!/bin/bash
# Runs the demo's commands as README.md shows them: a join by each method with a kill in between,
# the log, turning filters off and on, grants, fields and conditions, and the estimates.
set -e -o pipefail
trap 'kill "$pid" 2> /dev/null || true' EXIT
demo="$(dirname "$0")/../demo"
export NO_TLS=1 TOKENS=heritage:the-token-of-heritage,trade:the-token-of-trade

start_node() {
  : > ready
  "$PROGRAM" --listen "127.0.0.1:$PORT" --keeper heritage > ready &
  pid=$!
  for _ in $(seq 300); do
    grep -q listening ready && return
    sleep 0.1
  done
  echo "the node didn't start"
  exit 1
}

# Runs the client as the caller $1.
as() { TOKEN="the-token-of-$1" python3 "$demo/peer.py" --port "$PORT" "${@:2}"; }

cat > expected << 'END'
[{"business":"Kohvik Õun","building":"101000001"},{"id":"m1","building":"101000001","name":"Kaupmehe elamu"}]
[{"business":"Rätsep Nõel","building":"101000001"},{"id":"m1","building":"101000001","name":"Kaupmehe elamu"}]
[{"business":"Kohvik Õun","building":"101000001"},{"id":"m2","building":"101000001","name":"Raidportaal"}]
[{"business":"Rätsep Nõel","building":"101000001"},{"id":"m2","building":"101000001","name":"Raidportaal"}]
[{"business":"Pagar Jüri","building":"101000002"},{"id":"m3","building":"101000002","name":"Vana ait"}]
END

start_node
as heritage load monuments "$demo/monuments.csv" --key building --partners trade
for method in keys bloom rows; do
  as trade join monuments "$demo/licences.csv" --key building --purpose test --method $method |
    diff expected -
  kill -9 "$pid"
  wait "$pid" 2> /dev/null || true
  start_node
done

releases=$(as heritage log | grep -c '"type":"records"')
[ "$releases" = 3 ] || { echo "the log has $releases releases"; exit 1; }

# No register has a key that's empty or too long, so these rows add no pair.
printf '%s\n' "Rändkaupmees," "Pikk nimi,$(printf '%0257d' 0)" |
  cat "$demo/licences.csv" - > odd.csv
for method in keys bloom rows; do
  as trade join monuments odd.csv --key building --purpose test --method $method | diff expected -
done

# Loads with the flags after $1, and expects the same pairs from a register whose filters are $1.
expect_filters() {
  as heritage load monuments "$demo/monuments.csv" --key building --partners trade "${@:2}"
  as trade join monuments "$demo/licences.csv" --key building --purpose test 2> proposed |
    diff expected -
  if grep -q bloom proposed; then found=on; else found=off; fi
  [ $found = "$1" ] || { echo "filters are $found after a load with '${*:2}'"; exit 1; }
}

expect_filters off --filters off
expect_filters off
expect_filters on --filters on
expect_filters on

join_with() { as trade join monuments "$demo/licences.csv" --key building --purpose test "$@"; }
baker='{"business":"Pagar Jüri","building":"101000002"}'

as heritage grant monuments trade --fields name
for method in keys bloom rows; do
  join_with --where "name=Vana ait" --where name=Veetorn --method $method |
    diff <(echo "[$baker,{\"name\":\"Vana ait\"}]") -
done

code=0
join_with --fields building 2> refusal || code=$?
[ $code = 1 ] && grep -q no_field refusal || { echo "an ungranted field gave $code"; exit 1; }

join_with --fields --where "name=Vana ait" | diff <(echo "[$baker,{}]") -
as heritage grant monuments trade --all
join_with | diff expected -

# So few keys have no sample, and so no estimate.
join_with 2> advice > /dev/null
[ "$(wc -l < advice)" = 1 ] || { cat advice; exit 1; }

echo building > none.csv
as trade join monuments none.csv --key building --purpose test 2> advice | diff /dev/null -
sed 1d advice | diff <(echo "expect about 0 bytes of matches") -

# This avoids the `load` command, which would put each row's id and key in its record.
PYTHONPATH="$demo" python3 -B - << 'END'
import os, peer
peer.Node("127.0.0.1", os.environ["PORT"], "the-token-of-heritage").load("buildings", ["trade"], [
    {"id": f"m{n:04}", "key": f"10000{n:04}", "record": {
        "name": f"Elamu {n:04}", "status": ["protected", "cancelled"][n % 2], "owner": "48001010000",
    }} for n in range(10_000)
])
END

seq 100008000 100009999 | cat none.csv - > many.csv
pairs=$(as trade join buildings many.csv --key building --purpose test 2> advice | wc -l)
[ "$pairs" = 2000 ] || { echo "the join printed $pairs pairs"; exit 1; }

# Any 100 of these keys make `shared_keys` 1,981, and each match has 120 bytes.
sed 1d advice | diff <(echo "expect about 237720 bytes of matches") -

kill "$pid"
wait "$pid" || { echo "the node didn't exit cleanly on SIGTERM"; exit 1; }
