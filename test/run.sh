#!/bin/sh
# Takes the built program, $PROGRAM, through a trip over two named pipes. It runs in an empty folder.
set -eu

cat > network.json <<'END'
{"carry_limit": 50000,
 "kiosks": {"rich": {"place": {"lat": 0, "lon": 0}, "reserve": 10000, "ceiling": 90000},
            "poor": {"place": {"lat": 0, "lon": 0.01}, "reserve": 10000, "ceiling": 90000}},
 "runners": {"ann": {"base": {"lat": 0, "lon": 0}}}}
END
mkfifo reports replies
exec 3<> reports 4<> replies

start() {
  : > out
  "$PROGRAM" --network network.json --state books reports replies > out &
  worker=$!
}

wait_for() {
  for _ in $(seq 200); do
    if grep -q -- "$1" out; then return; fi
    sleep 0.1
  done
  echo "expected $1, but got: $(cat out)"
  exit 1
}

start
trap 'kill -9 "$worker" 2> /dev/null || true' EXIT

echo '{"type":"report","kiosk":"rich","taken_in":100000,"paid_out":0}' >&3
echo '{"type":"report","kiosk":"poor","taken_in":5000,"paid_out":0}' >&3
wait_for '"event":"offered","trip":1,"giver":"rich","receiver":"poor","amount":45000'
echo '{"type":"accept","trip":1,"kiosk":"rich"}' >&4
echo '{"type":"accept","trip":1,"kiosk":"poor"}' >&4
wait_for '"event":"assigned".*"runner":"ann"'
echo '{"type":"picked_up","trip":1,"runner":"ann"}' >&4
wait_for '"event":"picked_up"'

# The worker is killed while the cash is on the road, and the next one finishes the trip.
kill -9 "$worker"
wait "$worker" || true
start

echo '{"type":"delivered","trip":1,"runner":"ann"}' >&4
wait_for '"event":"delivered"'

kill -TERM "$worker"
code=0
wait "$worker" || code=$?
[ "$code" = 143 ] || { echo "expected exit code 143, but got $code"; exit 1; }
wait_for '"totals":{"deliveries":1,"delivered":45000,"lost":0},"open":\[\],"unmet":\[\]'
