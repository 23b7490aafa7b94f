#!/bin/sh
# However the dispatcher is stopped, it leaves no checker behind, nor anything that a checker started.
set -eu

echo '{"students": {"ann": {}, "bo": {}}, "classes": {"art": {}}}' > u
cat > r <<'END'
{"id": "r1", "student": "ann", "add": "art"}
{"id": "r2", "student": "bo", "add": "art"}
END

# This approves r1, and then hangs in a child. Both ignore SIGTERM, and the child leaves the group.
cat > checker <<'END'
trap '' TERM
read -r line
echo '{"id": "r1", "approved": true}'
read -r line
setsid sleep 60 &
echo $$ $! > pids.new
mv pids.new pids
wait
END

wait_for() {
  for _ in $(seq 300); do
    if "$@"; then return; fi
    sleep 0.1
  done
  echo "still not true: $*"
  exit 1
}

is_gone() { ! grep -qs '^State:[[:space:]]*[^Z[:space:]]' "/proc/$1/status"; }

# stop_with SIGNAL CODE
stop_with() {
  rm -f pids
  "$PROGRAM" -u u -r r sh checker > out &
  dispatcher=$!
  wait_for test -e pids
  kill "-$1" $dispatcher
  code=0
  wait $dispatcher || code=$?
  test $code = "$2"
  for pid in $(cat pids); do wait_for is_gone "$pid"; done
}

stop_with TERM 143
grep -qF '{"id":"r2","outcome":"undecided","reason":"the run stopped early"}' out
grep -qF '"art":["ann"]' out

stop_with KILL 137
