#!/bin/sh
# Tests the output and exit codes of the built program, $PROGRAM. It runs in an empty folder.
set -eu

echo '{"students": {"ann": {}}, "classes": {"art": {}, "bio": {}}, "rosters": {"art": ["ann"]}}' > u
echo '{"id": "r1", "student": "ann", "drop": "art", "add": "bio"}' > r

# expect CODE TEXT ARGUMENT...: the run has to exit with CODE, and print TEXT on either stream.
expect() {
  expected_code=$1 text=$2 code=0
  shift 2
  "$PROGRAM" "$@" > out 2>&1 || code=$?
  if [ "$code" != "$expected_code" ] || ! grep -qF -- "$text" out; then
    echo "$*: expected $expected_code and '$text', but got $code: $(cat out)"
    exit 1
  fi
}

approve='read -r line; echo "{\"id\": \"r1\", \"approved\": true}"; cat > /dev/null'
expect 0 '"bio":["ann"]' -u u -r r sh -c "$approve"
expect 0 '"bio":["ann"]' -u u -r /dev/stdin sh -c "$approve" < r
expect 1 'exited with code 7' -u u -r r sh -c 'read -r line; exit 7'
expect 1 'killed by signal 9' -u u -r r sh -c 'read -r line; kill -9 $$'
expect 1 'took too long' -u u -r r --timeout 100ms sleep 60
expect 0 'trying again' -u u -r r sh -c "if mkdir crashed; then exit 1; fi; $approve"
expect 0 'closed its output; trying again' -u u -r r \
  sh -c "if mkdir muted; then read -r line; exec >&-; sleep 100; fi; $approve"
expect 1 'gave a bad answer' -u u -r r yes
expect 1 'more than 20 bytes' -u u -r r --max-answer 20 sh -c "$approve"
expect 1 "can't start ./missing" -u u -r r ./missing
expect 1 "can't start ./u" -u u -r r ./u
expect 2 'no such file or folder' -u missing -r r cat
expect 0 usage --help
expect 0 --reuse-denials --help
expect 2 --reuse-denials -u u -r r --reuse-denials=yes cat

code=0
"$PROGRAM" -u u -r r sh -c "$approve" > /dev/full 2> out || code=$?
test $code = 3

example=$(dirname "$0")/../example
expect 0 '"calculus":["ann"]' \
  -u "$example/university.json" -r "$example/requests.jsonl" python3 "$example/checker.py"
