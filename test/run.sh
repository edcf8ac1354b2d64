#!/bin/sh
# Tests the output and exit codes of the built program, $PROGRAM. It runs in an empty folder.
set -eu
. "$(dirname "$0")/helpers.sh"

# Runs a command, saves what it prints in the files out and err, and checks its exit code.
expect_exit() {
  expected_code=$1
  shift
  code=0
  "$@" > out 2> err || code=$?
  if [ "$code" != "$expected_code" ]; then
    echo "$*: expected exit code $expected_code, but got $code: $(cat err)"
    exit 1
  fi
}

expect_text() {
  grep -qF -- "$2" "$1" || { echo "expected '$2' in $1, but got: $(cat "$1")"; exit 1; }
}

echo '{"titles":[]}' > catalog.json
expect_exit 2 "$PROGRAM" list ann --catalog catalog.json --store missing
expect_text err 'no such file or folder'

expect_exit 0 "$PROGRAM" --help
expect_text out usage

# A silent pipe mustn't hold up another feed or the writes, and a signal must end the wait for it.
write_catalog 1 9000 8000
mkfifo unopened silent busy
rm out err  # Or the wait below could take the last command's output for the worker's.
"$PROGRAM" run unopened silent busy --catalog catalog.json --store db > out 2> err &
worker=$!
trap 'kill -9 $worker 2> /dev/null || true' EXIT
exec 3<> silent 4<> busy
reports 'removal("ann", 0)' >&4

for _ in $(seq 200); do
  if [ -s out ]; then break; fi
  sleep 0.1
done
expect_text out '{"viewer":"ann","title":"harbor","priority":"urgent","card":{"status":"removed"}}'

kill -TERM $worker
code=0
wait $worker || code=$?
trap - EXIT
[ "$code" = 143 ] || { echo "expected an end by SIGTERM, but got $code: $(cat err)"; exit 1; }
expect_text err 'busy: stopped after line 1'
expect_text err 'writes: 1; unsaved: 0'
