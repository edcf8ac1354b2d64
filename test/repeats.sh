#!/bin/sh
# Sends long histories' reports again, which should take about as long as it did the first time:
# one viewer's 200 episodes, and then 100 viewers' 20 with their lines mixed.
set -eu
. "$(dirname "$0")/helpers.sh"

write_catalog 200 1500000 1440000

# Each of $1 viewers watches $2 episodes, one a day, with a report every 5 s. One in seven is lost.
long_histories() {
  reports '
    for (e = 0; e < '"$2"'; e++) for (seq = 0; seq <= 300; seq++) if (seq % 7 != 3)
      for (viewer = 0; viewer < '"$1"'; viewer++)
        playback("v" viewer, e, "s", seq, e * 86400 + seq * 5, seq * 5000,
          seq == 300 ? "stopped" : "playing")'
}

# Runs a worker on the feed and the store, for up to this many seconds.
run() {
  timeout -s KILL "$3" "$PROGRAM" run "$1" --catalog catalog.json --store "$2" \
    --writes-per-second 100 > out 2> err || { echo "$1 failed or took over $3 s"; cat err; exit 1; }
}

send_twice() {
  start=$(date +%s)
  run "$1" "$1.db" 120
  run "$1" "$1.db" $((3 * ($(date +%s) - start + 1)))
  grep -qF "0 new, $(wc -l < "$1") repeated, 0 refused; writes: 0" err
}

long_histories 1 200 > alone
send_twice alone

# Another viewer's stop isn't held up by them.
{ tail -n 5000 alone; tail -n 1 alone | sed 's/"v0"/"bob"/'; } > behind
run behind alone.db 4
grep -qF '"viewer":"bob","title":"harbor","priority":"urgent"' out

long_histories 100 20 > mixed
send_twice mixed
