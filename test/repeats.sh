#!/bin/sh
# Sends long histories' reports again, which should take about as long as it did the first time:
# one viewer's 200 episodes, and then 100 viewers' 20 with their lines mixed.
set -eu

awk 'BEGIN {
  printf "{\"titles\":[{\"id\":\"harbor\",\"episodes\":["
  for (e = 0; e < 200; e++)
    printf "%s{\"id\":\"e%d\",\"length_ms\":1500000,\"credits_ms\":1440000}", (e ? "," : ""), e
  print "]}]}"
}' > catalog.json

# Each viewer watches each episode, with a report every 5 s, of which one in seven is lost.
reports() {
  awk -v viewers="$1" -v episodes="$2" 'BEGIN {
    for (e = 0; e < episodes; e++) for (seq = 0; seq <= 300; seq++) if (seq % 7 != 3)
      for (viewer = 0; viewer < viewers; viewer++)
        printf "{\"type\":\"playback\",\"viewer\":\"v%d\",\"title\":\"harbor\",\"episode\":\"e%d\"," \
          "\"device\":\"phone\",\"session\":\"s\",\"seq\":%d,\"at\":\"2026-%02d-%02dT20:%02d:%02dZ\"," \
          "\"position_ms\":%d,\"state\":\"%s\"}\n",
          viewer, e, seq, 1 + e / 25, 1 + e % 25, seq / 12, seq % 12 * 5, seq * 5000,
          (seq == 300 ? "stopped" : "playing")
  }'
}

# Runs a worker on the feed and the store, for up to this many seconds.
run() {
  timeout -s KILL "$3" "$PROGRAM" run "$1" --catalog catalog.json --store "$2" \
    --writes-per-second 100 > out 2> err || { echo "$1 failed or took over $3 s"; cat err; exit 1; }
}

send_twice() {
  start=$(date +%s)
  run "$1" "$1.db" 120
  run "$1" "$1.db" $((3 * ($(date +%s) - start + 1)))
  grep -qF "0 new, $(wc -l < "$1") repeated, 0 refused; writes: 0" err
}

reports 1 200 > alone
send_twice alone

# Another viewer's stop isn't held up by them.
{ tail -n 5000 alone; tail -n 1 alone | sed 's/"v0"/"bob"/'; } > behind
run behind alone.db 4
grep -qF '"viewer":"bob","title":"harbor","priority":"urgent"' out

reports 100 20 > mixed
send_twice mixed
