#!/bin/sh
# Runs a busy evening through the built program: each viewer watches a 45-minute episode, with a
# report every 5 s, and skips its first 90 s. That's 523 reports a viewer, split between two feeds.
set -eu
viewers=${VIEWERS:-1000}

cat > catalog.json << 'END'
{"titles":[{"id":"harbor","episodes":[
  {"id":"e1","length_ms":2700000,"credits_ms":2640000},
  {"id":"e2","length_ms":2700000,"credits_ms":2640000}]}]}
END

awk -v viewers="$viewers" 'BEGIN {
  for (seq = 0; seq <= 522; seq++) for (viewer = 0; viewer < viewers; viewer++) {
    printf "{\"type\":\"playback\",\"viewer\":\"v%d\",\"title\":\"harbor\",\"episode\":\"e1\"," \
      "\"device\":\"tv\",\"session\":\"s\",\"seq\":%d,\"at\":\"2026-03-01T20:%02d:%02dZ\"," \
      "\"position_ms\":%d,\"state\":\"%s\"}\n",
      viewer, seq, seq * 5 / 60, seq * 5 % 60, (seq ? seq * 5000 + 90000 : 0),
      (seq == 522 ? "stopped" : "playing") > ("feed" seq % 2)
  }
}'

start=$(date +%s)
"$PROGRAM" run feed0 feed1 --catalog catalog.json --store db --writes-per-second 200 > out 2> err
seconds=$(($(date +%s) - start + 1))
cat err

grep -qF "reports: $((viewers * 523)) new, 0 repeated, 0 refused" err
[ "$(wc -l < out)" -le $((seconds * 200)) ]
[ "$(grep '"status":"next"' out | cut -d '"' -f 4 | sort -u | wc -l)" -eq "$viewers" ]
"$PROGRAM" show v7 harbor --catalog catalog.json --store db > shown
grep -qF '"finished":true,"position_ms":2700000,"watched_ms":2605000' shown
