#!/bin/sh
# Runs a busy evening through the built program: each viewer watches a 45-minute episode, with a
# report every 5 s, and skips its first 90 s. That's 523 reports a viewer, split between two feeds.
set -eu
. "$(dirname "$0")/helpers.sh"
viewers=${VIEWERS:-1000}

write_catalog 2 2700000 2640000
for first in 0 1; do
  reports '
    for (seq = '$first'; seq <= 522; seq += 2) for (viewer = 0; viewer < '"$viewers"'; viewer++)
      playback("v" viewer, 0, "s", seq, seq * 5, seq ? seq * 5000 + 90000 : 0,
        seq == 522 ? "stopped" : "playing")' > "feed$first"
done

start=$(date +%s)
keeper run feed0 feed1 --writes-per-second 200 > out 2> err
seconds=$(($(date +%s) - start + 1))
cat err

grep -qF "reports: $((viewers * 523)) new, 0 repeated, 0 refused" err
[ "$(wc -l < out)" -le $((seconds * 200)) ]
[ "$(grep '"status":"next"' out | cut -d '"' -f 4 | sort -u | wc -l)" -eq "$viewers" ]
keeper show v7 harbor > shown
grep -qF '"finished":true,"position_ms":2700000,"watched_ms":2605000' shown
