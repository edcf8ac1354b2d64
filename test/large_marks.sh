#!/bin/sh
# Runs large marks through the built program: ones that nearly fill a line with 100,000 episodes,
# and one that forgets all but the last of an episode's 20,000 sessions.
set -eu
. "$(dirname "$0")/helpers.sh"

write_catalog 100000 90000000 80000000
reports '
  for (session = 0; session < 20000; session++) for (seq = 0; seq < 2; seq++)
    playback("ann", 0, "s" session, seq, session + seq, (session + seq) * 1000, "playing")
  mark_first("ann", 100000, "unwatched", 19999)
  mark_first("ann", 99999, "watched", 20000)' > feed

keeper run feed --writes-per-second 2 > out 2> err
cat err
grep -qF "reports: 40002 new, 0 repeated, 0 refused" err

keeper list ann > listed
grep -qF '{"status":"next","episode":"e99999","position_ms":0}' listed

keeper show ann harbor > shown
[ "$(wc -l < shown)" -eq 100000 ]
[ "$(grep -cF '"marked":true' shown)" -eq 99999 ]
grep -qF '"episode":"e0","finished":true,"marked":true,"position_ms":20000000,"watched_ms":1000,' shown
