#!/bin/sh
# Runs large marks through the built program: ones that nearly fill a line with 100,000 episodes,
# and one that forgets all but the last of an episode's 20,000 sessions.
set -eu

awk 'BEGIN {
  printf "{\"titles\":[{\"id\":\"soap\",\"episodes\":["
  for (i = 0; i < 100000; i++)
    printf "%s{\"id\":\"e%d\",\"length_ms\":90000000,\"credits_ms\":80000000}", (i ? "," : ""), i
  print "]}]}"
}' > catalog.json

awk 'function at(seconds) {
  return sprintf("\"at\":\"2026-03-01T%02d:%02d:%02dZ\"", seconds / 3600, seconds / 60 % 60, seconds % 60)
}
function mark(status, from, to, seconds) {
  printf "{\"type\":\"mark\",\"viewer\":\"ann\",\"title\":\"soap\",\"episodes\":["
  for (i = from; i < to; i++) printf "%s\"e%d\"", (i > from ? "," : ""), i
  printf "],\"as\":\"%s\",%s}\n", status, at(seconds)
}
BEGIN {
  for (session = 0; session < 20000; session++) for (seq = 0; seq < 2; seq++)
    printf "{\"type\":\"playback\",\"viewer\":\"ann\",\"title\":\"soap\",\"episode\":\"e0\"," \
      "\"device\":\"tv\",\"session\":\"s%d\",\"seq\":%d,%s,\"position_ms\":%d,\"state\":\"playing\"}\n",
      session, seq, at(session + seq), (session + seq) * 1000
  mark("unwatched", 0, 100000, 19999)
  mark("watched", 0, 99999, 20000)
}' > feed

"$PROGRAM" run feed --catalog catalog.json --store db --writes-per-second 2 > out 2> err
cat err
grep -qF "reports: 40002 new, 0 repeated, 0 refused" err

"$PROGRAM" list ann --catalog catalog.json --store db > listed
grep -qF '{"status":"next","episode":"e99999","position_ms":0}' listed

"$PROGRAM" show ann soap --catalog catalog.json --store db > shown
[ "$(wc -l < shown)" -eq 100000 ]
[ "$(grep -cF '"marked":true' shown)" -eq 99999 ]
grep -qF '"episode":"e0","finished":true,"marked":true,"position_ms":20000000,"watched_ms":1000,' shown
