#!/bin/sh
# Runs lost reports through the built program: 60 viewers who see a whole episode and lose 15% of
# them, and a session of 20,000 gaps, half of whose missing reports turn up later and show a seek.
set -eu
. "$(dirname "$0")/helpers.sh"

write_catalog 1 1500000 1440000 1 90000000 80000000
reports '
  srand(1)
  for (seq = 0; seq <= 150; seq++) for (viewer = 0; viewer < 60; viewer++)
    if (seq % 150 == 0 || rand() >= 0.15)
      playback("v" viewer, 0, "s", seq, seq * 10, seq * 10000, seq == 150 ? "stopped" : "playing")
' | keeper run --writes-per-second 200 > out

for viewer in $(seq 0 59); do keeper show "v$viewer" harbor; done > shown
[ "$(grep -cF '"finished":true,"position_ms":1500000,"watched_ms":1500000' shown)" -eq 60 ]

reports '
  for (seq = 0; seq <= 40000; seq += 2) playback("ann", 1, "s", seq, seq * 2, seq * 2000, "playing")
' | keeper run > out

keeper show ann harbor > shown
grep -qF '"finished":true,"position_ms":0,"watched_ms":80000000,' shown

# Every other gap is filled, in a scattered order.
reports '
  for (i = 0; i < 10000; i++) {
    seq = i * 7919 % 10000 * 4 + 1
    playback("ann", 1, "s", seq, seq * 2, seq * 2000 + 1000, "playing")
  }
' | keeper run > out

keeper show ann harbor > shown
grep -qF '"finished":false,"position_ms":79996000,"watched_ms":40000000,' shown
