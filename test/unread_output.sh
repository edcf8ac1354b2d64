#!/bin/sh
# Saves far more than a pipe can hold the lines for, while nobody reads that pipe.
set -eu
viewers=500

echo '{"titles":[{"id":"dune","episodes":[{"id":"e1","length_ms":9000,"credits_ms":8000}]}]}' \
  > catalog.json
for viewer in $(seq $viewers); do
  printf '{"type":"remove","viewer":"%0200d","title":"dune","at":"2026-03-01T20:00:00Z"}\n' "$viewer"
done > feed

mkfifo output
"$PROGRAM" run feed --catalog catalog.json --store db --writes-per-second 1000 > output &
worker=$!
trap 'kill -9 $worker 2> /dev/null || true' EXIT
exec 3< output

for _ in $(seq 200); do
  saved=$(ls db/*/dune.json 2> /dev/null | wc -l)
  if [ "$saved" -eq $viewers ]; then break; fi
  sleep 0.2
done
[ "$saved" -eq $viewers ] || { echo "only $saved of $viewers were saved"; exit 1; }

# A reader who comes back has missed nothing.
[ "$(sort -u <&3 | wc -l)" -eq $viewers ]
wait $worker
trap - EXIT
