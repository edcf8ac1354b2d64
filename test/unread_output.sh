#!/bin/sh
# Saves far more than a pipe can hold the lines for, while nobody reads that pipe.
set -eu
. "$(dirname "$0")/helpers.sh"
viewers=500

write_catalog 1 9000 8000
reports 'for (i = 1; i <= '$viewers'; i++) removal(sprintf("%0200d", i), 0)' > feed

mkfifo output
"$PROGRAM" run feed --catalog catalog.json --store db --writes-per-second 1000 > output &
worker=$!
trap 'kill -9 $worker 2> /dev/null || true' EXIT
exec 3< output

for _ in $(seq 200); do
  saved=$(ls db/*/harbor.json 2> /dev/null | wc -l)
  if [ "$saved" -eq $viewers ]; then break; fi
  sleep 0.2
done
[ "$saved" -eq $viewers ] || { echo "only $saved of $viewers were saved"; exit 1; }

# A reader who comes back has missed nothing.
[ "$(sort -u <&3 | wc -l)" -eq $viewers ]
wait $worker
trap - EXIT
