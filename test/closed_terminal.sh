#!/bin/sh
# Starts a worker from an interactive shell, and closes the terminal while 50 stops are waiting.
set -eu
command -v python3 > /dev/null || { echo "it needs python3 for a terminal" > "$SKIP_FILE"; exit 0; }

echo '{"titles":[{"id":"dune","episodes":[{"id":"e1","length_ms":90000,"credits_ms":80000}]}]}' \
  > catalog.json
for viewer in $(seq 50); do
  start='{"type":"playback","viewer":"v'$viewer'","title":"dune","episode":"e1","device":"tv"'
  echo "$start"',"session":"s","seq":0,"at":"2026-03-04T20:00:00Z","position_ms":0,"state":"playing"}'
  echo "$start"',"session":"s","seq":1,"at":"2026-03-04T20:00:05Z","position_ms":5000,"state":"stopped"}'
done > feed

python3 - << 'END'
import glob, os, pty, time

def wait_for_saves(count):
    give_up_at = time.monotonic() + 40
    while (saved := len(glob.glob("db/*/dune.json"))) < count:
        assert time.monotonic() < give_up_at, f"only {saved} of {count} were saved"
        time.sleep(0.05)

shell, terminal = pty.fork()
if shell == 0:
    os.execvpe("bash", ["bash", "--norc", "-i"], {**os.environ, "HISTFILE": ""})

os.write(terminal, b'cat feed | "$PROGRAM" run --catalog catalog.json --store db\n')
wait_for_saves(9)
os.close(terminal)
wait_for_saves(50)
END

"$PROGRAM" list v50 --catalog catalog.json --store db | grep -qF '"position_ms":5000'
