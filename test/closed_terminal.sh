#!/bin/sh
# Starts a worker from an interactive shell, and closes the terminal while 50 stops are waiting.
set -eu
. "$(dirname "$0")/helpers.sh"
command -v python3 > /dev/null || { echo "it needs python3 for a terminal" > "$SKIP_FILE"; exit 0; }

write_catalog 1 90000 80000
reports '
  for (viewer = 1; viewer <= 50; viewer++) {
    playback("v" viewer, 0, "s", 0, 0, 0, "playing")
    playback("v" viewer, 0, "s", 1, 5, 5000, "stopped")
  }' > feed

python3 - << 'END'
import glob, os, pty, time

def wait_for_saves(count):
    give_up_at = time.monotonic() + 40
    while (saved := len(glob.glob("db/*/harbor.json"))) < count:
        assert time.monotonic() < give_up_at, f"only {saved} of {count} were saved"
        time.sleep(0.05)

shell, terminal = pty.fork()
if shell == 0:
    os.execvpe("bash", ["bash", "--norc", "-i"], {**os.environ, "HISTFILE": ""})

os.write(terminal, b'cat feed | "$PROGRAM" run --catalog catalog.json --store db\n')
wait_for_saves(9)
os.close(terminal)
wait_for_saves(50)
END

keeper list v50 | grep -qF '"position_ms":5000'
