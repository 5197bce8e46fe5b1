#!/bin/sh
# Runs the built program, $PROGRAM, on a recording that Python's wave module wrote.
set -eu

# The sound has an odd size, and Python leaves out its pad byte.
python3 - <<'END'
import wave
with wave.open("a.wav", "wb") as out:
    out.setparams((1, 1, 8000, 0, "NONE", ""))
    out.writeframes(bytes(i % 251 for i in range(80001)))
END

"$PROGRAM" chunks a.wav > out
grep -q '36  80010  data   sound' out
