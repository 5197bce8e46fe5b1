#!/bin/sh
# Runs the built program, $PROGRAM, on a recording that Python's wave module writes and reads back.
set -eu

# The sound has an odd size, and Python leaves out its pad byte.
python3 - <<'END'
import wave
with wave.open("a.wav", "wb") as out:
    out.setparams((1, 1, 8000, 0, "NONE", ""))
    out.writeframes(bytes(i % 251 for i in range(80001)))
END
cp a.wav original.wav

expect_same_sound() {
  python3 - "$1" <<'END'
import sys, wave
was, now = wave.open("original.wav"), wave.open(sys.argv[1])
assert now.getparams() == was.getparams() and now.readframes(10**6) == was.readframes(10**6)
END
}

"$PROGRAM" chunks a.wav > out
grep -q '36  80010  data   sound' out

"$PROGRAM" set a.wav title=Tides cue.1=2.5 cue.1.label=Weather > out
grep -q '^Moved 0 bytes' out
expect_same_sound a.wav

# A copy that's made through a link replaces the link's target, and keeps its mode.
ln -s a.wav link.wav
chmod 640 a.wav
"$PROGRAM" set link.wav --labels-first > out
grep -q "^'data' moves" out
test -L link.wav
test -n "$(find a.wav -perm 640)"
expect_same_sound a.wav
"$PROGRAM" show a.wav > out
printf 'title=Tides\ncue.1=0:00:02.500\ncue.1.label=Weather\n' | diff - out

# The sound can move while its pad byte is still missing.
cp original.wav b.wav
"$PROGRAM" set b.wav title=Tides --labels-first > out
expect_same_sound b.wav

# A name that's too long to have an undo record can be read, but isn't edited without one.
long=$(printf '%0250d.wav' 0)
cp b.wav "$long"
test "$("$PROGRAM" show "$long")" = title=Tides
code=0
"$PROGRAM" set "$long" title=Ferries 2> err || code=$?
test "$code" = 3
cmp b.wav "$long"
