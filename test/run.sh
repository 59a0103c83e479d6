#!/bin/sh
# Makes whole films with the built program, $PROGRAM. It runs in an empty folder.
set -eu

"$PROGRAM" --seed 7 --out saved.svg
"$PROGRAM" --seed 7 > printed.svg
cmp saved.svg printed.svg
grep -q 'repeatCount="indefinite"' saved.svg

"$PROGRAM" --seed 8 --out other.svg
if cmp -s saved.svg other.svg; then
  echo "two seeds made the same film"
  exit 1
fi

"$PROGRAM" --seed 7 --out saved.wav
"$PROGRAM" --seed 7 --format wav > printed.wav
cmp saved.wav printed.wav
python3 -c '
import wave
assert wave.open("saved.wav").getparams()[:4] == (1, 2, 44100, 4233600)'
