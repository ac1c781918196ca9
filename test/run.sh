#!/bin/sh
# Tries the built program, $PROGRAM, on the files in examples/. It runs in an empty folder.
set -eu
cp "$(dirname "$0")"/../examples/*.txt .

# Runs the program, and checks its exit code and that it printed some text.
expect() {
  expected_code=$1
  expected_text=$2
  shift 2
  code=0
  "$PROGRAM" "$@" > out 2>&1 || code=$?
  if [ "$code" != "$expected_code" ] || ! grep -qF -- "$expected_text" out; then
    echo "$*: expected $expected_code and '$expected_text', but got $code: $(cat out)"
    exit 1
  fi
}

expect 0 'qualifies for: newborn.' check pattern.txt yarn.txt hospital.txt
expect 1 'Cast on 64 stitches' check pattern.txt yarn.txt hospital.txt --cast-on 60
expect 2 "yarn.txt: line 1: 'contents' isn't one of" check yarn.txt pattern.txt hospital.txt
expect 0 'round 37       8' rounds pattern.txt
expect 1 'needs a multiple of 8' rounds pattern.txt --cast-on 60
expect 2 'no such file or folder' rounds missing.txt
expect 0 'rounds 9-22: knit' resize pattern.txt yarn.txt hospital.txt preemie
cp out resized.txt
expect 0 'qualifies for: preemie.' check resized.txt yarn.txt hospital.txt
expect 0 usage --help

# An answer that can't be written mustn't pass for good news.
if [ -w /dev/full ]; then
  code=0
  "$PROGRAM" check pattern.txt yarn.txt hospital.txt > /dev/full 2> out || code=$?
  [ "$code" = 3 ]
  grep -q 'output was lost' out
fi
