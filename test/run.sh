#!/bin/sh
# Tests the output and exit codes of the built program, $PROGRAM. It runs in an empty folder.
set -e
set -u

# Runs a command, saves what it prints in the files out and err, and checks its exit code.
expect_exit() {
  expected_code=$1
  shift
  code=0
  "$@" > out 2> err || code=$?
  if [ "$code" != "$expected_code" ]; then
    echo "$*: expected exit code $expected_code, but got $code: $(cat err)"
    exit 1
  fi
}

expect_text() {
  grep -qF -- "$2" "$1" || { echo "expected '$2' in $1, but got: $(cat "$1")"; exit 1; }
}

trainer="$(dirname "$0")/../examples/trainer.txt"

expect_exit 0 "$PROGRAM" "$trainer"
expect_text out 'H1 Horn, high tone'

expect_exit 0 "$PROGRAM" "$trainer" horn -o horn.svg
expect_text horn.svg '>coil: column 3<'
expect_text horn.svg '>30–87: column 1<'
expect_text horn.svg 'Fuse F1 also feeds: E1 Fog lamp, left; E2 Fog lamp, right.'

expect_exit 0 "$PROGRAM" "$trainer" blower
expect_text out '<title>Blower</title>'

expect_exit 0 "$PROGRAM" "$trainer" H1 --set S1=run --set S2=pressed --fault F1 --readings
expect_text out 'F1: 1=B+ 2=0V'
expect_text out 'also H2: off, should be on'

expect_exit 0 "$PROGRAM" "$trainer" H1 --set S1=run --set S2=pressed --fault F5
expect_text out '>1 fault to find.<'
expect_text err 'F5 Blower leaves no sign with these settings'

expect_exit 0 "$PROGRAM" "$trainer" main beam --omit S6
expect_text out '>Omitted from this sheet: S6 Flasher.<'

expect_exit 1 "$PROGRAM" "$trainer" radio
expect_text err 'no load or relay matches'

expect_exit 2 "$PROGRAM" missing
expect_text err 'no such file or folder'

cp "$trainer" car.txt
for list in - /dev/stdin /dev/fd/0 "$trainer"; do
  expect_exit 2 "$PROGRAM" "$list" horn -o car.txt < car.txt
  expect_text err 'would overwrite the wiring list'
  cat car.txt | expect_exit 2 "$PROGRAM" "$list" horn -o car.txt
  expect_text err 'would overwrite the wiring list'
  cmp car.txt "$trainer"
done

expect_exit 0 "$PROGRAM" --help
expect_text out usage
