#!/bin/sh
# Tests the output and exit codes of the built program, $PROGRAM. It runs in an empty folder.
set -eu

# Runs a command, saves what it prints in the files out and err, and checks its exit code.
expect_exit() {
  expected_code=$1
  shift
  code=0
  "$@" > out 2> err || code=$?
  if [ "$code" != "$expected_code" ]; then
    echo "$*: expected exit code $expected_code, but got $code: $(cat err)"
    exit 1
  fi
}

expect_text() {
  grep -qF -- "$2" "$1" || { echo "expected '$2' in $1, but got: $(cat "$1")"; exit 1; }
}

export CONDITION_DATA=data
expect_exit 0 "$PROGRAM" lender Tate tom@tate.example
expect_exit 0 "$PROGRAM" artwork L1 --title Vase --lender Tate
expect_exit 0 "$PROGRAM" list
expect_text out 'L1  Vase'

expect_exit 1 "$PROGRAM" artwork L1 --title Vase --lender Tate
expect_text err 'there is already an artwork L1'

# Notes need a real editor. Each of these stands in for one, and is given the note's file.
unset VISUAL
export TMPDIR="$PWD"
edit_note() {
  printf '%s\n' "$2" > editor.sh
  expect_exit "$1" env EDITOR="sh editor.sh" "$PROGRAM" note L1 1
}

expect_exit 0 "$PROGRAM" record L1 --what Chip --where Rim
edit_note 0 'echo "About 3 mm." >> "$1"'
edit_note 0 'echo "The piece is kept." >> "$1"'
expect_exit 0 "$PROGRAM" show L1
expect_text out '  Note:  About 3 mm.'
expect_text out '         The piece is kept.'

# An editor that fails leaves the note as it was, and her draft where she can find it.
edit_note 1 'echo "Half a thought" >> "$1"; exit 1'
expect_text err 'your draft is in'
grep -q 'Half a thought' ./*.txt
expect_exit 0 "$PROGRAM" show L1
if grep 'Half a thought' out; then exit 1; fi

# Other commands run while the editor is open. If one changes the note, neither text is lost.
edit_note 1 'EDITOR="echo Theirs >" "$PROGRAM" note L1 1; echo Mine > "$1"'
expect_text err 'someone else changed the note'
expect_text err 'Mine'
expect_exit 0 "$PROGRAM" show L1
expect_text out 'Note:  Theirs'

expect_exit 0 "$PROGRAM" --help
expect_text out usage
