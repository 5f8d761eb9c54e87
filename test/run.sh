#!/bin/sh
# Tests the output and exit codes of the built program, $PROGRAM. It runs in an empty folder.
set -e

# Runs the program, saves what it prints in the files out and err, and checks its exit code.
expect_exit() {
  expected_code=$1
  shift
  code=0
  "$PROGRAM" "$@" > out 2> err || code=$?
  if [ "$code" != "$expected_code" ]; then
    echo "$*: expected exit code $expected_code, but got $code: $(cat out err)"
    exit 1
  fi
}

expect_text() {
  grep -qF -- "$2" "$1" || { echo "expected '$2' in $1, but got: $(cat "$1")"; exit 1; }
}

expect_mode() {
  [ -n "$(find "$1" -prune -perm "$2")" ] || { echo "expected mode $2, but got: $(ls -ld "$1")"; exit 1; }
}

mkdir -p mon/box tue
echo same > mon/will
echo same > mon/box/deed
: > mon/empty
echo rent > tue/lease

expect_exit 0 seal mon tue --ledger ledger --out receipts
expect_text out 'mon: 3 documents, entry 1, root '
expect_text out 'tue: 1 document, entry 2, root '
test -f receipts/mon/box/deed.receipt

cp -r ledger copy
expect_exit 0 verify mon/box/deed receipts/mon/box/deed.receipt --against copy
expect_text out 'yes: position 0 of 3 in entry 1, sealed at '
expect_exit 1 verify mon/empty receipts/mon/will.receipt --against copy
expect_text out 'no: the path stops matching at level 0 (the document)'

# A verifier creates nothing, even where a folder is missing.
expect_exit 2 verify mon/will receipts/mon/will.receipt --against nowhere
expect_text err "can't read the ledger"
test ! -e nowhere

# Reading a named pipe would hang.
mkdir wed
mkfifo wed/pipe
expect_exit 2 seal wed --ledger ledger --out receipts
expect_text err '"pipe" is a link or a special file'

# A new output folder is private, as a new ledger folder is, and so are the new folders above it.
for mask in 022 000; do
  umask $mask
  expect_exit 0 seal tue --ledger books-$mask/ledger --out issued-$mask/2027
  for folder in books-$mask books-$mask/ledger issued-$mask issued-$mask/2027; do
    expect_mode $folder 700
  done
done

# One that exists keeps its mode, and gets no warning.
umask 022
for mode in 700 755 2770; do
  mkdir -m $mode kept-$mode
  expect_exit 0 seal tue --ledger ledger --out kept-$mode
  expect_mode kept-$mode $mode
  test ! -s err
done

expect_exit 0 --help
expect_text out usage
