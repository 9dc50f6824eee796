#!/bin/sh
# Tests the output and exit codes of the built program, $PROGRAM. It runs in an empty folder.
set -eu

# Runs a command, saves what it prints in the files out and err, and checks its exit code.
expect_exit() {
  expected_code=$1
  shift
  code=0
  "$@" > out 2> err || code=$?
  if [ "$code" != "$expected_code" ]; then
    echo "$*: expected exit code $expected_code, but got $code: $(cat err)"
    exit 1
  fi
}

expect_text() {
  grep -qF -- "$2" "$1" || { echo "expected '$2' in $1, but got: $(cat "$1")"; exit 1; }
}

printf 'site,species,count\nWood,wren,3\nWood,jay,1\nMarsh,coot,1\nMarsh,wren,1\n' > in
cat > expected <<END
Compared at a sample of 2 individuals

Site   Individuals  Observed species  Expected species
Marsh            2                 2            2.0000
Wood             4                 2            1.5000
END
expect_exit 0 "$PROGRAM" in
diff expected out
cat in | expect_exit 0 "$PROGRAM"
diff expected out

expect_exit 1 "$PROGRAM" --size 3 in
expect_text err '"Marsh", has only 2 individuals'

expect_exit 0 "$PROGRAM" --min-total 3 in
expect_text out 'a sample of 4 individuals'
expect_text err 'rarefy: left out site "Marsh" (2 individuals)'

# There are no results if a site that's left out can't be named. Nothing else needs standard error.
expect_exit 3 sh -c '"$PROGRAM" --min-total 3 in 2> /dev/full'
diff /dev/null out
expect_exit 0 sh -c '"$PROGRAM" --min-total 2 in 2> /dev/full'
diff expected out

echo 'Wood,owl,x' >> in
expect_exit 1 "$PROGRAM" in
expect_text err 'line 6: "owl" at site "Wood" is marked "x" without a count'

expect_exit 2 "$PROGRAM" missing
expect_text err 'no such file or folder'

expect_exit 0 "$PROGRAM" --help
expect_text out usage
