#!/bin/sh
# Tests the output and exit codes of the built program, $PROGRAM. It runs in an empty folder.
set -eu

# Runs a command, saves what it prints in the files out and err, and checks its exit code.
expect_exit() {
  expected_code=$1
  shift
  code=0
  "$@" > out 2> err || code=$?
  if [ "$code" != "$expected_code" ]; then
    echo "$*: expected exit code $expected_code, but got $code: $(cat err)"
    exit 1
  fi
}

expect_text() {
  grep -qF -- "$2" "$1" || { echo "expected '$2' in $1, but got: $(cat "$1")"; exit 1; }
}

# The Python that ships with the program has to have the Korean codecs. These bytes are 한 in EUC-KR.
echo '<lineage name="해솔 한씨"><founder hangul="한"/></lineage>' > table.xml
printf '<?xml version="1.0" encoding="EUC-KR"?>
<submission branch="east"><person id="a" hangul="\307\321" generation="1"/></submission>' > east.xml
expect_exit 0 "$PROGRAM" --table table.xml --out draft east.xml
expect_text draft/register.xml '<entry branch="east" id="a" hangul="한" generation="1"/>'
expect_text out 'people: 1'

expect_exit 3 "$PROGRAM" --table table.xml --out draft east.xml
expect_text err 'already exists'

expect_exit 2 "$PROGRAM" --table table.xml --out other missing.xml
expect_text err 'no such file or folder'

expect_exit 1 "$PROGRAM" --table east.xml --out other east.xml
test ! -e other

expect_exit 0 "$PROGRAM" --help
expect_text out usage
