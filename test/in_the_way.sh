#!/bin/sh
# Puts each kind of thing in a schedule's place. This needs the built program, $PROGRAM, since the
# runtime logs lines of its own that no fake shows. It runs in an empty folder.
set -eu

fail() { echo "$1"; exit 1; }

# Plans a flock whose file is in the way, beside one that isn't, and expects this refusal alone. Each
# needs its own run, as the runtime gives a piece of advice only once.
expect_refused() {
  before=$(ls -lid out/barn.csv; ls -A out elsewhere; cat flocks.csv out/target elsewhere/target)
  status=0
  "$PROGRAM" flocks.csv out --days 2 > summary 2> log || status=$?
  [ "$status" -eq 1 ] || fail "$1: the exit code is $status"
  [ "$(cat summary)" = "planned 1 of 2 flocks" ] || fail "$1: wrong summary: $(cat summary)"
  [ "$(grep -v ' flock="other"$' log)" = "error: not planned: $2 line=2 flock=\"barn\"" ] \
    || fail "$1: wrong log: $(cat log)"
  rm out/other.csv
  after=$(ls -lid out/barn.csv; ls -A out elsewhere; cat flocks.csv out/target elsewhere/target)
  [ "$before" = "$after" ] || fail "$1: something was touched"
  rm -r out/barn.csv
}

mkdir out out/folder elsewhere
echo kept > out/target
echo kept > elsewhere/target
echo flock,latitude,longitude,time_zone,start,target,current > flocks.csv
for name in barn other; do echo "$name,43.07,-89.40,America/Chicago,2027-09-01,16:00,"; done >> flocks.csv

for target in target folder missing barn.csv other.csv ../elsewhere ../elsewhere/target \
  ../elsewhere/missing "$PWD/out/target" ../flocks.csv /dev/null /dev/stderr; do
  ln -s "$target" out/barn.csv
  expect_refused "a link to $target" "its schedule's file is a link"
done

mkdir out/barn.csv
expect_refused "a folder" "\"out/barn.csv\": it's a folder"
mkfifo out/barn.csv
expect_refused "a pipe" "\"out/barn.csv\": it's a pipe, a socket or a device that can't be used here"
ln flocks.csv out/barn.csv
expect_refused "the list" "its schedule would replace the list of flocks"

# The folder itself may be a link.
ln -s out linked
"$PROGRAM" flocks.csv linked --days 2 > summary 2> log || fail "a linked folder failed: $(cat log)"
if grep -Ev ' flock="(barn|other)"$' log; then fail "those lines name no flock"; fi
