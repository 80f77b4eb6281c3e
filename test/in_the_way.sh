#!/bin/sh
# Puts a link in a schedule's place. This needs the built program, $PROGRAM, since the runtime logs
# lines of its own that no fake shows. It runs in an empty folder.
set -eu

fail() { echo "$1"; exit 1; }

mkdir out
echo kept > out/target
ln -s target out/barn.csv
echo flock,latitude,longitude,time_zone,start,target,current > flocks.csv
echo barn,43.07,-89.40,America/Chicago,2027-09-01,16:00, >> flocks.csv

status=0
"$PROGRAM" flocks.csv out > summary 2> log || status=$?
[ "$status" -eq 1 ] || fail "the exit code is $status"
[ "$(cat log)" = "error: not planned: its schedule's file is a link line=2 flock=\"barn\"" ] \
  || fail "wrong log: $(cat log)"
[ "$(readlink out/barn.csv)" = target ] && [ "$(cat out/target)" = kept ] || fail "the link was touched"
