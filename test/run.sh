#!/bin/sh
# Plans 900 flocks at once with the built program, $PROGRAM. It runs in an empty folder.
set -eu

fail() { echo "$1"; exit 1; }

# The later runs put every other flock on a weekly timer, and give three in five an off_by. A flock's
# name says which it gets then, as barn-7-weekly-timed and barn-8-daily-untimed do.
awk 'BEGIN {
  print "flock,latitude,longitude,time_zone,start,target,current"
  split("-89.4,America/Chicago 29.8,Europe/Helsinki 170.5,Pacific/Auckland", places, " ")
  for (i = 0; i < 900; i++) {
    name = "barn-" i (i % 2 ? "-weekly" : "-daily") (i % 5 < 3 ? "-timed" : "-untimed")
    printf "%s,%.1f,%s,2027-%02d-01,%d:00,%s\n",
      name, i / 5 - 90, places[i % 3 + 1], i % 11 + 1, i % 5 + 14, i % 7 ? "" : "13:00"
  }
}' > flocks.csv

"$PROGRAM" flocks.csv out > summary 2> log || fail "the run failed: $(cat log)"
[ "$(cat summary)" = "planned 900 of 900 flocks" ] || fail "wrong summary: $(cat summary)"
[ "$(cat out/*.csv | wc -l)" -eq $((900 * 366)) ] || fail "some days are missing"

# The saved files keep the weekly limit and each flock's own target.
awk -F, '
  function minutes(length_text) { split(length_text, part, ":"); return part[1] * 60 + part[2] }
  function broke(rule) { print FILENAME ": " rule ": " $0; exit 1 }
  FNR == 1 { next }
  FILENAME == "flocks.csv" { targets["out/" $1 ".csv"] = minutes($6); next }
  {
    natural = minutes($4)
    lit[FNR] = minutes($5)
    if (lit[FNR] < natural) broke("shorter than the natural day")
    if (lit[FNR] == natural) next
    if (lit[FNR] > targets[FILENAME]) broke("over the target")
    if (FNR > 8 && lit[FNR] > lit[FNR - 7] + 15) broke("over the weekly limit")
  }
' flocks.csv out/*.csv

# Lines from different cores stay whole, and each names its flock.
whole_line='^(info|warn): [a-z :,]+( [a-z_]+=[^ ]+)* flock="barn-[0-9]+-(daily|weekly)-(un)?timed"$'
if grep -Ev "$whole_line" log; then fail "those lines aren't whole and tagged"; fi
[ "$(grep -c '^info: planned' log)" -eq 900 ] || fail "some flocks aren't in the log"

# Planning on one core gives the same schedules and the same log lines.
STET_CORES=1 "$PROGRAM" flocks.csv alone > summary 2> log-alone
diff -r out alone
[ "$(sort log)" = "$(sort log-alone)" ] || fail "the logs differ"

# Broken rows between the flocks change none of their schedules, and each gets a line in the log.
LC_ALL=C awk '
  NR > 1 && NR % 3 == 0 { print "short-" NR ",43,-89,UTC,2027-09-01,16" }
  NR > 1 && NR % 3 == 1 { print "\"open-" NR ",43,-89,UTC,2027-09-01,16," }
  NR > 1 && NR % 3 == 2 { print "H\370ns-" NR ",43,-89,UTC,2027-09-01,16," }
  { print }
' flocks.csv > mixed.csv
status=0
"$PROGRAM" mixed.csv mixed > summary 2> log-mixed || status=$?
[ "$status" -eq 1 ] || fail "broken rows gave exit code $status"
[ "$(cat summary)" = "planned 900 of 1,800 flocks" ] || fail "wrong summary: $(cat summary)"
[ "$(grep -c '^error: not planned' log-mixed)" -eq 900 ] || fail "some broken rows aren't in the log"
diff -r out mixed

# Nor do notes of two lines, and each of those rows gets one warning, with its own lines and name.
awk 'NR == 1 { print $0 ",notes"; next } { print $0 ",\"old barn\nby the creek\"" }' flocks.csv > noted.csv
"$PROGRAM" noted.csv noted > summary 2> log-noted || fail "notes failed the run: $(cat log-noted)"
[ "$(cat summary)" = "planned 900 of 900 flocks" ] || fail "wrong summary: $(cat summary)"
diff -r out noted
awk -F, 'NR > 1 {
  warning = "warn: the row runs over several lines, so check that no flock is hidden in it"
  printf "%s line=%d last_line=%d flock=\"%s\"\n", warning, 2 * NR - 2, 2 * NR - 1, $1
}' flocks.csv > warnings
[ "$(sort log warnings)" = "$(sort log-noted)" ] || fail "the notes didn't add just their warnings"

# Putting every other flock on a weekly timer changes nothing for the rest.
awk 'NR == 1 { print $0 ",timer"; next } { print $0 (/-weekly-/ ? ",weekly" : ",daily") }' flocks.csv > timers.csv
"$PROGRAM" timers.csv timers > summary 2> log-timers || fail "timers failed the run: $(cat log-timers)"
[ "$(cat summary)" = "planned 900 of 900 flocks" ] || fail "wrong summary: $(cat summary)"
diff -r -x '*-weekly-*' out timers
[ "$(grep -e -daily- log | sort)" = "$(grep -e -daily- log-timers | sort)" ] || fail "a daily log changed"
if grep -Ev "$whole_line" log-timers; then fail "those lines aren't whole and tagged"; fi

# Each weekly flock's line in the log counts the rows of its own file.
awk 'FNR > 1 { rows[FILENAME]++ } END { for (file in rows) print file, rows[file] }' timers/*-weekly-* > saved
sed -n 's|^info: planned days=365 settings=\([0-9]*\) .* flock="\(.*\)"$|timers/\2.csv \1|p' log-timers > logged
[ "$(wc -l < logged)" -eq 450 ] || fail "some weekly flocks aren't in the log"
[ "$(sort saved)" = "$(sort logged)" ] || fail "the log's settings aren't the files' rows"

# Giving three flocks in five an off_by changes nothing for the rest.
awk 'NR == 1 { print $0 ",off_by"; next } { print $0 (/-timed,/ ? ",19:00" : ",") }' timers.csv > off-by.csv
"$PROGRAM" off-by.csv off-by > summary 2> log-off-by || fail "off_by failed the run: $(cat log-off-by)"
[ "$(cat summary)" = "planned 900 of 900 flocks" ] || fail "wrong summary: $(cat summary)"
diff -r -x '*-timed.csv' timers off-by
[ "$(grep untimed log-timers | sort)" = "$(grep untimed log-off-by | sort)" ] || fail "a log changed"

# The daily flocks with an off_by keep every day's length, and the log warns of as many days as are late.
[ "$(cut -d, -f1-5 timers/*-daily-timed.csv)" = "$(cut -d, -f1-5 off-by/*-daily-timed.csv)" ] \
  || fail "a length changed"
late=$(awk -F, 'FNR > 1 && $9 != "" && $8 " " $9 > $1 " 1900" { n++ } END { print n }' off-by/*-daily-timed.csv)
warned=$(sed -n 's|^warn: the lights go off later than off_by .* days=\([0-9]*\) flock=".*-daily-timed"$|\1|p' log-off-by \
  | awk '{ n += $1 } END { print n }')
[ "$late" -gt 0 ] && [ "$late" -eq "$warned" ] || fail "$late days are late, but the log warns of $warned"
