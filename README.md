# coop-lights

Plans supplementary coop lighting for many laying flocks at once. For each flock it computes every
day's sunrise and sunset, and writes a timer schedule that lengthens the day by at most fifteen
minutes a week until it reaches the flock's target.

## Running it

Build it with `stet build`, which writes tmp/main. List the flocks in a CSV file, like sample.csv:

    flock,latitude,longitude,time_zone,start,target,current
    Hill Barn,43.07,-89.40,America/Chicago,2027-09-01,16:00,
    Fjord Farm,69.65,18.96,Europe/Oslo,2027-10-15,16:00,14:00

South and west are negative. `current` is how long the flock's day is lit now, and is empty if it
has only daylight. Then run:

    tmp/main sample.csv tmp/schedules 2> tmp/plan.log

That plans 365 days from each flock's start date, or another number with `--days N`. It exits with 0
if every flock was planned, with 1 if some weren't, and with 2 if it couldn't start. A flock that
isn't planned keeps any schedule that an earlier run saved.

**The schedules.** Each flock gets a file, such as `tmp/schedules/Hill Barn.csv`, with a row a day:

    date,sunrise,sunset,natural,lit,on_date,on,off_date,off
    2027-09-01,0621,1933,13:12,13:12,2027-09-01,0621,2027-09-01,1933
    2027-09-02,0622,1931,13:09,13:14,2027-09-02,0620,2027-09-02,1934

Times are HHMM on the barn's clocks, including daylight saving. `natural` and `lit` are real hours and
minutes. `on` and `off` have their own dates, as either can cross midnight, and are empty on a day
with no light at all. `sunrise` and `sunset` are empty when there isn't one.

**The log** goes to standard error. Flocks' lines are mixed, and each ends with its flock's name:

    info: hit the weekly limit from="2027-10-15" to="2027-12-09" days=56 flock="Fjord Farm"
    warn: no sunrise: polar night from="2027-11-28" to="2028-01-14" days=48 flock="Fjord Farm"
    warn: no sunrise: midnight sun from="2028-05-18" to="2028-07-25" days=69 flock="Fjord Farm"
    info: planned days=365 target_reached="2027-12-10" flock="Fjord Farm"

So `grep 'weekly limit' tmp/plan.log` lists who hit the limit, `grep 'no sunrise' tmp/plan.log` who had
days with no sunrise, and `grep 'not planned' tmp/plan.log` whose details need mending.

The time zones are built in (IANA 2026f), so rebuild with newer ones when a member's country changes
its clocks. NOTES.md has the open questions and the finer rules.

## What's proved

For every flock that's planned, given the sunrises and sunsets that the program computes:

- A day is lit for at most fifteen minutes longer than the day a week before, or else for just its
  natural length. The first week is compared with the daylight or current lighting before the start.
- A day is lit for no longer than the target, or else for just its natural length.
- The lights are on for one unbroken span, from no later than sunrise to no earlier than sunset.
- After the first week, each day gains the full fifteen minutes on the week before, or is at least at
  the target. No day is shorter than the current lighting, unless the target is.

It's also proved that every minute of the day reads back the same from its HHMM text.

## What's only tested

- Sunrise and sunset, against well-known times, and against NOAA's formulas from 1970 to 2100, from
  pole to pole.
- Turning the plan into local dates and times in the file, by replaying it as a timer would.
- That a day is never shorter than the one before, except as daylight shrinks toward the target.
- Reading the list, the log and its tags, and that one flock's mistake doesn't stop the rest.
- That a crash leaves each schedule whole. test/run.sh also plans 900 flocks with the built program.
