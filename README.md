# coop-lights

Plans supplementary coop lighting for many laying flocks at once. For each flock it computes every
day's sunrise and sunset, and writes a timer schedule that lengthens the day by at most fifteen
minutes a week until it reaches the flock's target.

## Running it

Build it with `stet build`, which writes tmp/main. List the flocks in a CSV file, like sample.csv:

    flock,latitude,longitude,time_zone,start,target,current
    Hill Barn,43.07,-89.40,America/Chicago,2027-09-01,16:00,
    Fjord Farm,69.65,18.96,Europe/Oslo,2027-10-15,16:00,14:00

South and west are negative. `current` is how long the flock's day is lit now, and is empty if it
has only daylight. The list may also have a `timer` column: empty or `daily` for a timer that takes new
times every day, or `weekly` for one that's set by hand. And it may have an `off_by` column, for a barn
that has to be dark by a set time.

Headings can be in any case, and a space or a hyphen between their words is read as an underscore, so
`Off By` and `time-zone` work. Two headings that name the same one of these columns stop the run. **Any
other spelling is ignored without a word,** as a column of notes is: `offby`, `off - by` and `lights off`
set no time. Then run:

    tmp/main sample.csv tmp/schedules 2> tmp/plan.log

That plans 365 days from each flock's start date, or another number with `--days N`. It exits with 0
if every flock was planned, with 1 if some weren't, and with 2 if it couldn't start. A flock that
isn't planned keeps any schedule that an earlier run saved. A flock whose schedule's file is a symbolic
link isn't planned, and the link and what it points to are left alone.

**The schedules.** Each flock gets a file, such as `tmp/schedules/Hill Barn.csv`. For a daily timer it
has a row a day:

    date,sunrise,sunset,natural,lit,on_date,on,off_date,off
    2027-09-01,0621,1933,13:12,13:12,2027-09-01,0621,2027-09-01,1933
    2027-09-02,0622,1931,13:09,13:14,2027-09-02,0620,2027-09-02,1934

Times are HHMM on the barn's clocks, including daylight saving. `natural` and `lit` are real hours and
minutes. `on` and `off` have their own dates, as either can cross midnight, and are empty on a day
with no light at all. `sunrise` and `sunset` are empty when there isn't one. **A daily timer must go by
`on_date` and `off_date`** as well as the times, or it can go wrong when the clocks change, and the log
won't warn of that.

**If you set your timer by hand,** ask to be listed as `weekly`. Your file then has a row only where the
timer needs changing, and one more column, `until`:

    date,sunrise,sunset,natural,lit,on_date,on,off_date,off,until
    2027-07-12,0452,2118,16:26,16:26,,,,,2027-07-22
    2027-07-23,0506,2105,15:59,16:00,2027-07-23,0506,2027-07-23,2106,2027-08-08

- Set the timer to a row's `on` and `off`, and leave it alone through the `until` date. Here the lights
  are on from 05:06 to 21:06 every day from 23 July to 8 August.
- Do that once the lights have gone off and the new `off` time has passed too, and before the old or the
  new `on`. That's usually the evening before `date`. `on_date` and `off_date` say when the new times
  first apply.
- If the day is so long that this is too late at night, or the lights never go off, **use two middays**
  instead: the day before `date`, and `date`. Each time, set `off` to that day's and `on` to the next
  day's. If just one of those is empty, put the time of your visit in its place. On a day that has
  times, see that the lights are on as you leave. Near the poles, where midday may not do, come at a
  time that's well inside both rows' hours.
- If `on` and `off` are empty, keep the lights off, as here from 12 to 22 July. The hens have just the
  daylight. That can last for months in spring and summer, while the sun lengthens the day by itself.
- If the `on` and `off` that you're setting are the same time, keep the lights on around the clock.
- When the clocks change, follow the steps below, and don't just set that day's row.
- Most rows fall on the same day of the week as your start date, but not all, so look at each `until`.
  Don't skip a row, or use one earlier than these steps say.
- `sunrise`, `sunset`, `natural` and `lit` are for the row's own `date`. The last row's `until` is just
  the end of the season, so ask for a longer schedule before then.

Don't copy one row a week from a daily file instead. That can miss sunrise or sunset, and lengthen the
day too fast.

**When the clocks change,** a weekly timer's own clock has to be changed too, but nobody need be up for
it. The rows make up for the change, so that the hens notice nothing. First ask the office to run
`grep 'clocks change' tmp/plan.log`, and look for your flock, on that date or one beside it:

    warn: the clocks change while the lights are on date="2028-03-12" flock="Hill Barn"

*If there's no such warning,* the lights are off during the change. Come the evening before, once they've
gone off and the next day's `off` time has passed, reckoned on the new time. Change the timer's clock,
and set the next day's row. Lights that go off at your `off_by` follow the clocks, so there may be no
row, and then only the clock changes. If that's too late at night, use the middays before and after the
change, and change the clock at the second. At the first, set `on` an hour earlier than the file says if
the clocks go forward, or an hour later if they go back. (It's half an hour on Lord Howe Island, and two
hours at Troll station.)

*If there's a warning,* that row's `on` is on the old time and its `off` is on the new, so by the clock
they aren't `lit` apart. **Never set the two together,** even if they're the same time. Instead:

1. At midday on the day before `date`, set `on` to the row's. Leave `off` and the timer's clock alone.
2. At midday on `date`, put the timer's clock on the new time, even if the barn's clocks don't change
   until that night. Set `off` to the row's, and `on` to the next row's.
3. At midday on the day after, set `off` to that next row's.

For example, with the rows' `on` and `off`, and what the timer is set to at each step:

| Day, and change | Row before | Warned row | Next row | Step 1 | Step 2 | Step 3 |
|-|-|-|-|-|-|-|
| 24:00, forward | 2358 2358 | 2358 0058 | 0058 0058 | 2358 2358 | 0058 0058 | 0058 0058 |
| 23:00, forward | 0039 2339 | 0039 0039 | 0139 0039 | 0039 2339 | 0139 0039 | 0139 0039 |
| 16:00, back | 0150 1750 | 0159 1659 | 0100 1700 | 0159 1750 | 0100 1659 | 0100 1700 |

**If the barn has to be dark by a set time,** put that time in the `off_by` column, as the barn's clocks
show it. It can be from 12:00 to 23:59, and is written like a target, as `19:00` or `19`. An empty cell
means no such time, and anything else refuses the flock. Lights that would go off later are moved
earlier, `on` and `off` together, so the hens' day is just as long. With 19:00, and a 16-hour day:

    2027-11-01,0732,1750,10:18,16:00,2027-11-01,0300,2027-11-01,1900
    2028-05-17,0531,2018,14:47,16:00,2028-05-17,0418,2028-05-17,2018

As the second row shows, **the lights can still be late**:

- They stay on until sunset, even if that's after your time. A weekly timer has the same times for up to
  a week, so its lights stay on until the latest sunset of those days.
- They aren't moved to come on before mean solar midnight, so a very long day may not fit.
- When the clocks go back, a switch is moved out of the repeated hour. That makes the day late only if
  there's no way out that's in time, as when moving earlier would cut into the daylight.

The log warns of each stretch of late days, so run `grep 'later than off_by' tmp/plan.log`:

    warn: the lights go off later than off_by from="2028-03-12" to="2028-09-18" days=191 flock="Hill Barn"

**The log** goes to standard error. Flocks' lines are mixed, and each ends with its flock's name:

    info: hit the weekly limit from="2027-10-15" to="2027-12-09" days=56 flock="Fjord Farm"
    warn: no sunrise: polar night from="2027-11-28" to="2028-01-14" days=48 flock="Fjord Farm"
    warn: no sunrise: midnight sun from="2028-05-18" to="2028-07-25" days=69 flock="Fjord Farm"
    info: planned days=365 target_reached="2027-12-10" flock="Fjord Farm"

So `grep 'weekly limit' tmp/plan.log` lists who hit the limit, `grep 'no sunrise' tmp/plan.log` who had
days with no sunrise, and `grep 'not planned' tmp/plan.log` whose details need mending.

A weekly flock's log still describes every day, and any day that's short of the target counts as at the
limit, even with the lights off. Its `planned` line gives its number of rows as `settings`, and each row
that isn't on a week's first day gets a warning:

    warn: the timer needs setting in midweek date="2027-07-23" flock="Fen"
    info: planned days=28 settings=2 target_reached="2027-07-12" flock="Fen"

**Notes with line breaks.** The list may have other columns, such as notes, and a quoted cell may have
line breaks. So the program can't always tell a note from a flock. Here, two stray quotes make South
part of North's note, and South gets no schedule:

    North,43,-89,America/Chicago,2027-09-01,16:00,,"old barn
    South,43,-89,America/Chicago,2027-09-01,16:00,,vent, 12"

South isn't counted either, and the exit code is still 0. The only sign is a warning, which every row
that takes more than one line gets, whether it's planned or refused:

    warn: the row runs over several lines, so check that no flock is hidden in it line=2 last_line=3 flock="North"

So run `grep 'several lines' tmp/plan.log`, and look at those lines of the list. A header that takes more
than one line stops the run with exit code 2, before anything is written.

**A list that's cut off** in its last cell can still look whole, as when a `current` of `14:00` becomes
`1`. So a flock whose `current` is above 0:00, but shorter than its start date's `natural`, gets one
warning. It's still planned as listed, and the exit code doesn't change:

    warn: the current lighting is shorter than the daylight, so check it flock="Hill Barn"

So run `grep 'is shorter' tmp/plan.log`. **That doesn't catch every cut.** There's no warning if `current` is
left empty, as 0, or at least as long as the daylight, as when `14:30` becomes `14`, or for any length in
the polar night. Nor is there one if the cut leaves a valid value in another column, or loses whole rows.

**Time zones.** Name a place whose clocks are the barn's, such as America/New_York. EST, MST and GMT are
refused, since they have no daylight saving, though people write them for clocks that do change. For a
timer that stays on standard time all year, use one of these:

| Standard time | time_zone |
|-|-|
| US Eastern | Etc/GMT+5 |
| US Central | Etc/GMT+6 |
| US Mountain | Etc/GMT+7 |
| US Pacific | Etc/GMT+8 |
| Britain | Etc/GMT |
| Central Europe | Etc/GMT-1 |

The sign in those names is the opposite of the usual one: Etc/GMT+5 is five hours *behind* Greenwich.

The time zones are built in (IANA 2026f), so rebuild with newer ones when a member's country changes
its clocks. NOTES.md has the finer rules, such as how a weekly timer's settings are chosen.

## What's proved

The proofs are about the plan and the times that are written. A timer can depart from the plan by
switching early on a day when the log warns that the clocks go back. That the steps for a weekly timer
give the planned light is only tested.

**The plan.** These hold for every flock that's planned, given the sunrises and sunsets that the program
computes.

- A day is lit for at most fifteen minutes longer than the day a week before, or else for just its
  natural length. The first week is compared with the daylight or current lighting before the start.
- A day is lit for no longer than the target, or else for just its natural length.
- The lights are on for one unbroken span of that length, from no later than sunrise to no earlier than
  sunset. Only a weekly timer may leave them off instead, and then the day has just its natural length.
- The first day has the first mean solar noon since the start date began. Each later day starts 24
  hours after the last, and its lights don't come on until the last day's have gone off.
- No day is shorter than the current lighting, unless the target is.
- On a daily timer, the start date is lit for its natural length, or for the current lighting, up to
  the target, if that's longer. The first week's fifteen minutes are spread evenly over its days,
  except where the sun, the target or the weekly limit sets the length. After that, each day gains the
  full fifteen minutes on the week before, or is at least at the target.
- On a weekly timer, no day is shorter than the one before, unless it's at least at the target, or has
  gained at least fifteen minutes on the week before. That it reaches the target is only tested.
- Each day is lit for just as long as it would be with no `off_by`.
- Leaving the repeated hour makes no day late if an allowed move would keep it in time. Which moves are
  allowed, and that the smallest is taken, are only tested.

**The move for `off_by`.** These are proved of the move itself, given each day's deadline. Finding that
deadline from your `off_by`, and that the move is made for your flock, are only tested. When the clocks go
back, a later step can move the lights again, earlier or later, to avoid the repeated hour.

- Lights that are off by the deadline stay where they are. The others are only moved earlier, and no
  further than the deadline needs.
- Lights that are still late come on as the day begins, or go off at a sunset: the day's own, or on a
  weekly timer one in the same week.
- On a weekly timer, two days in a row of one week that had the same lights still do, if their deadlines
  are 24 hours apart, as they are unless the clocks change.

**The file.** A flock's file is written from its own plan, on its own clocks. These proofs go as far as
the cells of a row. That the file has the right rows, in order, is only tested.

- Every minute of the day reads back the same from its HHMM text.
- `date`, `sunrise` and `sunset` are what the barn's clocks show at the plan's noon, sunrise and sunset.
- The clocks show `on_date` and `on` at the planned moment, no later than sunrise, and `off_date` and
  `off` at the planned moment, no earlier than sunset. They don't show either one earlier, unless a
  switch that day is in the second pass of a repeated hour. This covers the years 1 to 9998, on clocks
  that are a whole number of minutes from UTC, as all have been since 1972. A day whose lights
  stay off has none of those four cells.
- A day counts as late just if its `off_date` and `off` are after `off_by` on its `date`. That the log
  then warns of those days is only tested.
- A day counts as lit while the clocks change just if, by the clock, its `on` and `off` aren't `lit`
  apart. This covers the same years and clocks. That the log then warns of those weekly rows is only
  tested.
- For a weekly timer, the season is split into runs of days, with none left out. Each day of a run has
  the same `on` and `off` as its first, and a new run begins only where they change. Each run's `until`
  is only tested.

**The list and the log.**

- A line of the list that reads as a whole row by itself is split out as that row, whatever is on the
  other lines. Which lines read as whole rows is only tested.
- Every line below the header is part of exactly one row, and every row that isn't empty is kept, with
  its first and last line numbers. Finding the header, and which rows count as empty, are only tested.
- Planning a row logs it, whether it's planned or refused. It gets one warning about its lines if it
  takes several, and none if it doesn't. That the run comes to every row is only tested, and so are
  the words, numbers and tags in those log lines.
- A flock that's refused, or can't be saved, doesn't fail the run for the others. That doesn't rule
  out a panic, which would.
- A season is logged only once it's saved, and from the same plan. Given the days on which something
  happens, its stretches have all of those days and no others, and none is split in two.

## What's only tested

- Sunrise and sunset, against well-known times, against NOAA's formulas from 1970 to 2100, from pole
  to pole, and against a look at every minute of the day. So is when mean solar noon is at a longitude.
- Joining the cells into CSV, and the text of `natural` and `lit`. Every column of the file is replayed
  as a timer would, for generated places, time zones and goals, with start dates from 1970 to 2150.
- That a weekly timer gets the settings that last longest, placed as NOTES.md says, against a slow
  model. So is that `--days` changes none of them.
- That a timer that's set by a weekly file, and left alone between rows, switches at the planned
  moments and keeps the rules above, early switches aside. It's replayed for generated flocks, on a
  timer that knows `on_date` and `off_date`.
- That the steps above give every day its `lit`, on a timer that knows only the time of day and whose
  clock is changed by hand. It's replayed a minute at a time from the saved file and the log, for
  generated flocks, and across both of ten barns' clock changes with nobody up within an hour of them.
- That a weekly flock's `settings`, and its warnings of midweek rows and clock changes, match its file.
- That `off_by` moves each day's lights just as NOTES.md says, against a slow model, including where the
  clocks repeat or skip that time, and the move out of a repeated hour. Both kinds of timer are replayed
  with it, and a daily timer's warnings are compared with its saved file.
- That a switch is moved out of a repeated hour, and that the log warns on the days that it isn't. So is
  that a timer gets each "off" before the next "on", unless the sun is up for over 20 hours that day.
- That on a daily timer a day is never shorter than the one before, except as daylight shrinks toward
  the target, or where the weekly limit forces it, just short of the midnight sun. NOTES.md explains that.
- Which days the log counts as at the weekly limit or without a sunrise, and its dates and tags. It's
  compared with the saved files of generated flocks.
- Reading the header, cells with line breaks, and the values in a row, in generated layouts. So is that
  one flock's mistake leaves the others' schedules as they'd be without it, unless it gives two flocks
  one name, or its stray quote hides another in a note.
- That every line of a list is empty, is the header, is a row that the log names, or lies within the
  lines that a warning gives, by reading back the log of generated lists. So is that a header of
  several lines stops the run.
- The warning that `current` is shorter than the daylight, with generated flocks' cells cut at every point.
- That EST, MST and GMT are refused, and that every other IANA name gives its own zone. Each is tried.
- That a link, a folder or a pipe in a schedule's place gets only its flock's tagged refusal, by
  test/in_the_way.sh. A link that's made just as its flock is being planned is still refused, but can
  get an untagged line of advice from the runtime.
- That each schedule is saved under its own flock's name, never over the list, and is left whole by a
  crash. test/run.sh also plans 900 flocks with the built program: alone, among 900 broken rows,
  with notes of two lines, with half of them on weekly timers, and with an `off_by` for most of them.
