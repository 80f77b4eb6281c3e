# coop-lights

This program plans the lights in a poultry cooperative's barns. It reads a list of laying flocks,
computes every day's sunrise and sunset, and writes a timer schedule for each flock. A schedule lengthens
the hens' day by at most fifteen minutes a week, until it reaches the flock's target.

Start with the example below. After it come a part [for the office](#for-the-office), which keeps the
list and reads the log, a part [for a keeper](#for-a-keeper), who sets a barn's timer, and
[what is proved and what is only tested](#what-is-proved). NOTES.md has the finer rules.

## Running it

The file sample.csv lists two flocks:

    flock,latitude,longitude,time_zone,start,target,current
    Hill Barn,43.07,-89.40,America/Chicago,2027-09-01,16:00,
    Fjord Farm,69.65,18.96,Europe/Oslo,2027-10-15,16:00,14:00

Build the program and plan them:

    stet build
    tmp/main sample.csv tmp/schedules 2> tmp/plan.log

It prints `planned 2 of 2 flocks`, writes its log to tmp/plan.log, and saves a file for each flock. The
file `tmp/schedules/Hill Barn.csv` begins like this:

    date,sunrise,sunset,natural,lit,on_date,on,off_date,off
    2027-09-01,0621,1933,13:12,13:12,2027-09-01,0621,2027-09-01,1933
    2027-09-02,0622,1931,13:09,13:14,2027-09-02,0620,2027-09-02,1934

A season is 365 days from each flock's start date, unless you add `--days N`.

## For the office

### The list

The list is a CSV file, whose columns may come in any order.

| Column | What it holds |
|-|-|
| `flock` | This name is also the name of the flock's file. |
| `latitude`, `longitude` | These are in degrees, and south and west are negative. |
| `time_zone` | This is a place whose clocks are the barn's, such as America/New_York. |
| `start` | The season begins on this date. |
| `target` | The hens' day should get this long, such as `16:00` or `16`. |
| `current` | Their day is lit for this long now. Leave it empty if they have only daylight. |
| `timer` | This optional column says `weekly` for a timer that's set by hand. Otherwise it's empty or `daily`. |
| `off_by` | This optional column has a time from 12:00 to 23:59 by which the barn should be dark. It's written like a target, or left empty, and anything else refuses the flock. |

Headings can be in any case, and a space or a hyphen counts as an underscore, so `Off By` works. Two
headings for one of these columns stop the run. **Any other heading is ignored without a word,** whether
it's `notes` or `offby`.

The zones EST, MST and GMT are refused, because they have no daylight saving. For a timer that stays on
standard time all year, use Etc/GMT+5 to Etc/GMT+8 for US Eastern to Pacific, Etc/GMT for Britain, or
Etc/GMT-1 for Central Europe. Their signs are the opposite of the usual ones. The zones are built in
(IANA 2026f), so rebuild with newer ones when a member's country changes its clocks.

### After a run

The exit code is 0 if every flock was planned, 1 if some weren't, and 2 if the run couldn't start. A
flock that isn't planned keeps any schedule from an earlier run. If its file is a symbolic link, the flock
isn't planned, and the link is left alone.

The log goes to standard error. The flocks' lines are mixed, and each ends with its flock's name:

    info: hit the weekly limit from="2027-10-15" to="2027-12-09" days=56 flock="Fjord Farm"
    warn: no sunrise: polar night from="2027-11-28" to="2028-01-14" days=48 flock="Fjord Farm"
    warn: no sunrise: midnight sun from="2028-05-18" to="2028-07-25" days=69 flock="Fjord Farm"
    info: planned days=365 target_reached="2027-12-10" flock="Fjord Farm"

Search it for the words below, as in `grep 'not planned' tmp/plan.log`. A warning never changes
the exit code.

| Words | What they mean |
|-|-|
| `not planned` | The flock was refused, and the line says why. |
| `weekly limit` | These days are short of the target, even if a weekly timer has the lights off. |
| `no sunrise` | These days are in the polar night or under the midnight sun. |
| `several lines` | A quoted cell has line breaks, so look at those lines of the list. Two stray quotes can hide a flock in a note, where it's neither planned nor counted. A header of several lines stops the run before it writes anything. |
| `is shorter` | `current` is above 0:00 but shorter than the start date's daylight, so the list may be cut off. The flock is planned as listed. |
| `is longer` | `current` is above the target, and is cut to it on the start date. |
| `far from noon` | The time zone or the longitude's sign is probably wrong. |
| `later than off_by` | The lights can't be off in time on these days. |
| `two equal times` | A switch is in the hour that repeats when the clocks go back, so the timer will make it early. |
| `in midweek` | A weekly timer has a row that isn't on a week's first day. Its `planned` line counts all its rows as `settings`. |
| `clocks change` | A weekly timer's lights are on while the clocks change. Tell its keeper the date. |

### What gets no warning

- A wrong sign of latitude, or of a longitude near Greenwich, gets no warning.
- If the log can't be written, the exit code doesn't show it.
- A list that's cut off can still look whole. There's no warning if it loses whole rows or leaves a valid
  value, as when a `current` of `14:30` becomes `14`, unless that value is one that `is shorter` reports.

## For a keeper

### Your file

Times are HHMM on the barn's clocks, including daylight saving. `natural` is the daylight and `lit` is
the hens' whole day, both in real hours and minutes. `sunrise` and `sunset` are empty when there isn't
one. `on` and `off` have their own dates, since either can cross midnight, and are empty on a day with
no light at all.

A daily timer gets a row for every day. **It must go by `on_date` and `off_date`** as well as the times,
or it can go wrong when the clocks change, and the log won't warn of that.

If your barn has to be dark by a set time, ask the office to list that as `off_by`. Lights that would go
off later are then moved earlier, `on` and `off` together, so the hens' day is just as long. **They can
still be late,** and the office's log lists those days:

- They stay on until sunset. A weekly timer has the same times for up to a week, so its lights stay on
  until the latest sunset of those days.
- They aren't moved to come on before mean solar midnight, so a very long day may not fit.
- When the clocks go back, a switch is moved out of the repeated hour, and there may be no way out
  that's in time.

### Setting a timer by hand

Ask to be listed as `weekly`. Don't copy one row a week from a daily file, since that can miss sunrise or
sunset, and lengthen the day too fast. A weekly file has a row only where the timer needs changing, and
one more column, `until`:

    date,sunrise,sunset,natural,lit,on_date,on,off_date,off,until
    2027-07-12,0452,2118,16:26,16:26,,,,,2027-07-22
    2027-07-23,0506,2105,15:59,16:00,2027-07-23,0506,2027-07-23,2106,2027-08-08

- Set the timer to a row's `on` and `off`, and leave it alone through the `until` date. Here the lights
  are on from 05:06 to 21:06 every day from 23 July to 8 August.
- Do that once the lights have gone off and the new `off` time has passed too, and before the old or the
  new `on`. That's usually the evening before `date`. `on_date` and `off_date` say when the new times
  first apply.
- If the day is so long that this is too late at night, or the lights never go off, **use two middays**
  instead: the day before `date`, and `date`. Each time, set `off` to that day's and `on` to the next
  day's. If just one of those is empty, put the time of your visit in its place. On a day that has
  times, see that the lights are on as you leave. Near the poles, where midday may not do, come at a
  time that's well inside both rows' hours.
- If `on` and `off` are empty, keep the lights off, as here from 12 to 22 July. The hens have just the
  daylight. That can last for months in spring and summer, while the sun lengthens the day by itself.
- If the `on` and `off` that you're setting are the same time, keep the lights on around the clock.
- When the clocks change, follow the steps below, and don't just set that day's row.
- Most rows fall on the same day of the week as your start date, but not all, so look at each `until`.
  Don't skip a row, or use one earlier than these steps say.
- `sunrise`, `sunset`, `natural` and `lit` are for the row's own `date`. The last row's `until` is just
  the end of the season, so ask for a longer schedule before then.

### When the clocks change

A weekly timer's own clock has to be changed too, but nobody need be up for it. The rows make up for the
change, so that the hens notice nothing. First ask the office whether the log has a `clocks change`
warning for your flock, on that date or one beside it.

*If there's no such warning,* the lights are off during the change. Come the evening before, once they've
gone off and the next day's `off` time has passed, reckoned on the new time. Change the timer's clock,
and set the next day's row. Lights that go off at your `off_by` follow the clocks, so there may be no
row, and then only the clock changes. If that's too late at night, use the middays before and after the
change, and change the clock at the second. At the first, set `on` an hour earlier than the file says if
the clocks go forward, or an hour later if they go back. (It's half an hour on Lord Howe Island, and two
hours at Troll station.)

*If there's a warning,* that row's `on` is on the old time and its `off` is on the new, so by the clock
they aren't `lit` apart. **Never set the two together,** even if they're the same time. Instead:

1. At midday on the day before `date`, set `on` to the row's. Leave `off` and the timer's clock alone.
2. At midday on `date`, put the timer's clock on the new time, even if the barn's clocks don't change
   until that night. Set `off` to the row's, and `on` to the next row's.
3. At midday on the day after, set `off` to that next row's.

For example, with the rows' `on` and `off`, and what the timer is set to at each step:

| Day, and change | Row before | Warned row | Next row | Step 1 | Step 2 | Step 3 |
|-|-|-|-|-|-|-|
| 24:00, forward | 2358 2358 | 2358 0058 | 0058 0058 | 2358 2358 | 0058 0058 | 0058 0058 |
| 23:00, forward | 0039 2339 | 0039 0039 | 0139 0039 | 0039 2339 | 0139 0039 | 0139 0039 |
| 16:00, back | 0150 1750 | 0159 1659 | 0100 1700 | 0159 1750 | 0100 1659 | 0100 1700 |

## What is proved

`stet prove` checks the rules below for every flock that's planned, given the sunrises and sunsets that the
program computes. They're about the plan and the times that are written. A timer can depart from the plan
by an *early switch*, on a day that gets the `two equal times` warning.

**The plan keeps the hens' rules.**

- A day is lit for at most fifteen minutes longer than the day a week before, and for no longer than the
  target, or else for just its natural length. The first week is compared with the light before the start.
- The lights are on for one unbroken span, from no later than sunrise to no earlier than sunset. Only a
  weekly timer may leave them off instead.
- The season begins with the first mean solar noon since the start date began, skips no day, and never
  has one day's lights come on before the last day's go off.
- No day is shorter than the current lighting, unless the target is.
- A daily timer starts from the daylight, or from the current lighting up to the target if that's longer.
  It spreads the first week's gain evenly, as far as the sun, the target and the limit allow. After that,
  each day gains the full fifteen minutes on the week before, or is at least at the target.
- On a weekly timer, no day is shorter than the one before, unless it's at least at the target, or has
  gained at least fifteen minutes on the week before.

**The lights are moved without changing the length of a day.**

- Each day is lit for just as long as it would be with no `off_by`.
- Given each day's deadline, the move for `off_by` takes the lights only earlier, and no further than the
  deadline needs. Lights that it leaves late come on as the day begins, or go off at a sunset: the day's
  own, or on a weekly timer one in the same week.
- Two days in a row of a weekly timer's week that had the same lights still do after that move, if their
  deadlines are 24 hours apart.
- Leaving the repeated hour, which comes last, makes no day late if an allowed move would keep it in time.

**A row's cells match the flock's own plan.**

- Every minute of the day reads back the same from its HHMM text.
- `date`, `sunrise` and `sunset` are what the barn's clocks show at the plan's noon, sunrise and sunset.
- The clocks show a row's `on` and `off` at the planned moments, and no earlier unless there's an early
  switch. By the clock they're `lit` apart, except on just the days that count as lit while the clocks
  change. This covers the years 1 to 9998, on clocks that are a whole number of minutes from UTC.
- A day counts as late just if its `off_date` and `off` are after `off_by` on its `date`.
- A weekly timer's season is split into runs of days with the same `on` and `off`. No day is left out,
  and a new run begins only where those change.

**Rows are kept and logged.**

- A line that reads as a whole row by itself is split out as that row, whatever is on the other lines.
- Every line below the header is part of exactly one row, and every row that isn't empty is kept.
- Planning a row logs it, whether it's planned or refused, and warns once just if it takes several lines.
- A flock that's refused, or can't be saved, doesn't fail the run for the others, though a panic would.
- A season is logged only once it's saved, and from the same plan. Given the days on which something
  happens, the log's stretches have just those days, and none is split in two.

## What is only tested

`stet test --scripts` checks the rest, mostly with generated flocks and lists.

- Sunrise and sunset are compared with well-known times, and with NOAA's formulas from 1970 to 2100 and
  from pole to pole. Mean solar noon and each time zone's name are tested too.
- A weekly timer's settings are compared with a slow model. So are each day's deadline, the move for a
  flock's `off_by`, and which moves out of a repeated hour are allowed and taken.
- Tests check that a weekly timer reaches the target, that `--days` changes no setting, and that a daily
  timer's day shrinks only as NOTES.md allows.
- Saved files are replayed on a timer that knows the dates. That checks their rows, their order, `until`
  and the text of `natural` and `lit`. It also checks that each "off" comes before the next "on", unless
  the sun is up for over 20 hours.
- The keeper's steps are replayed a minute at a time, on a timer that knows only the time of day.
- The log's words, dates, counts and tags, and which days it warns of, are compared with the saved files.
- Finding the header, reading a row's values, and telling which rows are whole or empty are tested in many
  layouts. So is that the run comes to every row, that the log accounts for every line, and that one
  flock's mistake spares the others.
- Tests check that each schedule is saved under its own flock's name, never over the list, and is left
  whole by a crash. The built program also plans 900 flocks at once.
- A link, a folder or a pipe in a schedule's place is shown to get only its flock's tagged refusal. A link
  that's made just as its flock is being planned is still refused, but can get an untagged line of advice.
