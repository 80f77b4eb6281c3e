# Reviews

## 7 January 2027, at commit 21437a0

One bug was found. It needs a weekly timer and a day of over 23 hours. None was found in `off_by`.

### Bug: a weekly timer leaves the lights off all day when the clocks go forward

**Input,** with `--days 28`:

    flock,latitude,longitude,time_zone,start,target,current,timer
    A,43.07,-89.40,America/Chicago,2028-03-01,24:00,24:00,weekly

**The right answer.** A timer that's set as each row says keeps the lights on from sunrise to sunset on
12 March, and that day is lit for its 24:00. That's rule 10 of NOTES.md, and SPEC.md's "no dark gap".
The only exception that they allow is an early switch, when the clocks go back.

**What the program did.** It exits with 0, gives only the usual midweek warnings, and writes:

    2028-03-01,0632,1748,11:16,24:00,2028-02-29,2358,2028-03-01,2358,2028-03-11
    2028-03-12,0713,1902,11:49,24:00,2028-03-11,2358,2028-03-13,0058,2028-03-12
    2028-03-13,0712,1903,11:51,24:00,2028-03-13,0058,2028-03-14,0058,2028-03-28

README.md has the keeper set the second row's times before its `on`, and then leave the timer alone. But
on an ordinary timer, which has no dates, 2358 to 0058 is one hour of light. Replayed a minute at a time,
the lights go off at 00:58 on 12 March, before the sunrise at 07:13, and stay off until 23:58. So the
hens get little more than the 11:49 of daylight, and 19 March is about eleven hours longer than the day
a week before, which breaks rule 1 as well. The row's `off_date` is right, but that timer can't be told it.

It happens with or without `off_by`, on a day of over 23:00 during which the clocks go forward an hour.
With 23:30 the row is 0024 to 0054, and with 23:01 it's 0039 to 0040. At Troll, whose clocks go forward
two hours, 22:15 was enough.

### For the owner to decide

Each of these was seen, and looks deliberate, but could hurt a user.

- **The sun overrules `off_by`,** which is the open question in NOTES.md. Hill Barn with a 16-hour day
  and 19:00 is late on 191 days of the year, and lit until 20:41 on 21 June. The log warns of them.
- **Leaving the repeated hour can make a day late that needn't be.** With a 16-hour day and 17:30, Hill
  Barn gets 0200 to 1800 on 2027-11-07. 0159 to 1659 would be as long, in time, and past the sunset at
  1643. The log warns of that day.
- **A column called `off by` is ignored without a word,** like any other unknown column. With 19:00 in
  it, Hill Barn's lights go off at 1947 on 2027-12-01, and the exit code is 0.
- **A longitude with the wrong sign gets no warning near Greenwich.** Dublin at 6.3, for -6.3, has every
  time 50 minutes early, so on its start date the lights go off that long before the real sunset.
- **Two stray quotes can hide a flock,** as in README.md's example. There's a warning, but the exit code
  is 0.
- **A valid note can get its flock refused.** In a list of eight columns that ends with a note, it's
  enough for the note's last line to have seven commas, as a list of breeds might. The log then says
  that a quote isn't closed.
- **Early switches and the midsummer dip** are as NOTES.md says. Troll's `on` is an early switch on
  2027-10-31, with a warning. At 65.7 degrees north, with a target of 24:00, the day shrinks by four
  minutes from 21 to 23 June, with no warning of its own.
- **A schedule's file that's a symbolic link isn't saved.** The flock is reported as not planned, but the
  runtime also logs a line of advice that names no flock, despite rule 6.

### What was tried

- The 22 given cases, on the built program. They pass.
- 12,000 random flocks, with and without `off_by`, on both timers, for 400 or 500 days. Most were in zones
  with awkward clocks, and about a third at high latitudes. A separate checker, with its own time zones
  and sun, compared the real lengths, the order of switches, the cover of the daylight, how far the
  lights moved, and the late warnings. The weekly rows of 8,000 were also read as an ordinary timer would,
  which found the bug.
- `off_by` in a skipped hour, in the polar night and across Samoa's skipped date. The poles, the date
  line, and the years 0, 2090 and 9999.
- Lists with a byte order mark, bare CRs, a cut last row, a second header, notes of several lines, and odd
  names, numbers and times. A list from a pipe, links to the list and the folder, the list inside the
  folder, and a schedule given as the list. No list was overwritten.
- 20,000 flocks took 23 s, one flock for 3,650,000 days took 28 s, and 100,000 broken rows took 1 s.
