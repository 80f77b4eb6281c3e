# Reviews

## 7 January 2027, at commit 21437a0

One bug was found. It needs a weekly timer and a day of over 23 hours. None was found in `off_by`.

### Bug: a weekly timer leaves the lights off all day when the clocks go forward

**Input,** with `--days 28`:

    flock,latitude,longitude,time_zone,start,target,current,timer
    A,43.07,-89.40,America/Chicago,2028-03-01,24:00,24:00,weekly

**The right answer.** A timer that's set as each row says keeps the lights on from sunrise to sunset on
12 March, and that day is lit for its 24:00. That's rule 10 of NOTES.md, and SPEC.md's "no dark gap".
The only exception that they allow is an early switch, when the clocks go back.

**What the program did.** It exits with 0, gives only the usual midweek warnings, and writes:

    2028-03-01,0632,1748,11:16,24:00,2028-02-29,2358,2028-03-01,2358,2028-03-11
    2028-03-12,0713,1902,11:49,24:00,2028-03-11,2358,2028-03-13,0058,2028-03-12
    2028-03-13,0712,1903,11:51,24:00,2028-03-13,0058,2028-03-14,0058,2028-03-28

README.md has the keeper set the second row's times before its `on`, and then leave the timer alone. But
on an ordinary timer, which has no dates, 2358 to 0058 is one hour of light. Replayed a minute at a time,
the lights go off at 00:58 on 12 March, before the sunrise at 07:13, and stay off until 23:58. So the
hens get little more than the 11:49 of daylight, and 19 March is about eleven hours longer than the day
a week before, which breaks rule 1 as well. The row's `off_date` is right, but that timer can't be told it.

It happens with or without `off_by`, on a day of over 23:00 during which the clocks go forward an hour.
With 23:30 the row is 0024 to 0054, and with 23:01 it's 0039 to 0040. At Troll, whose clocks go forward
two hours, 22:15 was enough.

### For the owner to decide

Each of these was seen, and looks deliberate, but could hurt a user.

- **The sun overrules `off_by`,** which is the open question in NOTES.md. Hill Barn with a 16-hour day
  and 19:00 is late on 191 days of the year, and lit until 20:41 on 21 June. The log warns of them.
- **Leaving the repeated hour can make a day late that needn't be.** With a 16-hour day and 17:30, Hill
  Barn gets 0200 to 1800 on 2027-11-07. 0159 to 1659 would be as long, in time, and past the sunset at
  1643. The log warns of that day.
- **A column called `off by` is ignored without a word,** like any other unknown column. With 19:00 in
  it, Hill Barn's lights go off at 1947 on 2027-12-01, and the exit code is 0.
- **A longitude with the wrong sign gets no warning near Greenwich.** Dublin at 6.3, for -6.3, has every
  time 50 minutes early, so on its start date the lights go off that long before the real sunset.
- **Two stray quotes can hide a flock,** as in README.md's example. There's a warning, but the exit code
  is 0.
- **A valid note can get its flock refused.** In a list of eight columns that ends with a note, it's
  enough for the note's last line to have seven commas, as a list of breeds might. The log then says
  that a quote isn't closed.
- **Early switches and the midsummer dip** are as NOTES.md says. Troll's `on` is an early switch on
  2027-10-31, with a warning. At 65.7 degrees north, with a target of 24:00, the day shrinks by four
  minutes from 21 to 23 June, with no warning of its own.
- **A schedule's file that's a symbolic link isn't saved.** The flock is reported as not planned, but the
  runtime also logs a line of advice that names no flock, despite rule 6.

### What was tried

- The 22 given cases, on the built program. They pass.
- 12,000 random flocks, with and without `off_by`, on both timers, for 400 or 500 days. Most were in zones
  with awkward clocks, and about a third at high latitudes. A separate checker, with its own time zones
  and sun, compared the real lengths, the order of switches, the cover of the daylight, how far the
  lights moved, and the late warnings. The weekly rows of 8,000 were also read as an ordinary timer would,
  which found the bug.
- `off_by` in a skipped hour, in the polar night and across Samoa's skipped date. The poles, the date
  line, and the years 0, 2090 and 9999.
- Lists with a byte order mark, bare CRs, a cut last row, a second header, notes of several lines, and odd
  names, numbers and times. A list from a pipe, links to the list and the folder, the list inside the
  folder, and a schedule given as the list. No list was overwritten.
- 20,000 flocks took 23 s, one flock for 3,650,000 days took 28 s, and 100,000 broken rows took 1 s.

## 7 January 2027, a second review, at commit e3ddc83

This one looked where the first didn't. It found one small bug, at the edge of the one above. That one
is still open, since the code hasn't changed.

### Bug: a 23-hour day is written as "around the clock" when the clocks go forward

**Input,** with `--days 28`:

    flock,latitude,longitude,time_zone,start,target,current,timer
    A,43.07,-89.40,America/Chicago,2028-03-01,23:00,23:00,weekly

**The right answer.** A keeper who follows README.md gives the hens 23:00 on 12 March, with their hour
of dark. That's rule 10 of NOTES.md, with rules 1 and 2.

**What the program did.** It exits with 0, gives only the usual midweek warnings, and writes:

    2028-03-01,0632,1748,11:16,23:00,2028-03-01,0039,2028-03-01,2339,2028-03-11
    2028-03-12,0713,1902,11:49,23:00,2028-03-12,0039,2028-03-13,0039,2028-03-12
    2028-03-13,0712,1903,11:51,23:00,2028-03-13,0139,2028-03-14,0039,2028-03-28

The second row has the same `on` and `off`, for which README.md says to "keep the lights on around the
clock". It also says to set the next row only once the lights have gone off, which they then never do. So
the hens lose an hour of dark, and get a day that's an hour over both the target and the week before. A
keeper who goes by `off_date` instead, or sets the third row before 00:39, gets the right day.

The bug above needs a day of over 23:00, and so does README.md's warning of it. This one is at exactly
23:00, with or without `off_by`, so a cure for that one could miss it. 22:59 is fine. It's at 23:30 on
Lord Howe Island, and at 22:00 at Troll.

### For the owner to decide

Each of these was seen, and may be deliberate, but could hurt a user. None is in the list above.

- **A list that's cut off in its last cell is planned without a word.** If Hill Barn's `current` of
  `14:00` is cut to `1`, it's read as one hour. On 2027-12-01 the hens then get 9:15 and not 14:00, and
  the exit code is 0.
- **If the log can't be written, the exit code is still 0.** With `2> /dev/full`, a flock's 191 late
  days go unreported, despite rule 14. A row that's hidden in a note would too.
- **A missing minus on a latitude gets no warning.** Auckland at 36.85 has its seasons reversed. On
  2027-12-21 its lights are on from 0829 to 1808, while the sun is up from 0557 to 2040. Nor is there one
  for Berlin with its latitude and longitude swapped, or with Etc/GMT+1, which is two hours early.
- **It can matter just when a keeper changes the timer's clock.** With 16:00 and an `off_by` of 17:00,
  Hill Barn's weekly row for 2027-11-07 is 0159 to 1659, and that 0159 is on the old time. A keeper who
  puts the timer back the evening before, while setting that row, gives the hens 15 hours.
- **A refused flock keeps its old file,** as README.md says, and nothing in the folder marks it as old.
- **A no-break space beside a quoted cell refuses the flock,** though it's ignored beside any other cell,
  and so is a plain space beside a quoted one. The log blames the quote.
- **The midsummer dip can come back every week,** where NOTES.md says "a few days". At 65.25 degrees
  south with 24:00, the day shrinks by a minute seven times from 22 December to 2 February. The largest
  dip seen was 11 minutes, at 65.75 north.

### What was tried

- 8,360 random flocks for 730 days, with targets of up to 23:00, near the cities of all 418 zones in
  zone.tab. Each file was replayed from row to row on a timer that knows only the time of day. The log's
  days at the weekly limit and its late days were compared with the files. Apart from the bug, and Troll's
  warned days, only seven zones differed, in Canada, Morocco, Western Sahara and Moldova. That's probably
  because the checker's zones are 2025b and the program's 2026f, but it couldn't be confirmed here.
- 3,888 flocks from 64 degrees to each pole, on both timers. All reached their targets, and only those
  from 65 to 66 degrees had a day shrink to below it.
- A run that's killed and run again, four runs at once into one new folder, a log reader that waits 25 s,
  a closed standard error, and limits on file size and open files. No schedule was damaged.
- A folder, a pipe or a hard link to the list in a schedule's place, and a list inside the folder that's
  read through /dev/stdin. Only those flocks were refused, and the list was kept.
- Lists in UTF-16, with semicolons, with CR CR LF, or with a Ctrl-Z at the end. Names in Persian, Hebrew,
  Turkish and emoji, and of up to 100,000 letters. `--days` from -1 to past the largest integer.
- 16,384 columns, a million empty rows, a note of 500,000 lines, and 100,000 flocks of one name. None
  took 2 s.
