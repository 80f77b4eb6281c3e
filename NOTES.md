# Notes

## Open questions about the spec
None.

## Rules that must always hold
Rules 1 to 4 hold on either kind of timer. A weekly one that's set as README.md says lights every day
for its `lit`, early switches aside, even if it knows only the time of day.

1. My hens' day is never more than fifteen minutes longer than it was seven days earlier, unless the
   natural day alone is longer than that, and then the lights add nothing. The exception is an early
   switch: an early "on" lengthens its own day, and an early "off" shortens the day that the next
   week's is compared with.
2. Their day is never longer than my target, unless the natural day is, and then the lights add
   nothing. The exception is a day whose "on" is an early switch.
3. The lights come on no later than sunrise and go off no earlier than sunset, with no dark gap, unless
   a weekly timer leaves them off all day. The exception is an "off" that's an early switch, which can
   come before a sunset near midnight.
4. Their day keeps growing until it reaches my target, in steps on a weekly timer. No day is shorter
   than the one before, unless it's at least at my target. There are two exceptions: the weekly limit
   of rule 1 wins over this rule, and an early switch can shorten a day.
5. A time that's written for the timer as HHMM reads back as the same minute.
6. Every line that's logged while flocks are planned names its flock, so the office can see who hit the
   weekly limit or had days with no sunrise.
7. A mistake in one flock's details never costs another flock its schedule. There are two exceptions.
   Two flocks with one name, in any case of letters, are both refused, even if one of them is a line
   inside a note. And a stray quote can hide another row in a note, unless that row is whole by itself
   on one line. Rule 8 holds even then.
8. No flock drops out without a word. Every line of my list is empty, or is the header, or is a row
   that the log names, or lies within the lines that a warning gives.
9. `off_by` changes no day's lit length, unless there's an early switch.
10. On every day, the lights are off by my `off_by` time, or the log warns of that day. Leaving the
    repeated hour makes no day late if an allowed move would keep it in time.

An *early switch* is one that can't be moved out of the hour that repeats when clocks go back. HHMM
can't name a moment in the second pass, so the timer switches in the first, and the log warns of that
day. It happens if the sun rises or sets then, as at Troll station, or if the day is lit for more than
about 23:30, as for a barn in Cairo.

## Other rules that a user would notice

### The day and its lights
- A day runs from one mean solar midnight to the next, and its lights stay inside it unless the clocks
  go back. If the sun is up as a day begins, the day has no sunrise, even if the sun then dips for a
  few minutes.
- Sunrise and sunset are when the sun's upper edge is on a flat, sea-level horizon. Sunrise is rounded
  down to a minute and sunset up.
- Before the start date, a day counts as lit for its daylight or for `current`, whichever is longer.
- On a daily timer the day grows by two or three minutes daily, and not in weekly jumps. Where the sun
  sets another pace, the day follows it, and the weekly limit repeats that pace a week later.
- Between 65 and 66 degrees north or south, a natural day of over 22 hours can outrun the weekly limit
  until midsummer, and then shrink. Holding it would break the limit, so the lit day dips, and the dip
  can come back every week until the day reaches the target. At 65.25 south and longitude 0, starting
  on 2027-09-01 with a target of 24:00, it comes seven times.
- The extra light is split evenly between morning and evening, or around mean solar noon in the polar
  night. An odd minute goes to the evening, and light that doesn't fit at one end of the day goes to
  the other. Only `off_by` or a repeated hour moves it from there.
- Where one day's "off" and the next day's "on" are the same moment, the lights are meant to stay on.
- A time is written without its seconds. That matters only before 1972, when some clocks weren't a
  whole number of minutes from UTC, and there each switch comes up to a minute early.
- A season, with a spare day at each end, has to fit in the years 0000 to 9999.

### A weekly timer's settings
- Weeks count from the start date, and are seven solar days even where the clocks skip or repeat a
  date. A day's *allowance* is the target, or fifteen minutes more than the day a week earlier was lit,
  whichever is less. So the start date can have added light.
- A *setting* covers consecutive days within a week. Either the lights are off, or they're on every 24
  real hours for the least allowance among its days. That has to reach from their earliest sunrise to
  their latest sunset, and noon stands for both in the polar night.
- The day before's lights are kept if they have that length and reach that far. Otherwise the extra
  light is split around that sunrise and sunset. The list doesn't say when the current lighting comes
  on, so there are no lights to keep on the start date.
- No setting leaves a day shorter than both its allowance and the day before. The one that covers the
  most days is taken, from a week's first day and then from the first day that's left. Lights on wins
  a tie.
- The last week is planned whole and then cut, so `--days` changes no setting.
- The file has a row for the start date, and for each day whose `on` or `off` text differs from the day
  before's. Lights that would be on for no time at all, with a target of 0:00, are written as off.

### The move for `off_by`
- The flock is planned as if it had none. Then lights that would go off after that time on their day's
  `date` are moved earlier, until they go off at that time. They stop short if `on` reaches the start
  of the day, or `off` reaches sunset.
- The polar night has no sunset, so there the lights can go off before mean solar noon.
- A weekly timer's settings keep their days and lengths. The days of a setting move together, and stop
  at their latest sunset, even if `--days` cuts that day off. If the clocks change during a setting, the
  days before the change and those after it move separately.
- If the clocks show the time twice, it's the first that counts. If they skip it, the lights go off in
  the last minute before the jump.
- Lights can be late even if they add nothing to the daylight, or are on around the clock. A day whose
  lights stay off is never late.

### The move out of a repeated hour
- This comes last, and is for one day alone, on either timer. A switch that would fall in the second
  pass of the repeated hour is moved out of it, and the other switch moves with it.
- An *allowed move* keeps rule 3, and has the lights off by the day's end. It can bring them on before
  the day begins, but never before the last day's go off, or before that day's sunset if they stayed off.
- A day that isn't late takes the smallest allowed move that keeps it in time. Any other day, or one
  that has no such move, takes the smallest allowed move.

### The list
- A flock's name can't be empty, begin with a dot, or have a slash, a backslash or a control character.
  It has to be UTF-8. A flock is also refused if its schedule would be saved over the list.
- The whole run stops if one of the seven columns is missing, or if the header isn't valid CSV.
- Between a heading's words, a no-break space counts as a space. Two spaces, a tab or a dash that isn't
  the keyboard's hyphen make another spelling, which is ignored.
- Spaces around a cell are ignored. So is a no-break space, unless it's outside a cell's quotes, where
  it refuses that flock.
- `timer` can be in any case of letters, and anything but `daily`, `weekly` or an empty cell refuses
  the flock.
- Only a zone that's exactly EST, MST or GMT is refused as misleading, and the log suggests a place and
  an Etc/ name. Every other IANA name is accepted, including HST, UTC, GMT0 and Greenwich.
- A row is empty if its cells have nothing but spaces and line breaks. It's ignored, and gets no warning
  even if it takes several lines. A line with only commas, spaces and a stray quote is empty too.
- A line ends with LF or CR LF. A CR by itself doesn't end one.
- A row with too few or too many cells, or with a stray quote, is refused, and the log guesses its
  name. Two lines that would each be a row without their quote are two rows, and both are refused.
- A line inside a note that's a whole row by itself is a flock. The note's own flock is then refused,
  though the list is valid CSV.

### The log
- A weekly flock's log describes every day, and not just those that have a row.
- The sun is "far from noon" if mean solar noon on the start date is before 08:00 or from 16:00 on.
- A weekly row counts as lit while the clocks change if its lights are planned to come on before the
  change, and to go off at or after it. A new name for the same time isn't a change.
