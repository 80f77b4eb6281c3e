# Notes

## Open questions about the spec
- **How long is a season?** The spec doesn't say. It's 365 days from each flock's start date, unless
  `--days` gives another number.
- **What is "current lighting"?** It's taken to be the length of the lit day that the flock has had
  in the week before its start date. The spec starts the climb from the natural day, but that would
  take light from a flock that's already lit for longer, so such a flock starts from what it has.
- **What if the current lighting is longer than the target?** The spec limits only increases, and
  never allows more than the target, so the day drops to the target on the start date.
- **Is the midnight sun a day with no sunrise?** It's counted as one, like the polar night. The log
  says which of the two it was.

## Rules that must always hold
1. My hens' day is never more than fifteen minutes longer than it was seven days earlier, unless the
   natural day alone is longer than that, and then the lights add nothing.
2. Their day is never longer than my target, unless the natural day is, and then the lights add
   nothing.
3. The lights come on no later than sunrise and go off no earlier than sunset, with no dark gap.
4. Their day keeps growing until it reaches my target, and doesn't fall below it afterward.
5. A time that's written for the timer as HHMM reads back as the same minute.
6. Every line of the log names its flock, so the office can see who hit the weekly limit or had days
   with no sunrise.
7. A mistake in one flock's details never costs another flock its schedule.
