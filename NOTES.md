# Notes

## Open questions
- **Should the desk be able to overrule a loom's pace?** The brief doesn't say where a speed comes
  from. The desk gives a starting pace, and after three logged days only the log counts (see
  "Estimates"). That can go wrong in both directions, and the desk can't put it right:
  - A short day counts as a whole one. After three small mats, an 8,000-knot loom is taken to tie
    500 a day, so it's ruled out for a large carpet until other work has raised its pace. The day
    on which a loom runs out of work could instead be left out.
  - Rows that are logged in a lump count as one day's, if they're a carpet's first or follow a pause
    of over five working days. A weaver who logs every seventh day gets seven times their pace, and
    the desk promises by that. A long pause could instead count as five days.
- **Should a loom that has stopped be offered as the soonest?** It is, at its old pace. The offer
  says if it has no weaver, but only the board says that it has logged nothing for weeks.
- **Should the desk be able to mend a closed log?** Nobody can. If a slip finishes a carpet, and a
  row is then logged on the next, the first stays finished even if that row is taken back. A
  canceled carpet's figures are fixed too, and still count toward the pace.
- **May a new order slip in ahead of others that have time to spare?** We read "without disturbing
  earlier promises" as no. It always joins the back of a queue, so no earlier carpet finishes later.
- **Does logging rows count as changing a queue?** We say yes, since it changes the estimate. The
  desk is shown the new one, and presses again.
- **Has weaving begun if no rows have been logged yet?** The server says no. So the carpet at the
  front of a queue can be moved while it's being woven, and its weaver then can't log it. The desk
  is warned to check the loom first. Weavers could instead press Begin, or such a move be refused.
- **Has weaving begun if the only rows were logged by mistake?** We say yes, which is the safer
  answer. Taking the rows back doesn't free the carpet to move.
- **May two people have the same name?** They may, and the log shows names alone. So a weaver who
  takes another's name makes their own lines look like that person's. The desk could set all names.
- **Should a board on the wall stay signed in?** A sign-in ends after 30 days, however much it's
  used. It could last until it has been idle that long, but so could a lost phone's.

## Rules that always hold
Who may do what:
- Only people who were invited can sign in, and a visitor sees nothing.
- Everyone in the workshop sees the board, the looms, the carpets and the logged rows.
- Only the desk and the owner see who a customer is. A weaver never does.
- Only the desk and the owner change looms, orders, the calendar or who weaves where.
- Weavers log only their own loom. That goes for the desk and the owner too, who can log only if
  they've been given a loom.
- The desk invites and disables weavers. Only an owner gives out roles.

Carpets and queues:
- A carpet never goes on a loom narrower than itself, and a loom is never made narrower than a
  carpet in its queue.
- A carpet never moves once weaving has begun.
- A carpet only ever joins a queue at the back, in a place of its own, and its size never changes.
- Placing or moving an order is refused if that queue changed after the estimate was shown.
- Placing or moving an order makes no other carpet finish later.
- Nobody is promised a day that's earlier than the estimate, and an order's first promise stays on
  record.
- A loom weaves one carpet at a time, in the order of its queue.
- A carpet's progress is exactly the rows logged for it, and never more rows than it has.
- A line of the log belongs to its own carpet and loom, and names whoever last logged it.
- An order is never erased, and a canceled one stays canceled.

## Other rules that you'd notice
Estimates:
- A carpet's knots are its knots per row times its rows. Widths are in whole centimeters.
- A loom's pace is the desk's starting pace until it has logged three days. Then it's the knots of
  its last ten logged days, divided by those days and any working days skipped in mid-carpet. A
  pause of over five working days is a break, and isn't counted.
- Working days are counted from tomorrow. Until a loom logs today's rows, it's expected to do a
  day's work today on the carpets that it had yesterday, so dates don't slip every morning.
- No time is allowed for warping a loom or finishing a carpet. Instead, the suggested promise is the
  estimate plus a tenth, and at least two working days.
- An estimate also goes out of date if its finishing day changes, as it can at midnight.
- Nothing is projected, or placed, more than 2,500 working days ahead.
- Of two looms that finish on the same day, the narrower comes first, to keep wide looms free.

The log:
- A weaver has one loom, and a loom may have several weavers. They share one figure for each carpet
  and day, so logging a day again replaces its figure, and 0 removes it.
- Rows can be logged or corrected for today and the 13 days before, even a day off, but not for a
  day before the carpet joined the queue. Nor can a carpet be given a day before the last one that
  its loom logged for an earlier carpet. The two may share that day.
- A weaver is asked to confirm a figure, or a correction, that's over three times the loom's pace.
- A correction can reopen a finished carpet, unless the next one has begun.

Orders and looms:
- A move is refused if the carpet would then miss its promise and finish later than it does now.
- A promise that's over three years after the estimate is refused as a mistyped year.
- A carpet can be canceled even after weaving has begun. Its rows still count toward the pace.
- A loom is never deleted, but it can be closed to new orders.
- A closed loom leaves the board once its queue is empty. No two looms share a name.
- A holiday lasts up to a year, and can be added until 30 days after it ends.
- Someone who is disabled gives up their loom.
- A sign-in lasts 30 days.
- The workshop starts with a week of Monday to Friday. A new week counts from the day it's saved,
  and the days before keep the week that they had.
- "Today" is the date in the server's zone.
