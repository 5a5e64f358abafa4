# Notes

## Open questions
None.

## Rules that always hold
Who may do what:
- Only people who were invited can sign in, and a visitor sees nothing.
- Everyone in the workshop sees the board, the looms, the carpets, the logged rows and the dates of
  time off. Only the desk and the owner see who a customer is, or why a loom is off.
- Only the desk and the owner change looms, orders, the calendar, time off or who weaves where.
- Weavers log only their own loom. That goes for the desk and the owner too, who can log only if
  they've been given a loom.
- The desk invites and disables weavers. Only an owner gives out roles.

Placing and moving:
- A carpet never goes on a loom narrower than itself, and a loom is never made narrower than a
  carpet in its queue.
- A carpet only ever joins a queue at the back, in a place of its own, so placing or moving an order
  makes no other carpet finish later.
- Placing or moving an order is refused unless its estimate still stands. It doesn't once that queue
  has changed, which logging rows does, or once its finishing day has.
- One filled-in form places at most one order, whichever looms it's tried on.
- Nobody is promised a day that's earlier than the estimate, and an order's first promise stays on
  record.
- A carpet never moves once weaving has begun. It has begun if it came with rows already woven, or
  if any have been logged for it, even if they were taken back.
- A carpet never moves, from any place in a queue, unless the desk confirms "I've checked that
  weaving hasn't begun" for the loom that it's on when the move arrives. The desk is asked afresh
  for each move, and not about one that's refused anyway.
- An order is never erased or resized, and a canceled one stays canceled.

Weaving:
- A loom weaves one carpet at a time, in the order of its queue.
- A carpet's progress is exactly the rows that it came with plus the rows logged for it, and never
  more than its size.
- A line of the log belongs to its own carpet and loom, and names whoever last logged it.
- A part-woven carpet is offered and placed only on a loom whose queue is empty. The rows that it
  came with never change, and belong to no day and no weaver. So they touch no pace, close no
  earlier carpet's log, and count toward neither the knots a day nor "Tied in the last 7 days".
- A loom's dates go by its fixed pace if it has one. Only the desk or the owner can set that, within
  the starting pace's limits, or hand the pace back to the log.
- "Nothing logged for…" counts the working days, up to yesterday, on which a loom had a carpet and
  logged nothing. Canceling or moving a carpet never changes it on a loom that had a carpet and
  still has one, since that carpet was there until then. It starts afresh once the queue has been
  empty, even if it's only a late line of the log that shows that it was.

Time off:
- No date counts on a loom weaving during its time off, even if its pace is fixed, and one loom's
  time off changes nothing on another.
- No change to time off makes an on-time carpet late unless the desk has confirmed exactly the list
  of those carpets, with their promises and new dates, as it is when the change arrives. If the list
  has changed, the desk is shown the new one, and if it's empty, nothing is asked.
- Time off never changes a promise, or a carpet's loom or place.

## Other rules that you'd notice
Estimates:
- A carpet's knots are its knots per row times its rows. Widths are in whole centimeters.
- A loom's pace is the desk's starting pace until it has logged three days. Then it's the knots of
  its last ten logged days, divided by those days and any working days skipped in mid-carpet. A
  pause of over five working days is a break, and isn't counted.
- Working days are counted from tomorrow. Until a loom logs today's rows, it's expected to do a
  day's work today on the carpets that it had yesterday, so dates don't slip every morning.
- No time is allowed for warping a loom or finishing a carpet. Instead, the suggested promise spares
  a tenth of the days that the loom works until then, and at least two, and skips its time off too.
- No date is given, and no loom is offered, more than 2,500 of the workshop's working days ahead.
  "Free in" has no such limit.
- An offer has the same warning as its loom has on the board: "No weaver", or else "Nothing logged
  for…". A stopped loom is never "Soonest", but can still be chosen.

Holidays and time off:
- Each has a reason, and includes its first and last days. It lasts up to a year, and can be entered
  until 30 days after it ends. One that begins after today's date three years on is refused at its
  first day, as a mistyped year. Time off that's changed has those limits again.
- They may overlap, and a day counts once. One that ended over 30 days ago leaves the lists, but
  still counts.
- No work is expected on a day of either, and it counts neither toward a pause in the pace nor
  toward "Nothing logged for…".
- A loom that's off today says "Off until", and never "Free now". That day is the last of its time
  off before it next works, so spells with only a weekend or a holiday between them read as one.
- A timeline draws the time off that falls within it, and isn't made longer to reach any. Red there
  means late, and nothing else.
- The workshop starts with a week of Monday to Friday.

The log:
- A weaver has one loom, and a loom may have several weavers. They share one figure for each carpet
  and day, so logging a day again replaces its figure, and 0 removes it.
- Rows can be logged for a day off. A carpet may also share a day with the one before it.
- A weaver is asked to confirm a figure, or a correction, that's over three times the pace that the
  loom's dates go by.
- A correction can reopen a finished carpet, unless a later one has rows in its log. It goes back to
  its place and is woven to its end, and a later one that had begun waits behind it.

Part-woven carpets:
- "Rows already woven" is blank, which means 0, or a whole number that's smaller than the number of
  rows. Anything else is refused at that box, and no loom is offered.
- None of such a carpet's offers is marked or highlighted as "Soonest". A loom that isn't offered
  says that it has carpets in its queue, unless it's also too narrow, closed or too far off.
- It's "Weaving" from the start, and its screen says how many rows it came with. It still waits its
  turn behind a carpet that a correction has reopened, or that an earlier release saved ahead of it.

Orders and looms:
- A new order's name, customer, contact and notes are kept until it's placed or the desk leaves New
  order, whichever loom or size is chosen. The promise starts again from that loom's suggestion.
- Once the page knows that its form has placed an order, it shows that order, even if the reply was
  lost.
- An order's screen draws a phone number from left to right as it was typed, whatever the script of
  its digits, of any words around it, or of the customer's name. The name keeps its own direction.
- A carpet can be canceled even after weaving has begun. Its log is then fixed, and its rows still
  count toward the pace.
- A loom is never deleted, but it can be closed to new orders, and then leaves the board once its
  queue is empty. No two looms share a name.
- Someone who is disabled gives up their loom, and doesn't get it back by being enabled.
