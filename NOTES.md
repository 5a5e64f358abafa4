# Notes

## Open questions
None.

## Rules that always hold
Who may do what:
- Only people who were invited can sign in, and a visitor sees nothing.
- Everyone in the workshop sees the board, the looms, the carpets and the logged rows.
- Only the desk and the owner see who a customer is. A weaver never does.
- Everyone sees the dates of a loom's time off, but only the desk and the owner see its reason.
- Only the desk and the owner change looms, orders, the calendar, time off or who weaves where.
- Weavers log only their own loom. That goes for the desk and the owner too, who can log only if
  they've been given a loom.
- The desk invites and disables weavers. Only an owner gives out roles.

Carpets and queues:
- A carpet never goes on a loom narrower than itself, and a loom is never made narrower than a
  carpet in its queue.
- A carpet never moves once rows have been logged for it, or if it came with rows already woven.
  Rows that were taken back still count as weaving begun.
- A carpet never moves unless the desk confirms "I've checked that weaving hasn't begun", for the
  loom that it's on when the move arrives. That goes for any place in a queue.
- A carpet only ever joins a queue at the back, in a place of its own, and its size never changes.
  A new order never slips in ahead of others, even if they have time to spare.
- A carpet that comes with rows already woven is only ever placed on a loom whose queue is empty.
- Placing or moving an order is refused if that queue changed after the estimate was shown. Logging
  rows changes a queue.
- Canceling or moving a carpet never changes "Nothing logged for…" on a loom that had a carpet
  before and still has one.
- A loom's dates go by its fixed pace if it has one, and only the desk or the owner can change that.
- One filled-in form places at most one order, whichever looms it's tried on.
- Placing or moving an order makes no other carpet finish later.
- Nobody is promised a day that's earlier than the estimate, and an order's first promise stays on
  record.
- A loom weaves one carpet at a time, in the order of its queue.
- A carpet's progress is exactly the rows that it came with plus the rows logged for it, and never
  more than its size.
- The rows that a carpet came with can't be changed, and never change a loom's pace.
- A line of the log belongs to its own carpet and loom, and names whoever last logged it.
- An order is never erased, and a canceled one stays canceled.

Time off:
- No date counts on a loom weaving during its time off, and one loom's time off changes nothing on
  another.
- No change to time off makes an on-time carpet late unless the desk has confirmed that carpet, its
  promise and its new date.
- Time off never changes a promise, or a carpet's loom or place.

## Other rules that you'd notice
Estimates:
- A carpet's knots are its knots per row times its rows. Widths are in whole centimeters.
- A loom's pace is the desk's starting pace until it has logged three days. Then it's the knots of
  its last ten logged days, divided by those days and any working days skipped in mid-carpet. A
  pause of over five working days is a break, and isn't counted.
- The desk can overrule both by fixing a loom's pace, within the starting pace's limits, until it
  hands the pace back to the log. A fixed pace is marked "set by the desk" wherever it's shown, and
  the loom's screen also shows what the log measures, if anything.
- Working days are counted from tomorrow. Until a loom logs today's rows, it's expected to do a
  day's work today on the carpets that it had yesterday, so dates don't slip every morning.
- The working days until a carpet is ready or a loom is free are the workshop's, the loom's time off
  included. An offer says how many of them the loom is off, if any.
- No time is allowed for warping a loom or finishing a carpet. Instead, the suggested promise spares
  a tenth of the days that the loom works until then, and at least two, and skips its time off too.
- An estimate also goes out of date if its finishing day changes, as it can at midnight, with time
  off, or when a pace is fixed or handed back. Time off that leaves that day alone leaves it good.
- No date is given, and no loom is offered, more than 2,500 of the workshop's working days ahead.
  "Free in" has no such limit.
- Of two looms that finish on the same day, the narrower comes first, to keep wide looms free.
- An offer has the same warning as its loom has on the board: "No weaver", or else "Nothing logged
  for…", which counts the working days up to yesterday on which it had a carpet and logged nothing.
- A carpet that's canceled or moved was on its loom until then, so the count goes on for those that
  were behind it. It starts afresh once the queue has been empty, even if it's only a late line of
  the log that shows that it was.
- A loom is stopped if that count is over five, or if it has no weaver. For new orders and moves,
  stopped looms are listed after the others, and are never "Soonest". They keep their dates, and can
  still be chosen.
- A stopped loom's date counts against moving a carpet off it, as any loom's does. The desk can
  correct that date by entering time off.

Time off:
- A spell of time off is a holiday for one loom, even if its pace is fixed. Its dates skip those
  days, and no work is expected today if it's off today. They count neither toward a pause in its
  pace nor toward "Nothing logged for…". Rows can still be logged for them.
- Time off can slow a pace, just as a holiday can. A pause of seven working days is a break, but
  with two of them entered as time off, the other five are counted.
- A spell has a reason, and includes its first and last days. It has a holiday's limits, when it's
  added or changed.
- Spells may overlap each other or a holiday, and a day counts once.
- A spell that ended over 30 days ago leaves the lists, but still counts.
- Adding, changing or removing a spell asks nothing unless it would make a carpet late that isn't
  late now. Then it's refused unless the desk confirms exactly the list of those carpets as it is
  when the change arrives. If that list has changed, the desk is shown the new one, and if it has
  become empty, the change is saved with nothing more asked.
- A loom that's off today says "Off until", and never "Free now". That day is the last of its time
  off before it next works, so spells with only a weekend or a holiday between them read as one.
- A timeline draws the time off that falls within it, and isn't made longer to reach any. Red there
  means late, and nothing else.

The log:
- A weaver has one loom, and a loom may have several weavers. They share one figure for each carpet
  and day, so logging a day again replaces its figure, and 0 removes it.
- Rows can be logged or corrected for today and the 13 days before, even a day off, but not for a
  day before the carpet joined the queue. Nor can a carpet be given a day before the last one that
  its loom logged for an earlier carpet. The two may share that day.
- A weaver is asked to confirm a figure, or a correction, that's over three times the loom's pace,
  which is the fixed one if it has one.
- A carpet's log is closed by a later carpet only while that one has rows in its log. Otherwise a
  correction can reopen a finished carpet, which goes back to its place and is woven to its end. A
  later one that had begun waits behind it, and still can't move.

Part-woven carpets:
- "Rows already woven" is blank, which means 0, or a whole number that's smaller than the number of
  rows. Anything else is refused at that box, and by the server, and no loom is offered.
- Offers, and the limit of 2,500 working days, go by the rows that are left. The order keeps its
  full size, and its screen says how many rows it came with, if any.
- Those rows belong to no day and no weaver. They make no line in the log, so they close no earlier
  carpet's log, and count toward neither the chart of knots a day nor "Tied in the last 7 days".
- Such a carpet is offered only on looms whose queues are empty, and no offer is marked or
  highlighted as "Soonest". Any other loom says that it has carpets in its queue, unless it's also
  too narrow, closed or too far off.
- It can still be behind another, if a correction has reopened that one or an earlier release saved
  it there. It then waits its turn.
- A carpet that came with rows is "Weaving" from the start, even behind another. If its figure or
  its loom is wrong, the desk cancels the order and enters it again.

Orders and looms:
- A new order's name, customer, contact and notes are kept until it's placed or the desk leaves New
  order, whichever loom or size is chosen. The promise starts again from that loom's suggestion.
- An order's screen draws a phone number from left to right as it was typed, whatever the script of
  its digits, of any words around it, or of the customer's name. The name keeps its own direction.
- Once the page knows that its form has placed an order, it shows that order, even if the reply was
  lost.
- The desk confirms each move afresh, and only for the loom that it was asked about. It isn't asked
  about a move that's refused anyway.
- A move is refused if the carpet would then miss its promise and finish later than it does now.
- A promise that's over three years after the estimate is refused as a mistyped year.
- A carpet can be canceled even after weaving has begun. Its log is then fixed, and its rows still
  count toward the pace.
- A loom is never deleted, but it can be closed to new orders.
- A closed loom leaves the board once its queue is empty. No two looms share a name.
- A holiday lasts up to a year, and can be added until 30 days after it ends. One that begins after
  today's date three years on is refused at its first day, as a mistyped year.
- Someone who is disabled gives up their loom.
- Two people may share a name.
- A sign-in ends after 30 days, however much it's used, and on a wall board too.
- The workshop starts with a week of Monday to Friday. A new week counts from the day it's saved,
  and the days before keep the week that they had.
- "Today" is the date in the server's zone.
