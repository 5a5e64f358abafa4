# Knots Still to Tie

A board for a carpet workshop. It measures work in knots, so that fine and coarse carpets can be compared, and shows which loom can finish a new order soonest without disturbing earlier promises.

- **The order desk** types a carpet's width, knots per row and rows, sees the working days on every loom that's wide enough, and places the order. It also keeps the looms, their time off, the holidays and the order book, can fix a loom's pace, and can move a carpet that hasn't begun.
- **Weavers** log each day's rows on their own loom, from a phone. Those rows set the loom's pace, unless the desk has fixed it.
- **Everyone** sees each loom's queue and time off along the calendar, and which promises are running late.

[NOTES.md](NOTES.md) has the rules, and how an estimate is worked out.

## When a carpet is already on its loom

Enter its full size under New order, with its **Rows already woven**, and choose the loom that it's on. Its dates go by the rows that are left. Those that it came with count toward its progress, but aren't in the log and don't touch the pace, so don't have a weaver log them.

It never jumps a queue, so it's offered only on looms whose queues are empty. Don't choose another loom because its own isn't offered.
- **If its loom has carpets in its queue,** move or cancel those waiting orders first, and then enter it. Those that you canceled can then be entered again behind it.
- **If the figure or the loom was mistyped,** cancel the order, move or cancel any that are waiting for its loom, and enter it again.

Either way, enter it with every row woven so far, including any that were logged on a canceled order. If it really came with 600 rows and 60 have been logged since, enter 660.

## When a loom is off

For leave, illness or repairs, add time off at the foot of the loom's screen, which Workshop links to. That loom's dates skip those days, and they aren't taken for slowness, even if you enter them up to 30 days afterward. If that would make a carpet late, you're shown it first. Its promise stays as it was, so then agree a new day or move it. Weavers see the dates, but not the reason.

Enter the whole of an absence. A pause of over five working days isn't counted in the pace, so time off that leaves five or fewer of them makes the loom look slower.

## When a loom has stopped

The board and the offers say "Nothing logged for…", and once that's over five working days, the loom is offered last. Canceling or moving its carpets leaves that count as it is, so long as one is left. A queue that becomes empty starts afresh, so a stopped loom can then be "Soonest" again. If it won't be weaving, enter time off or close it to new orders.

## When a pace looks wrong

A pace is measured from a loom's last ten logged days, and two things mislead it:
- **A short day counts as a whole one.** After three small mats, an 8,000-knot loom is rated at 500 a day, and its dates are far too late.
- **Rows logged in a lump can count as one day's work,** if they're a carpet's first or follow a pause of over five working days. A weaver who logs every seventh working day is rated at seven times their pace, and the dates are far too early.

Under Workshop, edit the loom and give it a **Fixed pace**. Every date on that loom then goes by it, and it's marked "set by the desk". Ask the weavers to log each day's rows under their own day. The loom's screen goes on showing what the log measures, and once that looks right, clear the field to hand the pace back. It never goes back by itself.

## Starting it

    ADMIN_EMAIL=you@example.com ADMIN_PASSWORD=choose-a-long-one stet run --watch

Open http://127.0.0.1:8081 and sign in with those, as the owner. Add looms under Workshop. Under People, invite the desk and the weavers, and give each weaver a loom. Nobody can join uninvited. `stet run` prints each invitation's link in place of mailing it, and so does a built server if you set SMTP=log. To try logging rows by yourself, give yourself a loom.

`stet test` runs the tests, which need Node 22.15 or later and Chromium, and `stet prove` proves the claims. Start reading at src/state.stet, src/rules.stet, src/plan.stet and src/forecast.stet. The page is in site/src/.

## What's proved

**Of every change to the saved data,** even by code that's added later. These are checked again on every write (src/rules.stet):
- No unfinished carpet is put on a loom narrower than itself, and no loom is narrowed under one.
- A carpet never changes its loom or its place once rows have been logged for it, even if they're taken back, or if it came with rows.
- Only someone who has been given a loom changes its log, or the progress of a carpet that's on it.
- A line of the log names whoever last logged it. It's filed under its own carpet and that carpet's loom, and not for a day before the carpet joined the queue.
- A carpet's progress is the rows that it came with, which never change, plus the sum of its log. Its progress can't change while a carpet ahead is unfinished, or while one behind has rows in its log.
- A carpet that's placed or moved goes to the back of the queue, in a place of its own.
- A carpet that comes with rows already woven is placed only in an empty queue. One that an earlier release saved behind another stays there.
- No order is erased, resized or uncanceled, and its first promise stays on record as it was made.
- The record of which order a form placed is never changed or erased.
- Weavers can't change looms or their fixed paces, who weaves where, the calendar, time off, customers, or anything in an order but its progress.
- Any change to the work in a queue puts that queue's earlier estimates out of date.

**Of the dates** (src/plan.stet, the files that it imports, and src/undisturbed.stet):
- A loom's dates come from just the workshop's calendar and its own queue, pace, log and time off.
- Its pace is the fixed one if it has one, and otherwise exactly the one that NOTES.md gives. It's the same whatever rows a carpet came with.
- A carpet is ready after the fewest of its loom's working days that cover the knots left in it and in those ahead of it. Work that's still expected today is taken off first, and none is expected if today is among the loom's last ten logged days.
- No ready date on the board or in an offer, and no suggested promise, falls in that loom's time off.
- "Ready in" and "Free in" count the workshop's working days, including those that the loom is off, and so does the limit of 2,500. An offer says rightly how many of them it's off.
- A new working week counts from today, and turns no earlier day into a working day or a day off.
- The board gets every unfinished carpet, with its ready date, full size and progress. It's marked late just when it will miss its promise or is too far off to date.
- The desk is offered just the looms that are open, wide enough and able to finish the rows that are left within 2,500 working days, each with its days and its date. For a part-woven carpet, it's just those of them whose queues are empty. A request for offers is refused just when the rows already woven leave none to weave. A move has the same offers, without the carpet's own loom.
- Stopped looms are offered last. Each group is soonest first, with the narrower first in a tie.
- A loom counts as stopped just when it has no weaver, or has logged nothing for over five working days since the carpet that's now at its front joined the queue, or since the day that this one took over from a carpet that was canceled or moved.

**Of what the desk and the weavers do** (src/orders.stet, src/logbook.stet, src/looms.stet, src/time_off.stet and src/undisturbed.stet). These cover the actions that exist today, so a new one needs its own claims:
- Placing an order changes no other carpet's date or promise, on any loom, and the order gets the date that was estimated. The same goes for moving one, except that the carpets behind it on its old loom may finish sooner.
- Canceling or moving a carpet leaves "Nothing logged for…" as it was that day, on every loom that had a carpet and still has one.
- An order is saved with the full size and the rows already woven that were estimated. Placing it adds nothing to the log, and changes no loom's pace.
- One New order form places at most one order.
- An order is accepted just when its form is unused, its estimate still stands, and the promise is from the estimated date to three years after. An estimate stands while its queue and its date are unchanged, and its loom is open and wide enough. A part-woven carpet's also needs that queue to be empty.
- A changed promise is the day that was typed, and no earlier than the carpet's ready date. Moving, canceling, editing or logging an order leaves its promise alone, and editing or logging leaves its place in the queue alone too.
- A move needs an estimate that still stands, and never makes a carpet both late and later than it was. It also needs the desk's confirmation for the loom that the carpet is on, wherever it is in the queue. With those, a move that keeps a waiting carpet's promise is always accepted.
- Time off is added, changed or removed only if the desk has confirmed every on-time carpet that this makes late, with its promise and its new date, and no other carpet.
- A change to time off leaves every order as it was, and every other loom's dates.
- A holiday is accepted just when it begins no later than today's date three years on, lasts from a day to a year, and ended no more than 30 days ago.
- Editing a loom saves the fixed pace that was typed, or none, and changes no other loom.
- Logging is for one of the last 14 days, and replaces just the figure that the weaver saw. A new line is never for a day before the loom's last line on another carpet, unless a wrong clock dated that one after today.
- A loom's weaver can correct any line of the last 14 days to a figure that fits its carpet, unless that carpet was canceled, is too wide for the loom by now, or has an unfinished one ahead or one with logged rows behind.
- Canceling is refused if the carpet's progress isn't what the desk saw.

**Of what weavers can learn** (src/privacy.stet):
- Neither who a customer is nor why a loom is off makes any difference to what a weaver gets for the board, a loom, an order or their own account, even in a refusal. The customer makes none to logging rows either.
- A carpet's name and notes, which weavers do see, are saved just as they were typed, with nothing from the customer's fields.
- One function alone can read a saved customer, and one a reason. Only three of the server's calls reach each.

**Where the proofs stop.**
- They don't cover the page. So it's only tested that the page sends back the estimate or the figure that was on the screen, and knows a second press for the same form.
- They go by the calendar as it's saved. That a holiday, a new week or a changed spell of time off is saved as it was typed is only tested.
- They say nothing of speed, or of a call that panics. They trust the store for what's saved, and the server for who is calling and what day it is.
- A date is no better than the log or the fixed pace behind it, and a confirmation is only the desk's word.

## What's checked as it runs

That only the desk sets someone else's name is checked on every write, and not proved. That a carpet's progress is never more than its size is checked whenever an order is made or changed. Rows that another release saved are checked at the start, for widths, places, and the log's filing and sums.

## What's only tested

src/weeks.tests plays weeks of drawn orders, some of them part woven, and of moves, promises, cancellations, corrections, holidays, time off, rebuilt looms, fixed paces and crashes, against both the server and the plain model in src/model.tests. They have to accept the same requests and show the same queues, paces and dates. That's the main check on these:
- A fair new line of the log, cancellation or changed promise is accepted, and so is a late carpet's move. So is time off with the right list, which is the one that the desk is shown.
- How "Nothing logged for…" goes on after a carpet was canceled or moved, and that it starts afresh once a queue has been empty.
- Which day "Off until" gives, the wait in an offer, and which spells are listed.
- The dates and progress in the order book and on an order's screen, the suggested promise, the measured pace that's shown beside a fixed one, and the knots of the last seven days.

Tests alone also cover everything on the page (the "Soonest" badge, the direction of a phone number and the typing that's kept included), a loom's own screen, the reason that's given for ruling a loom out, the workshop's time zone, the checks on looms' names and the dates of time off, the refusal of a negative or fractional number of rows already woven, signing in, invitations and roles, and that a weaver can't call the desk's exports or learn an email address. They include races, lost replies, crashes and screens that are out of date.

## Ready-made parts

The tables are extra/data_table, and the dialogs, menus, toasts and tooltips are Stet's widgets. We left extra/sortable, since a queue is never put in another order, and the combobox, since a workshop's looms fit a plain select. The carpets that time off would make late are in an AlertDialog, since `dialog.confirm` can't draw a list. Stet has no part for charts, so the timeline and the bars are drawn here.

## Putting it online
Stet's pages are experimental, and `stet doc KNOWN.pages` lists their known bugs.

For a hosting service, run `stet release --verify --target x86_64-linux-gnu` and then `stet deploy docker`, which adds a Dockerfile and out/backup. Ship everything in out/, and give it these settings. `stet doc DEPLOY BACKUPS` has the rest.
- TZ is the workshop's time zone, such as Asia/Tehran, which decides when a day ends. Without it the machine's zone is used.
- HOST=0.0.0.0 serves other machines, and PORT is 8080 by default. HOSTS lists the names that people call it by, separated by commas, such as notes.example.com or a router's nas.lan or nas.fritz.box. The server refuses any other, apart from an address or a local name such as localhost.
- STET_BEHIND_PROXY=https says that a proxy in front of it handles TLS. With no proxy, as on a local network, set it to `none`. Passwords and cookies then travel unencrypted.
- DATA is the folder that it saves in, which has to be on a disk that lasts. After the first start, set DATA_THERE=1, so that it won't start empty if that disk is missing. Back it up with `out/backup --from FOLDER --to NEW_FOLDER`, and never with cp.
- ADMIN_EMAIL and ADMIN_PASSWORD add an owner. Use an address that's yours, since its mail can reset the password. If no owner can sign in, a new address adds another. Owners can demote or disable each other.
- SMTP is the mail relay's HOST:PORT, and SMTP_LOGIN is user:password@HOST if it needs a login. MAIL_FROM is the sender's address, and SITE_URL is where a mail's links lead.
