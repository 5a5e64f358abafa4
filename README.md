# Knots Still to Tie

This is a web app for a carpet workshop. It measures work in knots, so that fine and coarse carpets can be compared, and shows which loom can finish a new order soonest without disturbing earlier promises.

- **The order desk** types a carpet's width, knots per row and rows, sees the working days on every loom that's wide enough, and places the order. It also keeps the looms, their time off, the holidays and the order book, can fix a loom's pace, and can move a carpet that hasn't begun.
- **Weavers** log each day's rows on their own loom, from a phone. Those rows set the loom's pace, unless the desk has fixed it.
- **Everyone** sees each loom's queue and time off along the calendar, and which promises are running late.

## Try it

Start the server from this folder:

    ADMIN_EMAIL=you@example.com ADMIN_PASSWORD=choose-a-long-one stet run --watch

Open http://127.0.0.1:8081, and sign in with that email and password. You're the owner, who can do all that the desk does. These figures are the same on any day.

1. **Add two looms.** Under Workshop, press "Add a loom". Name it Walnut, with a width of 300 and a starting pace of 8000, and press "Add loom". Then add Poplar, with 150 and 5000.
2. **Give yourself a loom.** Under People, choose Walnut in your own row, since only a loom's weaver can log its rows.
3. **Compare the looms.** Under New order, type a width of 100, 400 knots per row and 100 rows, which make 40,000 knots. Walnut is "Soonest", at 5 working days. Poplar needs 8, and says "No weaver".
4. **Place the order.** Press "Choose" on Walnut. Type Heriz as the carpet and Mrs Okafor as the customer, keep the suggested promise, and press "Place order". The page says "Order 101 is in Walnut's queue."
5. **Log a day's work.** Under My loom, type 20 under "Rows woven", and press "Log rows". Heriz now has "32,000 knots to tie", and the Board says that Walnut is "Free in 4 working days".

In a real workshop, invite the desk and the weavers under People, and give each weaver a loom. Nobody can join uninvited, and two people may share a name. `stet run` prints each invitation's link in place of mailing it, and so does a built server if you set SMTP=log.

## Advice for the desk

### When a carpet is already on its loom

Enter its full size under New order, with its **Rows already woven**, and choose the loom that it's on. Its dates go by the rows that are left. Those that it came with count toward its progress, but aren't in the log and don't touch the pace, so don't have a weaver log them.

It never jumps a queue, so it's offered only on looms whose queues are empty. Don't choose another loom because its own isn't offered.
- **If its loom has carpets in its queue,** move or cancel those waiting orders first, and then enter it. Those that you canceled can then be entered again behind it.
- **If the figure or the loom was mistyped,** cancel the order, move or cancel any that are waiting for its loom, and enter it again.

Either way, enter it with every row woven so far, including any that were logged on a canceled order. If it really came with 600 rows and 60 have been logged since, enter 660.

### When a loom is off

For leave, illness or repairs, add time off at the foot of the loom's screen, which Workshop links to. That loom's dates skip those days, and they aren't taken for slowness, even if you enter them up to 30 days afterward. If that would make a carpet late, you're shown it first. Its promise stays as it was, so then agree a new day or move it. Weavers see the dates, but not the reason.

Enter the whole of an absence. A pause of over five working days isn't counted in the pace, so time off that leaves five or fewer of them makes the loom look slower.

### When a loom has stopped

The board and the offers say "Nothing logged for…", and once that's over five working days, the loom is offered last. Canceling or moving its carpets leaves that count as it is, so long as one is left. A queue that becomes empty starts afresh, so a stopped loom can then be "Soonest" again. If it won't be weaving, enter time off or close it to new orders. A stopped loom keeps its dates, so if they stand in the way of moving a carpet off it, enter the time off first.

### When a pace looks wrong

A pace is measured from a loom's last ten logged days, and two things mislead it:
- **A short day counts as a whole one.** After three small mats, an 8,000-knot loom is rated at 500 a day, and its dates are far too late.
- **Rows logged in a lump can count as one day's work,** if they're a carpet's first or follow a pause of over five working days. A weaver who logs every seventh working day is rated at seven times their pace, and the dates are far too early.

Under Workshop, edit the loom and give it a **Fixed pace**. Every date on that loom then goes by it, and it's marked "set by the desk". Ask the weavers to log each day's rows under their own day. The loom's screen goes on showing what the log measures, and once that looks right, clear the field to hand the pace back. It never goes back by itself.

## Limits to know about

- **Logging once a week overrates a pace.** If a loom ties 8,000 knots a day and its weaver logs them each Friday, the third Friday rates it at 10,909, and its dates are too early. Log every day, or fix the pace.
- **A pace doesn't drop at once when one of two weavers leaves.** It comes down only as slower days are logged, so fix the pace until then.
- **A holiday can make carpets late with no question asked,** though time off asks first. Look at the board after you add one.
- **A line of the log can't be corrected after 14 days,** even by the desk. Only today and the 13 days before can be logged or corrected.
- **A carpet's size can't be corrected at all.** Cancel the order and enter it again.
- **A part-woven carpet that's already late can't be given its real promise,** since no promise may be earlier than the estimate. You have to type a later day, and the board then calls it on time.
- **Someone counts as a weaver before they accept their invitation.** Their loom doesn't say "No weaver", though nobody can log on it yet. People marks them "Invited".
- **A sign-in ends after 30 days,** however much it's used. That goes for a board on the wall too.

## What's proved

`stet prove` proves these of the server, for every input. Those that are marked † hold for any change to the saved data, even by code that's added later, and are checked again on every write (src/rules.stet). The others cover the actions that exist today, so a new action needs its own claims. [NOTES.md](NOTES.md) has the exact rules, and how an estimate is worked out.

### The rules of the brief

[SPEC.md](SPEC.md) asks for these.
- **A carpet never goes on a loom narrower than itself,** and no loom is narrowed under an unfinished one. †
- **A carpet never moves once weaving has begun,** which means that rows were logged for it, even if they were taken back, or that it came with some. † Any other moves only once the desk has confirmed that it checked the carpet's loom.
- **Weavers log only their own loom.** † They can't change looms or their fixed paces, who weaves where, the calendar, time off, customers, or anything in an order but its progress. †
- **An order is refused if its queue changed after the estimate was shown,** and so is a move. Any change to the work in a queue puts its earlier estimates out of date. †
- **A new order disturbs no earlier promise.** Placing it changes no other carpet's date or promise, on any loom, and it gets the date that was estimated. The same goes for a move, except that the carpets behind it on its old loom may finish sooner.
- **The desk is offered every loom that can take the carpet,** with its working days and its date, and no other. That's each loom that's open, wide enough and able to finish within 2,500 working days. A part-woven carpet also needs the queue to be empty.

### Orders and promises
- No order is erased, resized or uncanceled, and its first promise stays on record. †
- A carpet that's placed or moved goes to the back of the queue, in a place of its own. † A part-woven one is placed only in an empty queue. †
- One New order form places at most one order. The record of which one is never changed or erased. †
- An order is accepted just when its form is unused, its estimate still stands, and the promise is from the estimated date to three years after. An estimate stands while its queue and its date are unchanged, and its loom can still take the carpet.
- It's saved with the full size and the rows already woven that were estimated. Placing it adds nothing to the log, and changes no loom's pace.
- A move never makes a carpet both late and later than it was. One that keeps a waiting carpet's promise is always accepted, given the confirmation and an estimate that still stands.
- A changed promise is the day that was typed, and no earlier than the carpet's ready date. Moving, canceling, editing or logging an order leaves its promise alone, and editing or logging leaves its place alone too.
- Canceling is refused if the carpet's progress isn't what the desk saw.

### Dates and offers
- A loom's dates come from just the workshop's calendar and its own queue, pace, log and time off.
- Its pace is the fixed one if it has one, and otherwise exactly the one that NOTES.md gives, whatever rows a carpet came with. Editing a loom saves the fixed pace that was typed, or none, and changes no other loom.
- A carpet is ready after the fewest days of weaving that cover the knots left in it and in those ahead of it. Work that's still expected today is taken off first, and none is expected if today is among the loom's last ten logged days.
- The board gets every unfinished carpet, with its ready date, full size and progress. It's marked late just when it will miss its promise or is too far off to date.
- Offers are soonest first, with the narrower loom first in a tie, and stopped looms after the others. A move has the same offers, without the carpet's own loom.
- A request for offers is refused just when the rows already woven leave none to weave.
- A loom counts as stopped just when it has no weaver, or its "Nothing logged for…" is over five working days, counted as src/unlogged.stet describes.
- Canceling or moving a carpet leaves "Nothing logged for…" as it was that day, on every loom that had a carpet and still has one.

### The log
- A carpet's progress is the rows that it came with, which never change, plus the sum of its log. †
- That progress can't change while a carpet ahead is unfinished, or while one behind has rows in its log. †
- A line names whoever last logged it. It's filed under its own carpet and loom, and not for a day before the carpet joined the queue. †
- Logging is for one of the last 14 days, and replaces just the figure that the weaver saw.
- A new line is never for a day before the loom's last line on another carpet, unless a wrong clock dated that one after today.
- A loom's weaver can correct any line of the last 14 days to a figure that fits its carpet. The exceptions are a carpet that was canceled, is too wide for the loom by now, or has an unfinished one ahead or one with logged rows behind.

### Time off and the calendar
- No ready date on the board or in an offer, and no suggested promise, falls in that loom's time off.
- "Ready in", "Free in" and an offer's limit of 2,500 count the workshop's working days, including those that the loom is off. An offer says rightly how many of them it's off.
- Time off is added, changed or removed only if the desk has confirmed every on-time carpet that this makes late, with its promise and its new date, and no other carpet.
- A change to time off leaves every order as it was, and every other loom's dates.
- A holiday is accepted just when its dates are within the limits that NOTES.md gives.
- A new working week counts from today, and turns no earlier day into a working day or a day off.

### What weavers can learn
- Neither who a customer is nor why a loom is off makes any difference to what a weaver gets for the board, a loom, an order or their own account, even in a refusal. The customer makes none to logging rows either.
- A carpet's name and notes, which weavers do see, are saved just as they were typed, with nothing from the customer's fields.
- One function alone can read a saved customer, and one a reason. Only three of the server's calls reach each.

### Where the proofs stop
- They don't cover the page. So it's only tested that the page sends back the estimate or the figure that was on the screen, and knows a second press for the same form.
- They go by the calendar as it's saved. That a holiday, a new week or a changed spell of time off is saved as it was typed is only tested.
- They say nothing of speed, or of a call that panics. They trust the store for what's saved, and the server for who is calling and what day it is.
- A date is no better than the log or the fixed pace behind it, and a confirmation is only the desk's word.

## What's checked as it runs

That only the desk sets someone else's name is checked on every write, and not proved. That a carpet's progress is never more than its size is checked whenever an order is made or changed. Rows that another release saved are checked at the start, for widths, places, and the log's filing and sums.

## What's only tested

src/weeks.tests plays weeks of drawn orders, some of them part woven, and of moves, promises, cancellations, corrections, holidays, time off, rebuilt looms, fixed paces and crashes, against both the server and the plain model in src/model.tests. They have to accept the same requests and show the same queues, paces and dates. That's the main check on these:
- A fair new line of the log, cancellation or changed promise is accepted, and so is a late carpet's move. So is time off with the right list, which is the one that the desk is shown.
- "Nothing logged for…" goes on growing after a carpet was canceled or moved, and starts afresh once a queue has been empty.
- "Off until" gives the right day, an offer gives the right wait, and the right spells of time off are listed.
- The dates and progress in the order book and on an order's screen are right. So are the suggested promise, the measured pace that's shown beside a fixed one, and the knots of the last seven days.

Tests alone cover the rest, and they include races, lost replies, crashes and screens that are out of date:
- They are the only check on the page, including the example above, the "Soonest" badge, the direction of a phone number and the typing that's kept.
- They check a loom's own screen, the reason that's given for ruling a loom out, and the workshop's time zone.
- They try the refusals of a loom's name, of the dates of time off, and of a negative or fractional number of rows already woven.
- They go through signing in, invitations and roles, and check that a weaver can't call the desk's exports or learn an email address.

## Working on the code

`stet test` runs the tests, which need Node 22.15 or later and Chromium. Start reading at src/state.stet, src/rules.stet, src/plan.stet and src/forecast.stet. The page is in site/src/, and [AGENTS.md](AGENTS.md) says what to keep in mind when you change something.

The tables are extra/data_table, and the dialogs, menus, toasts and tooltips are Stet's widgets. We left extra/sortable, since a queue is never put in another order, and the combobox, since a workshop's looms fit a plain select. The carpets that time off would make late are in an AlertDialog, since `dialog.confirm` can't draw a list. Stet has no part for charts, so the timeline and the bars are drawn here.

## Putting it online
Stet's pages are experimental, and `stet doc KNOWN.pages` lists their known bugs.

For a hosting service, run `stet release --verify --target x86_64-linux-gnu` and then `stet deploy docker`, which adds a Dockerfile and out/backup. Ship everything in out/, and give it these settings. `stet doc DEPLOY BACKUPS` has the rest.
- TZ is the workshop's time zone, such as Asia/Tehran, which decides when a day ends. Without it the machine's zone is used.
- HOST=0.0.0.0 serves other machines, and PORT is 8080 by default. HOSTS lists the names that people call it by, separated by commas, such as notes.example.com or a router's nas.lan or nas.fritz.box. The server refuses any other, apart from an address or a local name such as localhost.
- STET_BEHIND_PROXY=https says that a proxy in front of it handles TLS. With no proxy, as on a local network, set it to `none`. Passwords and cookies then travel unencrypted.
- DATA is the folder that it saves in, which has to be on a disk that lasts. After the first start, set DATA_THERE=1, so that it won't start empty if that disk is missing. Back it up with `out/backup --from FOLDER --to NEW_FOLDER`, and never with cp.
- ADMIN_EMAIL and ADMIN_PASSWORD add an owner. Use an address that's yours, since its mail can reset the password. If no owner can sign in, a new address adds another. Owners can demote or disable each other.
- SMTP is the mail relay's HOST:PORT, and SMTP_LOGIN is user:password@HOST if it needs a login. MAIL_FROM is the sender's address, and SITE_URL is where a mail's links lead.
