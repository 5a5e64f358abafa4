# Knots Still to Tie

A board for a carpet workshop. It measures work in knots, so that fine and coarse carpets can be compared, and shows which loom can finish a new order soonest without disturbing earlier promises.

- **The order desk** types a carpet's width, knots per row and rows, sees the working days on every loom that's wide enough, and places the order. It also keeps the looms, the holidays and the order book, and can move a carpet that hasn't begun.
- **Weavers** log each day's rows on their own loom, from a phone. Those rows set the loom's pace.
- **Everyone** sees each loom's queue along the calendar, and which promises are running late.

[NOTES.md](NOTES.md) has the rules, how an estimate is worked out, and the open questions.

## Starting it

    ADMIN_EMAIL=you@example.com ADMIN_PASSWORD=choose-a-long-one stet run --watch

Open http://127.0.0.1:8081 and sign in with those, as the owner. Add looms under Workshop. Under People, invite the desk and the weavers, and give each weaver a loom. Nobody can join uninvited. `stet run` prints each invitation's link in place of mailing it, and so does a built server if you set SMTP=log. To try logging rows by yourself, give yourself a loom.

`stet test` runs the tests, which need Node 22.15 or later and Chromium, and `stet prove` proves the claims. Start reading at src/state.stet, src/rules.stet and src/forecast.stet. The page is in site/src/.

## What's proved

These hold for every mutation, and are checked again on every write (src/rules.stet):
- No unfinished carpet is put on a loom narrower than itself, and no loom is narrowed under one.
- A carpet never changes its loom or its place once weaving has begun.
- Only someone who has been given a loom changes its log or its carpets' progress.
- A carpet's progress is the sum of its log. It can't change while one ahead is unfinished, or once one behind has begun.
- A carpet that joins a queue gets a later place than any before. No order is erased, resized or uncanceled.
- Weavers can't change looms, who weaves where, the calendar, customers, or anything in an order but its progress.
- Any change to the work in a queue gives that queue a new revision.

These are proved of single functions:
- An order is placed or moved only on an estimate with the queue's present revision, and doing so changes no other order. A new order isn't promised for a day before that estimate's.
- Given a loom's pace and the knots in its queue, the forecast is the fewest whole days that cover them. Adding a carpet at the back changes no earlier carpet's days, and it gets the days that were estimated.
- A measured pace is no faster than the average of the days that it's given, unless that's under one knot. Counting working days ahead never ends on a day off.
- Only one function can read a saved customer, and it gives a weaver nothing.

## What's only tested

That the right queue, log and calendar are fed to those functions, the exact pace and dates, the ranking of the looms, the checks on a changed promise or a move's date, and that a fair request is accepted. So is everything on the page, signing in, and that no reply gives a customer away. The tests include races, lost replies, crashes and screens that are out of date. A forecast is no better than the log behind it.

## Ready-made parts

The tables are extra/data_table, and the dialogs, menus, toasts and tooltips are Stet's widgets. We left extra/sortable, since a queue is never put in another order, and the combobox, since a workshop's looms fit a plain select. Stet has no part for charts, so the timeline and the bars are drawn here.

## Putting it online
Stet's pages are experimental, and `stet doc KNOWN.pages` lists their known bugs.

For a hosting service, run `stet release --verify --target x86_64-linux-gnu` and then `stet deploy docker`, which adds a Dockerfile and out/backup. Ship everything in out/, and give it these settings. `stet doc DEPLOY BACKUPS` has the rest.
- TZ is the workshop's time zone, such as Asia/Tehran, which decides when a day ends. Without it the machine's zone is used.
- HOST=0.0.0.0 serves other machines, and PORT is 8080 by default. HOSTS lists the names that people call it by, separated by commas, such as notes.example.com or a router's nas.lan or nas.fritz.box. The server refuses any other, apart from an address or a local name such as localhost.
- STET_BEHIND_PROXY=https says that a proxy in front of it handles TLS. With no proxy, as on a local network, set it to `none`. Passwords and cookies then travel unencrypted.
- DATA is the folder that it saves in, which has to be on a disk that lasts. After the first start, set DATA_THERE=1, so that it won't start empty if that disk is missing. Back it up with `out/backup --from FOLDER --to NEW_FOLDER`, and never with cp.
- ADMIN_EMAIL and ADMIN_PASSWORD add an owner. Use an address that's yours, since its mail can reset the password. If no owner can sign in, a new address adds another. Owners can demote or disable each other.
- SMTP is the mail relay's HOST:PORT, and SMTP_LOGIN is user:password@HOST if it needs a login. MAIL_FROM is the sender's address, and SITE_URL is where a mail's links lead.
