# Reviews

## January 9, 2027, at a59a70b

**Tried on the page, in scenes:** odd text in "Rows already woven", a typed promise while the queue changes, lost, late and repeated requests on a carpet's last rows, a phone left open or offline overnight, a sign-in that ends, a demoted clerk, inviting someone twice, other languages and zones, and made-up addresses.

**Tried on the built server:** a stranger, a call from another site, 16 callers at once on one estimate, one form and one day's rows, the largest carpet, and a kill and restart. With 40 looms, 3,000 open orders, 100 holidays and 800 spells, the board took 0.8 s. Nothing was lost, doubled or shown to the wrong person.

The cases below start on Monday, March 1, 2027, with TICKET.md's looms and weavers. Sizes are width, knots per row and rows.

### Bug: canceling or moving a stopped loom's front carpet clears its warning, and it becomes "Soonest"

- **Input.** Place Heriz (100, 400, 200) on Walnut, and log nothing. On March 17, place Kilim (100, 400, 20) behind it. Walnut says "Nothing logged for 11 working days", and is listed last. Cancel Heriz, and estimate (100, 400, 100).
- **Right answer.** Walnut still has that warning, comes after Poplar, and isn't "Soonest". NOTES.md counts "the working days up to yesterday on which it had a carpet and logged nothing". Walnut has had a carpet throughout, and still hasn't logged a row.
- **What it did.** The warning left the board and the offer. Walnut came first as "Soonest", ready March 25, above Poplar's March 29. Moving Heriz to Poplar clears the count too, and that's just what a desk would do about a stopped loom. src/model.tests counts as the server does, so the drawn weeks can't notice.

### For the owner to decide

Each was seen, and none breaks a written rule.

1. **A part-woven carpet entered behind a waiting order** (NOTES.md's open question). Place Kilim (100, 400, 100) on Walnut, and then Heriz (200, 400, 1,000) with 600 woven. Kilim shows as on time for March 8, though Heriz needs the loom until March 29. The weaver's form is for Kilim, and Heriz's rows are refused.
2. **A part-woven carpet that's already late can't be given its real promise.** That Heriz alone, promised for March 15, is refused as "before the carpet can be finished". The desk has to type a later day, and the board then calls it on time.
3. **Canceling and entering again leaves the logged rows behind,** which README.md doesn't say. Enter Heriz with 60 woven in place of 600, log 20 rows on each of March 1 to 3, and enter it again with 600. It has 600 rows, and not 660. The earlier days can't be logged again, and logging the 60 under today doubles the pace to 16,000. Only entering 660 comes out right.
4. **The pace misleads without a warning,** as README.md says. Logging 140 rows of 400 knots every seventh working day rates an 8,000-knot loom at 56,000. After three small mats it's 500. One day of time off in a pause of six took it from 8,000 to 3,555.
5. **A holiday makes carpets late with no question asked,** though time off asks. A holiday of March 2 to 5 took a carpet promised for March 10 to March 12.
6. **A slip in the log is permanent after 14 days,** and the desk can't mend it either. With 52 logged for 25, the carpet will be "Finished" 27 rows early.
7. **A loom is "Free now" on the weekend between two spells.** Idle Walnut is off March 25 to 26 and March 29 to 31. On Friday it says "Off until Mar 31", and on Saturday that it "can start a carpet straight away".

## January 9, 2027, a second review, at 570a46d

This one looked where the first didn't. No code has changed between them, so the bug above is still open.

**Tried on the page, in scenes and pictures:** right-to-left and very long text, searching and sorting the order book, a reload or Back in mid-form, and a wall board through an outage. Two people edited one week, loom, promise or day's rows. A carpet was canceled, and a weaver given another loom, while that weaver typed. A weaver signed in over the desk's ended session. An owner's invitation was sent again and withdrawn, by an owner and by the desk, and ADMIN_EMAIL was changed.

**Tried on the built server:** an upgrade from the first version's data (4b431a5) kept the order book as it was. It refused to start, and said why, on a journal that was cut short or missing, a folder in use, a missing disk and a misspelled TZ. So did the first version on today's data. The pages that it draws for a weaver had no customer or email address in them. With 1,500 past orders on one loom, the board, the book and the loom each answered within 20 ms.

The cases start as the first review's do.

### Bug: a customer's phone number is shown backward if their name is in Persian

- **Input.** Place (100, 400, 100) on Walnut, with `علی رضایی` as the customer.
  Type `0912 345 6789` under "Phone or email", and look at the order's screen.
- **Right answer.** The number reads as it was typed. The desk calls the customer from this screen, and README.md's own example is a workshop in Tehran.
- **What it did.** It showed `6789 345 0912`, which still looks like a phone number. `+98 912-345-6789` was shown as `6789-345-912 98+`. It takes `tab.screenshot` or a browser to see it, since it's only the drawing that's wrong.

### Bug, slight: "Free in" goes past the limit of 2,500 working days

- **Input.** Place Heriz (100, 400, 100) on Walnut, and fix Walnut's pace at 8, as a slip for 8,000.
- **Right answer.** No count is given for the loom, as none is for Heriz. NOTES.md says that nothing is projected more than 2,500 working days ahead.
- **What it did.** The board said "Free in 5,000 working days", above Heriz's "Years away".

### For the owner to decide

Each was seen, and follows NOTES.md or isn't covered by it. The numbers go on from the first review's.

8. **A carpet that's second in its queue moves with no question, even on the day that the board expects it to be woven.** SPEC.md says that none moves once weaving has begun. Place Heriz (100, 400, 5) and then Kilim (100, 400, 15) on Walnut, with Kilim promised for March 10. On the afternoon of March 2, before the day is logged, both are to be ready that day. One click moved Kilim to Poplar, with no warning, and Walnut's weaver was then refused its 15 rows.
9. **Logging once a week makes the dates too early, by more than a promise spares.** Place Heriz (100, 400, 3,000) on Walnut, and log 100 rows each Friday, which is just 8,000 knots a day. The third Friday took the pace to 10,909, and Heriz from September 24 to August 6. From the tenth it stays at 8,695, even once the carpet's first line is no longer counted. README.md warns only of a lump that's a carpet's first or follows a pause of over five days.
10. **Someone who has never accepted their invitation counts as a weaver.** Make a mistyped address Walnut's only weaver. Ten days later, when the link has expired, idle Walnut is "Soonest" with no warning, though nobody can log on it.
11. **A loom keeps its dates when one of its two weavers leaves.** After ten days at 8,000, disabling one left the pace and "Free in 40 working days" as they were, with no hint to fix the pace.
12. **A weaver can put a colleague's name on their own lines.** When Wes renamed himself Will, all ten of his earlier lines were shown as logged by Will, who shares his loom.
13. **A holiday with a mistyped future year is accepted,** such as 2072 for 2027, so no date skips the real one. Time off and promises refuse that slip.
14. **A long email address doesn't wrap on an order's screen.** One of 67 characters made a phone scroll sideways.
