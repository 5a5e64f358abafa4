# Reviews

## January 9, 2027, at a59a70b

**Tried on the page, in scenes:** odd text in "Rows already woven", a typed promise while the queue changes, lost, late and repeated requests on a carpet's last rows, a phone left open or offline overnight, a sign-in that ends, a demoted clerk, inviting someone twice, other languages and zones, and made-up addresses.

**Tried on the built server:** a stranger, a call from another site, 16 callers at once on one estimate, one form and one day's rows, the largest carpet, and a kill and restart. With 40 looms, 3,000 open orders, 100 holidays and 800 spells, the board took 0.8 s. Nothing was lost, doubled or shown to the wrong person.

The cases below start on Monday, March 1, 2027, with TICKET.md's looms and weavers. Sizes are width, knots per row and rows.

### Bug: canceling or moving a stopped loom's front carpet clears its warning, and it becomes "Soonest"

- **Input.** Place Heriz (100, 400, 200) on Walnut, and log nothing. On March 17, place Kilim (100, 400, 20) behind it. Walnut says "Nothing logged for 11 working days", and is listed last. Cancel Heriz, and estimate (100, 400, 100).
- **Right answer.** Walnut still has that warning, comes after Poplar, and isn't "Soonest". NOTES.md counts "the working days up to yesterday on which it had a carpet and logged nothing". Walnut has had a carpet throughout, and still hasn't logged a row.
- **What it did.** The warning left the board and the offer. Walnut came first as "Soonest", ready March 25, above Poplar's March 29. Moving Heriz to Poplar clears the count too, and that's just what a desk would do about a stopped loom. src/model.tests counts as the server does, so the drawn weeks can't notice.

### For the owner to decide

Each was seen, and none breaks a written rule.

1. **A part-woven carpet entered behind a waiting order** (NOTES.md's open question). Place Kilim (100, 400, 100) on Walnut, and then Heriz (200, 400, 1,000) with 600 woven. Kilim shows as on time for March 8, though Heriz needs the loom until March 29. The weaver's form is for Kilim, and Heriz's rows are refused.
2. **A part-woven carpet that's already late can't be given its real promise.** That Heriz alone, promised for March 15, is refused as "before the carpet can be finished". The desk has to type a later day, and the board then calls it on time.
3. **Canceling and entering again leaves the logged rows behind,** which README.md doesn't say. Enter Heriz with 60 woven in place of 600, log 20 rows on each of March 1 to 3, and enter it again with 600. It has 600 rows, and not 660. The earlier days can't be logged again, and logging the 60 under today doubles the pace to 16,000. Only entering 660 comes out right.
4. **The pace misleads without a warning,** as README.md says. Logging 140 rows of 400 knots every seventh working day rates an 8,000-knot loom at 56,000. After three small mats it's 500. One day of time off in a pause of six took it from 8,000 to 3,555.
5. **A holiday makes carpets late with no question asked,** though time off asks. A holiday of March 2 to 5 took a carpet promised for March 10 to March 12.
6. **A slip in the log is permanent after 14 days,** and the desk can't mend it either. With 52 logged for 25, the carpet will be "Finished" 27 rows early.
7. **A loom is "Free now" on the weekend between two spells.** Idle Walnut is off March 25 to 26 and March 29 to 31. On Friday it says "Off until Mar 31", and on Saturday that it "can start a carpet straight away".
