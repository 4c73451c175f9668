# Reviews

## 2027-01-07, of commit 8467890
One bug was found, in what a letter tells a seller. No score, badge, number of good orders or pace was wrong.

### Bug: a seller whose faults cost them the badge is told that they didn't
**Input.** The project's own example:

    seller-badges explain examples/orders.csv --today 2027-01-06 --seller 'Yıldız Halı'

**What it did.** Under this seller's two late orders, S-1058 and S-1005, it says:

    Even with no faults, you would have too few recent orders for bronze.

**The right answer** is that those faults did cost them bronze, and that they have enough orders. Set each one's `shipped_at` to 17:00 on the day it was placed, so that the same 13 orders have no faults, and the program itself says "You have bronze, with a score of 27/33 (81.8%)". SPEC.md says that a letter names the orders that held the seller back, and this one names them and then denies it.

It gets worse with more faults. Take 100 rows like this one, with different ids, on the same `--today`:

    L1,Ege,2026-12-21 10:00,2026-12-25 12:00,,,

That seller gets the same sentence. But README.md says "With no faults, it takes 8 fresh orders to reach bronze", and with those 100 shipped on 2026-12-21 the program gives gold, 300/306. The smallest such case with fresh orders is 7 good and 1 late.

The sentence is true if "no faults" means that the faulty orders were never placed, but a seller wouldn't read it so. In the owner's cases it's true on either reading, so they don't settle this.

### For the owner to decide
Each was tried. The first three are gaps that README.md or NOTES.md already names.
- **`--max-ids` doesn't shorten the "Passed over" line,** though its ticket says "each line". With `--max-ids 2`, one forecast has "Ship by 2027-01-07: P0, P1 and 3 more", and then passes over "P0, P1, P2, P3, P4". Scoring an earlier day makes that line long for any large seller. This is NOTES.md's open question.
- **Two stray quotes in an extra column hide orders, with exit code 0.** With three rows whose notes are `"Lale apt`, `x` and `TV 32"`, only the first is scored, and the second's late order is gone. Two ditto marks do the same.
- **Gaps that the owner has accepted** are as described, and can still cost or give a badge. `Ege` with and without a zero-width space makes two rows that look the same. An order is due on 28 October, which is a half day. A courier's failure excuses a seller's cancellation before shipping. One exempt order that's placed on 2030-12-31 refuses that day's run for every seller.
- **Last year's number in `placed_at` erases a fault.** `A,Ege,2026-01-04 10:00,,2027-01-04 12:00,seller,` is a likely slip in January. It counts as "90 or more days old", the letter says "No order held you back", and `compare` says nothing. Should an old order with a recent shipping or cancelling be reported, as dates in the future are?
- **A file that's cut inside its last cell can be accepted.** If the cut takes off a final `yes`, that exempt order counts as late. Only the missing line break shows it, and a valid CSV file may lack one too.
- **An id that holds a comma is counted as one, but reads as two.** The ids `A, B`, `C` and `D` with `--max-ids 1` give "A, B and 2 more".

### What was tried
- The owner's 24 cases, which all pass.
- 750 random sellers on 25 days, against a model written for this review: each forecast's rows, both paces, the deadlines, the exempt ids, `--max-ids` and the promised orders. The ages, the 15:00 cutoff and `--days` were drawn at their edges.
- About 45 ways to write a time, and odd values of `--today`, `--max-ids` and `--seller`. `24:00` is read as the next day's midnight, so a shipping at 24:00 on the day it's due is late.
- Files with a byte-order mark, other line endings, UTF-16, odd quotes, control characters or the same content twice. Files that are empty, cut short, linked or piped, and the program's own output as input.
- Large files, run side by side: `explain` on 2 million orders of one seller (78 s), `compare` on 5 million (160 s), and a 90-day `forecast` for 500,000 sellers (42 s).
- The feast dates weren't checked, as there's no official calendar here.

## 2027-01-07, a second review, of commit 2c54b9b
No new bug was found. The code hasn't changed since the review above, so its bug and its questions are still open.

### For the owner to decide
Each was tried. The first matters most.

**A seller who ships by the forecast's "Ship by" day can lose a badge that the letter says is kept.** Take 8 rows like the first of these and 3 like the second, with different ids:

    G0,Ege,2026-04-27 10:00,2026-04-27 16:00,,,
    P0,Ege,2026-05-26 10:00,,,,

`forecast --today 2026-05-26 --days 7 --pace 0` shows bronze throughout, and says:

    Ship by 2026-06-01: P0, P1, P2.
    ...
    Keeping bronze on every day takes 0 good orders per 30 days.

Now ship those three at 10:00 on 1 June, which is in time, and the first working day after Kurban Bayramı. `explain` gives no badge, 16/22, on all five days from 27 to 31 May. A plain weekend does the same for two days, with the orders placed on 2026-12-10 and 2027-01-08.

This isn't listed as a bug, since the forecast's ticket says that such orders "count as good from tomorrow". But that comes true only if they're shipped by tomorrow, even on a day off, and neither the letter nor README.md says so. Rule 10 in NOTES.md is false if "shipped in time" means by the day that the letter gives. test/model.py ships them by tomorrow, so it doesn't meet this case. Should they count from their deadline, or should the letter say to ship them by tomorrow?

The others are smaller:
- **An invisible character in an id lets an order count twice.** Seven good orders, and one of them again with U+200E after its id, win bronze. Without the mark, the file is refused for the repeat. A repeated fault is listed twice, under ids that look the same. NOTES.md says that ids are told apart by their exact text, but the owner's answer covers only sellers' names.
- **A shipping with no time can lose its credit, and the letter doesn't name the order.** Beside seven good orders, `A,Ege,2026-12-21 10:00,2026-12-21,2026-12-21 23:00,buyer,` gives no badge, as it counts as cancelled before shipping. With the shipping at 16:00, it gives bronze. NOTES.md has this rule.
- **The old score rounds a half to the even side,** which README.md and NOTES.md don't say. So 189 of 200 on time (94.5%) is 94% and silver, though 89.5% and 79.5% are rounded up to their bars. That seller's change is shown as "same", and would be "down" if halves went up. The tests expect this rounding.
- **Adding 2031 takes more than NOTES.md says.** In a scratch copy with that year in `FEASTS`, `stet build` gave a program that uses the new days, but `stet release` failed at src/old_system.tests:49. That test takes 2031 as its unknown year, as do others in src/main.tests, src/standing.tests and test/legacy.py.
- **README.md's 1.2 GB for two million orders depends on how they're spread.** Counting the Python process, they took 0.8 GB among 1,000 sellers, and 3.1 GB as one seller's.

### What was tried
All on the program that `stet release` builds.
- `compare` and `explain` against a model written for this review, with 2,400 sellers and 63,646 orders on 60 days from 2024 to 2030, most of them near a holiday. It checked the old scores and badges, the new ones, the changes, the ranking, each fault's row, and the exempt and passed-over ids. Shippings and cancellings were drawn around the deadline and the day, with ties and bare dates, in files with each of the four separators. Nothing differed.
- Week dates, days of the year, zone tags, long fractions, leap seconds, the years 0 and 9999, and a database's ways to write "no date". A second of 60 runs on into the next minute, so a shipping at 23:59:60 on the day it's due is late.
- Spaces outside a cell's quotes, a lone quote inside a cell, and Excel's `sep=` line. Each refuses the file. With only a header, `explain` and `forecast` print nothing and exit with 0.
- Running through a link, from a moved folder, with no environment, in other time zones, and with another `seller_rating.py` in the current folder and on `PYTHONPATH`. None changed the answer. If an option is given twice, the last one counts.
- Four runs at once, a file that's overwritten during a run, a slow reader, and closed standard streams. The answers were right, and closed output exits with 3. Killing the Python process gives exit code 101 and no scores, and killing the command leaves no process behind.
- Five million blank rows, 16,384 columns, a name with 400,000 accents, and a name of 5,000 letters among 50,000 sellers, each in under 3 s. A 90-day forecast of a million orders that aren't due yet took about 25 s, at the lowest pace and at the highest.
- The feast dates still haven't been checked.
