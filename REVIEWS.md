# Reviews

## 2027-01-07, of commit 8467890
One bug was found, in what a letter tells a seller. No score, badge, number of good orders or pace was wrong.

### Bug: a seller whose faults cost them the badge is told that they didn't
**Input.** The project's own example:

    seller-badges explain examples/orders.csv --today 2027-01-06 --seller 'Yıldız Halı'

**What it did.** Under this seller's two late orders, S-1058 and S-1005, it says:

    Even with no faults, you would have too few recent orders for bronze.

**The right answer** is that those faults did cost them bronze, and that they have enough orders. Set each one's `shipped_at` to 17:00 on the day it was placed, so that the same 13 orders have no faults, and the program itself says "You have bronze, with a score of 27/33 (81.8%)". SPEC.md says that a letter names the orders that held the seller back, and this one names them and then denies it.

It gets worse with more faults. Take 100 rows like this one, with different ids, on the same `--today`:

    L1,Ege,2026-12-21 10:00,2026-12-25 12:00,,,

That seller gets the same sentence. But README.md says "With no faults, it takes 8 fresh orders to reach bronze", and with those 100 shipped on 2026-12-21 the program gives gold, 300/306. The smallest such case with fresh orders is 7 good and 1 late.

The sentence is true if "no faults" means that the faulty orders were never placed, but a seller wouldn't read it so. In the owner's cases it's true on either reading, so they don't settle this.

### For the owner to decide
Each was tried. The first three are gaps that README.md or NOTES.md already names.
- **`--max-ids` doesn't shorten the "Passed over" line,** though its ticket says "each line". With `--max-ids 2`, one forecast has "Ship by 2027-01-07: P0, P1 and 3 more", and then passes over "P0, P1, P2, P3, P4". Scoring an earlier day makes that line long for any large seller. This is NOTES.md's open question.
- **Two stray quotes in an extra column hide orders, with exit code 0.** With three rows whose notes are `"Lale apt`, `x` and `TV 32"`, only the first is scored, and the second's late order is gone. Two ditto marks do the same.
- **Gaps that the owner has accepted** are as described, and can still cost or give a badge. `Ege` with and without a zero-width space makes two rows that look the same. An order is due on 28 October, which is a half day. A courier's failure excuses a seller's cancellation before shipping. One exempt order that's placed on 2030-12-31 refuses that day's run for every seller.
- **Last year's number in `placed_at` erases a fault.** `A,Ege,2026-01-04 10:00,,2027-01-04 12:00,seller,` is a likely slip in January. It counts as "90 or more days old", the letter says "No order held you back", and `compare` says nothing. Should an old order with a recent shipping or cancelling be reported, as dates in the future are?
- **A file that's cut inside its last cell can be accepted.** If the cut takes off a final `yes`, that exempt order counts as late. Only the missing line break shows it, and a valid CSV file may lack one too.
- **An id that holds a comma is counted as one, but reads as two.** The ids `A, B`, `C` and `D` with `--max-ids 1` give "A, B and 2 more".

### What was tried
- The owner's 24 cases, which all pass.
- 750 random sellers on 25 days, against a model written for this review: each forecast's rows, both paces, the deadlines, the exempt ids, `--max-ids` and the promised orders. The ages, the 15:00 cutoff and `--days` were drawn at their edges.
- About 45 ways to write a time, and odd values of `--today`, `--max-ids` and `--seller`. `24:00` is read as the next day's midnight, so a shipping at 24:00 on the day it's due is late.
- Files with a byte-order mark, other line endings, UTF-16, odd quotes, control characters or the same content twice. Files that are empty, cut short, linked or piped, and the program's own output as input.
- Large files, run side by side: `explain` on 2 million orders of one seller (78 s), `compare` on 5 million (160 s), and a 90-day `forecast` for 500,000 sellers (42 s).
- The feast dates weren't checked, as there's no official calendar here.
