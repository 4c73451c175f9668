# Notes

## Open questions
None.

## What must always hold
1. Adding a faultless order never lowers my score, today or on any day of my forecast.
2. An exempt order never counts against me or anyone else, and adding one changes no score or pace in any forecast.
3. If I'm told that N good orders earn the next badge, then N added today earn it, and N − 1 don't.
4. I have a badge exactly when my fraction reaches its bar. Rounding never gives or takes one.
5. Every point that I lost is put down to a named order, and no other order is blamed.
6. If I'm told that shipping my first N faults on time would have reached a badge, it would, and N − 1 wouldn't.
7. A handful of orders can't win a badge.
8. My orders are classified just as the old system classifies them.
9. No order is judged by a guess at the hour when it was placed.
10. Both my letters name every recent order whose shipping or cancelling is passed over, and every order whose year needs checking. The owner has confirmed that `--max-ids` gives way to this.
11. If what a forecast supposes comes true, `explain` gives me its points and badge on each later day that it can score, and the badge changes on no day that the table omits. If I ship before a "Ship by" day, my score is never below the forecast's.
12. Each of a forecast's two stated paces does what it says, as does any higher pace, and no lower one does.
13. `--max-ids` changes no score, badge, number of good orders or pace. The ids that a line shows, and the number that it says are left, add up to all of that line's orders.

## Other rules that a user would notice
These are the ones that neither SPEC.md nor README.md gives.

### Deadlines and scores
- An order is due by the end of the working day after work can begin. That's the day it's placed, if that's a working day and it's before 15:00, and otherwise the next working day. Working days are Monday to Friday, less national holidays and feasts.
- An unshipped order is late as soon as its last day has passed, even if the buyer then cancels it. One that the buyer cancels after shipping is judged by its shipping. A seller's cancellation counts even after shipping.
- The owner has decided that any courier failure excuses any fault, even a cancellation before shipping, and that a prompt order keeps its credit. A courier's failure has no date, so it always applies.
- An order's age counts calendar days from the day it was placed. Orders placed after the day are left out, and every command says how many.
- The good orders that earn a badge are placed and shipped on the day, whether or not it's a working day. Their number holds for that day alone, since orders age and fall due overnight.

### Years of feasts
- If a recent order's deadline falls in a year whose feast days aren't known, the run is refused. A new order needs such a year from 15:00 on the last working day but one of the last year in `FEASTS`, and on any day outside its years. The owner has decided that a badge is still promised then.
- To add a year, add it to `FEASTS` in legacy/seller_rating.py, and its days to `FEAST_DAYS` in test/plain_rules.py, leaving no gap between the years. Nothing else has to change. `FEASTS` holds one of each feast for a year, which won't do for 2033, with its two Ramazan Bayramı.
- A forecast needs only the feast days that `explain` needs today, so it may run into a year that `explain` can't score.

### The file
- One bad row refuses the whole file, and the message gives the line where the row starts. A row is bad if it has the wrong number of cells, an event before its order was placed, half of a cancellation, a cell that its column doesn't allow, or an id that its seller has already used. That holds whatever the order's age. Two sellers may share an id.
- Blank lines and rows whose cells are all blank are ignored, even above the header. Extra columns may have any names, but a column that matters can't be given twice.
- The separator is whichever of comma, semicolon, tab and bar finds the columns in the header. `courier_failed` may also be true or false, y or n, t or f, on or off, or 1 or 0, in either case.
- An hour with no minutes counts as a time, and a written `00:00` is midnight.
- A shipping with no time comes after a buyer's cancellation that has a time on the same day, so that order counts as cancelled before shipping. If neither has a time, the shipping comes first.
- Spaces of any kind and line breaks around a cell are dropped, and an accented letter is the same whether it's written as one character or two. `--seller` is read in the same way. Ids that differ by capitals or inner spaces are different.
- These invisible characters are dropped from an id, wherever they stand, before it's checked, ordered or printed: U+00AD, U+200B to U+200F, U+202A to U+202E, U+2060 to U+206F and U+FEFF. An id that has only those is a blank id, and refuses the file, even if the rest of its row is blank.

### The reports
- Sellers are listed by score, best first, and then by the bytes of their names. Faults are listed costliest first, then newest first, and then by id. The ids on a line are listed by their bytes.
- Fractions aren't reduced, so that both numbers can be traced to orders.
- An order is reported as passed over once, even if both of its events are after the day, and even if it's exempt or its points wouldn't change.
- An order's year needs checking if it has a shipping or cancelling that's dated both 0 to 89 days before the day, and 365 or more days after its placing. That changes no score.
- A line that `--max-ids` shortens gives its first ids, and then says how many more there are, as in "A1, A10 and 3 more". Nothing else is shortened, so tables keep all their rows, and "With all of that late" covers every order that isn't due yet.

### The forecast
- `forecast` reads the file, chooses the sellers and fails as `explain` does. The owner has decided that a last day after 9999-12-31 is refused, as a wrong `--days`.
- Its table has today, each day whose badge differs from the day before's, and the last day, each once.
- It supposes that by the k-th day after today, k × pace / 30 new orders, rounded down, have been placed in all, on days off too, and that each is shipped on the day it's placed. A seller's own pace is their count of orders, 0 to 29 days old, that are shipped on time or not due yet.
- An order that isn't due yet counts as good from its "Ship by" day, or from tomorrow if that's today, and for nothing before. Every other order keeps today's outcome and exemption, and all orders age as usual. Whatever the file dates after today never happens.
- An order that isn't due yet isn't exempt, even if its courier failed, so a forecast treats it as any other. It's exempt only in "With all of that late", which scores today with those orders late.
- The pace that keeps a badge is the least at which no day of the forecast has a lower badge than today's. A seller with no badge isn't given one. The pace for the next badge is the least at which the last day has that badge or better, whatever happens on the way.
- Those two paces don't depend on `--pace`, and may be 0. They, and a seller's own pace, may be above the limit of `--pace`.
