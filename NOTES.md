# Notes

## Open questions
None.

## The owner's answers
- **The weights, the caution and the bars stand.**
- **Any courier failure excuses any fault,** a cancellation before shipping too. A prompt order keeps its credit.
- **The feast dates stand,** though they're unchecked. Eves, and days that the government adds, count as working days.
- **A badge is still promised at the calendar's end,** and a run that needs an unknown year is refused. A new order needs one from 15:00 on the last working day but one of the last year in `FEASTS`, and on any day outside its years.
- **Names that differ by capitals, inner spaces or invisible characters remain different sellers.** `seller` may hold an id instead.
- **A forecast that would end after 9999-12-31 is refused,** as a wrong `--days`.
- **Rule 9 stands,** so `--max-ids` never shortens the "Passed over" line.

## What must always hold
1. Adding a faultless order never lowers my score.
2. An exempt order never counts against me, or against anyone else.
3. If I'm told that N good orders earn the next badge, then N added today earn it, and N − 1 don't.
4. I have a badge exactly when my fraction reaches its bar. Rounding never gives or takes one.
5. Every point that I lost is put down to a named order, and no other order is blamed.
6. A handful of orders can't win a badge.
7. My orders are classified just as the old system classifies them.
8. No order is judged by a guess at the hour when it was placed.
9. If a shipping or cancelling of my recent orders is passed over, my letter names that order.
10. If what a forecast supposes comes true, `explain` gives me its points and badge on each later day that it can score, and the badge changes on no day that the table omits.
11. Each of a forecast's two stated paces does what it says, as does any higher pace, and no lower one does.
12. Adding a faultless order never lowers my forecast score on any day, and adding an exempt one changes no score or pace in anyone's forecast.
13. The ids that a line shows, and the number that it says are left, add up to all of that line's orders.
14. `--max-ids` changes no score, badge, number of good orders or pace.
15. If I'm told that shipping my first N faults on time would have reached a badge, it would, and N − 1 wouldn't.
16. If I ship by each "Ship by" day, and the other suppositions come true, my score is never below the forecast's.
17. Both my letters name every order whose year needs checking.

## Other rules that a user would notice
- An order is due by the end of the working day after work can begin. That's the day it's placed, if that's a working day and it's before 15:00, and otherwise the next working day. Working days are Monday to Friday, less national holidays and feasts.
- An unshipped order is late as soon as its last day has passed, even if the buyer then cancels it. One that the buyer cancels after shipping is judged by its shipping. A seller's cancellation counts even after shipping.
- If a recent order's deadline falls in a year whose feast days aren't in legacy/seller_rating.py, the run is refused. Add the year to `FEASTS`, and its days to test/plain_rules.py, leaving no gap between the years. Nothing else has to change. `FEASTS` holds one of each feast for a year, which won't do for 2033, with its two Ramazan Bayramı.
- An order's age counts calendar days from the day it was placed.
- An order is reported as passed over once, even if both of its events are after the day, and even if it's exempt or its points wouldn't change.
- Orders placed after the day are left out, and every command says how many. A courier's failure has no date, so it always applies.
- One bad row refuses the whole file: an event before its order was placed, half of a cancellation, a time with a zone, a line feed or carriage return inside an id or a name, or an id that its seller has already used. The message gives the line where the row starts. Two sellers may share an id.
- A `placed_at` with no time refuses the file, whatever the order's age. An hour with no minutes counts as a time.
- A shipping with no time comes after a buyer's cancellation that has a time on the same day, so that order counts as cancelled before shipping. If neither has a time, the shipping comes first.
- Extra columns are ignored, whatever they're called, and so are blank lines and rows whose cells are all blank, even above the header. Any other row with the wrong number of cells is a bad row. A column that matters can't be given twice.
- The separator is whichever of comma, semicolon, tab and bar finds the columns in the header. `courier_failed` may also be true or false, y or n, t or f, on or off, or 1 or 0, in either case.
- Spaces of any kind and line breaks around a cell are dropped, and an accented letter is the same whether it's written as one character or two. Otherwise sellers, and ids once their invisible characters are dropped, are told apart by their exact text, so "Işık" and "ışık" are two sellers. `--seller` is read in the same way.
- An id that has only invisible characters is a blank id, and refuses the file, even if the rest of its row is blank.
- Sellers are listed by score, best first, and then by the bytes of their names. Faults are listed costliest first, then newest first, and then by id. Exempt and passed-over orders, those whose year needs checking, and a forecast's orders of one deadline, are listed by the bytes of their ids.
- Fractions aren't reduced, so that both numbers can be traced to orders.
- The good orders that earn a badge are placed and shipped on the day, whether or not it's a working day.
- The number of good orders holds for that day alone, since orders age and fall due overnight.
- A forecast's table has a row for today, for each day whose badge differs from the day before's, and for the last day. No day appears twice.
- An order that isn't due yet isn't exempt, even if its courier failed. A forecast counts it as good from its "Ship by" day, or from tomorrow if that's today, and in the seller's own pace. It's exempt only in "With all of that late", which scores today with those orders late.
- The pace that keeps a badge is the least at which no day of the forecast has a lower badge than today's. A seller with no badge isn't given one. The pace for the next badge is the least at which the last day has that badge or better, whatever happens on the way.
- Those two paces don't depend on `--pace`, and may be 0. They, and a seller's own pace, may be above the limit of `--pace`.
- A forecast needs only the feast days that `explain` needs today, so it may run into a year that `explain` can't score.
