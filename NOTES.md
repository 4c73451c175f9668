# Notes

## Open questions for the owner
SPEC.md gives no numbers and no file format, so all of them were chosen here. These most need a look:
- **Are the numbers right?** An order weighs 3, 2 or 1 as it ages through 90 days, a cancellation costs twice a late order, every seller starts 6 points behind, and the badges take 80%, 90% and 95%.
- **Does any courier failure excuse any fault?** It does here, since the file doesn't say what the courier did. A seller who shipped late is excused even if the courier only lost the parcel afterwards.
- **Is a promptly shipped order exempt if its courier failed?** Here it keeps its credit. Leaving it out would lower the score, and so count against the seller.
- **Are the feast days right?** The dates of Ramazan and Kurban Bayramı for 2024 to 2030 weren't checked against the official calendar. Their eves, and any days that the government adds, count as working days.

## What must always hold
1. Adding a faultless order never lowers my score.
2. An exempt order never counts against me, or against anyone else.
3. If I'm told that N good orders earn the next badge, then N added today earn it, and N − 1 don't.
4. I have a badge exactly when my fraction reaches its bar. Rounding never gives or takes one.
5. Every point that I lost is put down to a named order, and no other order is blamed.
6. A handful of orders can't win a badge.
7. My orders are classified just as the old system classifies them.
