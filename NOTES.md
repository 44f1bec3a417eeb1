# Notes

## Open questions
- **How much steady sailing is "enough" to correct a vane?** The spec gives no number. We ask for two minutes close-hauled on each tack.
- **What is the tolerance between fast and plain directions?** We chose 0.05°, in any wind of a knot or more. A calm has no direction to agree on.

## Rules that must always hold
1. Each of my samples belongs to exactly one leg, turn or rejected stretch.
2. My vane is corrected only when both tacks have enough steady sailing.
3. Fast and plain wind directions agree within tolerance, including across north.
4. The wind that I'm shown doesn't depend on how my boat moved through it.
5. No setup gets the credit for another's sailing, or for time when nothing was recorded.
6. A windier day doesn't make a setup look better, and no target is made up beyond my table.
