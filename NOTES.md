# Notes

## Rules that must always hold
1. Each of my samples belongs to exactly one leg, turn or rejected stretch.
2. My vane is corrected only when both tacks have enough steady sailing.
3. Fast and plain wind directions agree within tolerance, including across north.
4. The wind that I'm shown doesn't depend on how my boat moved through it.
5. No setup gets the credit for another's sailing, or for time when nothing was recorded.
6. A windier day doesn't make a setup look better, and no target is made up beyond my table. The owner allows one exception, in ground made good: a table that lacks the best angles in some wind flatters sailing in that wind.
7. No leg of mine holds both upwind and downwind sailing.
8. A tack or gybe is never charged for another that I sailed steadily out of.
9. Changing the case of a setup's name changes none of my figures.
10. In the same steady wind, the setup that makes more ground a minute on its upwind legs ranks higher upwind, however it points or weaves, if that wind is scored. Likewise downwind.
11. Sailing at my table's speed for the angle steered never scores over 100% of best, at any angle.
12. When I give a figure for my vane, no log is corrected by any other, and `report` and `samples` treat a log alike.
13. Rolling, on either tack or both, doesn't make my vane look crooked.
14. A log gets my nonzero figure just when, so corrected, it has two minutes of legs on each tack.

## Other rules
- A line that can't be read, has a dead wind sensor or repeats the last sample's millisecond isn't a sample, and doesn't end a leg by itself. It's counted under the first of those reasons.
- There's a gap where samples are over 5 seconds apart, or the clock goes back.
- The report's times are the log's own, without whole days, so Unix time shows as UTC.
- Leeway and current aren't removed. The wind is over the water, and its angle is from the bow.
- Fast and plain directions agree within 0.05°, in any wind of a knot or more.
- Legs are found and scored by the wind averaged over 5 seconds each way. `samples` prints it unaveraged.
- A sample is rejected for a blank setup, over 45° of lean, a speed under 0.5 knots, a wind under 2 knots or within 20° of the bow, or over 15° between the mean headings of the 5 seconds before and after.
- A leg starts after 10 steady seconds of settling, and lasts at least 20 more.
- A leg ends before the first sample whose averaged wind angle, on either side, is more than 30° from its first sample's. If that leaves under 20 seconds, it's too short, along with its settling. Either way, settling starts again at that sample. The vane's legs end like this too.
- Within 10° of a dead run, the boat stays on the tack that it had.
- A turn is all that lies between two legs, even a stall, if the tack changes or the heading changes by 30°. It lasts at most 90 seconds, with no gap or change of setup.
- A sample is steady if it's fit for a leg, however briefly, and at least 20° off the bow. If the tack changes more than once from one leg, through any steady samples, to the next, what lies between them isn't a turn. Its samples are rejected for their own reasons, and it doesn't count toward the vane. A full circle just before a tack may pass with it for one turn, and the vane's "steady" goes by the uncorrected wind.
- A tack that stalls head to wind is one tack, however often the wind crosses the bow. The vane's legs may point at any angle, so a stall can make one. Unless most of its samples are steady, it's part of any tack that leads past it from the last leg whose samples mostly were.
- Without `--vane`, each log gets its own estimate of the vane's error. A correction by it takes two minutes close-hauled on each tack and has no size limit. Only legs beside a tack through 40° to 120° count toward it. They're found before the correction, so their times can differ from those of the listed legs. A correction is withdrawn unless it leaves two minutes of legs beside tacks on each tack.
- A correction by the estimate also takes two such tacks, and more than two thirds of them have to be within 3° of their median.
- The estimate goes by each leg's mean true wind, with the boat's motion removed from every sample. The wind is averaged over the water ten seconds at a time, so quick weaving hardly moves it.
- "Pointed alike" means at the same true wind angle. The vane gets the blame for any difference, unless six or more tacks in a steady wind show otherwise.
- A tack or a gybe is costed against the mean of two speeds: the mean of the 15 seconds before it, and that of the next leg's first 15. "4.0 kn down to 1.0" begins with the first of them. A negative cost is shown as it is. A course change has no cost.
- Sailing in a wind that has no target is left out of the scores, and its time is shown.
- Each leg goes in one row of the like-for-like table, by the mean wind of its scored samples. Under 60° is upwind, and over 120° is downwind.
- Setup names that differ only in case are one setup, in the totals and within a log. I, i, İ and ı all count as one letter, with any other accent too. A change of spelling ends no leg or turn and starts no `Setup:` heading, and the heading keeps the spelling that it began with.
- A file that's named twice is refused, even by another path or a link.
- A sample stands for the time until the next one, even across a change of setup, so a setup keeps up to 5 seconds after its last sample. Before a gap, it stands for none.

With `--vane`:
- My figure takes the estimate's place, and needs no tacks. Every leg counts toward its two minutes, at any angle, whatever lies beside it.
- A log that lacks them isn't corrected at all. Its verdict and the "Careful:" line say so, and `samples` warns on standard error. A log that got my figure isn't named in that line.
- Exactly zero corrects nothing, so every log gets it, however little was sailed, and its verdict is "straight". Any other figure is a correction, even one that's shown as 0.0°.
- The line under the verdict totals the legs on each tack that are found with my figure, even if it's refused. They can then differ from the listed legs, which are uncorrected.

With `report --made-good`, which changes no stretch, vane correction or error:
- A leg is upwind if its unrounded Angle is under 60°, and downwind if it's over 120°. Any other is reaching, and isn't scored.
- A sample makes good its speed times the cosine of the angle steered, negated on a downwind leg. That angle is between its own heading and the averaged wind's direction. Elsewhere, its angle is the averaged one.
- Its best is the most that the targets make good that way in its averaged wind speed, at any angle with a target, between rows too. Of tied angles, it's the smaller.
- It's scored if that wind has a target at some angle of 60° or less (120° or more, downwind), even if its own angle has none.
- Its loss is its best less what it makes good. The part by speed is its own angle's target less its speed, times that angle's cosine, negated likewise, or zero if that angle has no target. The rest, which includes weaving, is by angle. Either can be negative.
- A leg's Made good is the mean of all its samples, and its Best is the mean best angle of the scored ones. Means are by time. Of best, the losses, the marks and the worst ten seconds go by the scored samples' ground.
- A tack between two upwind legs, or a gybe between two downwind legs, is costed in speed made good, by each sample's unaveraged true angle, and needs no target. Any other turn, or one whose speeds made good going in and coming out don't average above zero, has no cost and isn't counted.
- Upwind and downwind are ranked apart. Each table lists the setups with a leg on that course, by unrounded Of best, with unscored ones last. Ties, and the reaching times, are in the order in which the setups first appear in the logs, on any course.
- A leg's like-for-like row goes by its own course, and the mean wind speed of its scored samples.
