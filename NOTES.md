# Notes
These are in the coach's voice. SPEC.md and README.md have the rest of the rules.

## Rules that must always hold
1. Each of my samples belongs to exactly one leg, turn or rejected stretch.
2. My vane is corrected only when both tacks have enough sailing, which is two minutes of legs on each. When I give a figure, no log is corrected by any other, and `report` and `samples` treat a log alike. A log gets my nonzero figure just when, so corrected, it has those minutes.
3. Fast and plain wind directions agree within 0.05° in any wind of a knot or more, including across north.
4. The wind that I'm shown doesn't depend on how my boat moved through it, and rolling, on either tack or both, doesn't make my vane look crooked. README.md's limit on waves says what that asks of a log.
5. No setup gets the credit for another's sailing, or for time when nothing was recorded.
6. A windier day doesn't make a setup look better, and no target is made up beyond my table. The owner allows one exception, in ground made good: a table that lacks the best angles in some wind flatters sailing in that wind.
7. No leg of mine holds both upwind and downwind sailing.
8. A tack or gybe is never charged for another that I sailed steadily out of.
9. Changing the case of a setup's name, within a log or between logs, changes none of my figures. I, i, İ and ı all count as one letter, with any other accent too.
10. In the same steady wind, the setup that makes more ground a minute on its upwind legs ranks higher upwind, however it points or weaves, if that wind is scored. Likewise downwind.
11. Sailing at my table's speed for the angle steered never scores over 100% of best, at any angle.

## Other rules

### Samples and wind
- A line that can't be read, has a dead wind sensor or repeats the last sample's millisecond is counted under the first of those reasons. It isn't a sample, and doesn't end a leg by itself.
- There's a gap where samples are over 5 seconds apart, or the clock goes back.
- A sample stands for the time until the next one, even across a change of setup, so a setup keeps up to 5 seconds after its last sample. Before a gap, it stands for none.
- The report's times are the log's own, without whole days, so Unix time shows as UTC.
- Leeway and current aren't removed. The wind is over the water, and its angle is from the bow.
- Legs are found and scored by the wind averaged over 5 seconds each way. `samples` prints it unaveraged.

### Legs and turns
- A sample is fit for a leg unless it has a blank setup, over 45° of lean, a speed under 0.5 knots, a wind under 2 knots or within 20° of the bow, or over 15° between the mean headings of the 5 seconds before and after.
- A leg starts after 10 seconds of settling on fit samples, and lasts at least 20 more.
- A leg ends before the first sample whose averaged wind angle, on either side, is more than 30° from its first sample's. If that leaves under 20 seconds, it's too short, along with its settling. Either way, settling starts again at that sample.
- Within 10° of a dead run, the boat stays on the tack that it had.
- A turn is all that lies between two legs, if the tack changes or the heading changes by 30°. It lasts at most 90 seconds, with no gap or change of setup. A tack that stalls head to wind is one tack, however often the wind crosses the bow.
- If the tack changes more than once from one leg, through any steady samples, to the next, what lies between them isn't a turn. Its samples are rejected for their own reasons, and it doesn't count toward the vane.

### The estimate of the vane
- Without `--vane`, each log gets its own estimate, which has no size limit. It takes two tacks through 40° to 120°, and only the legs beside such tacks count toward its two minutes. More than two thirds of those tacks have to be within 3° of their median.
- Those legs are found before the correction, so their times can differ from those of the listed legs. The correction is withdrawn unless it leaves two minutes of legs beside tacks on each tack.
- They're found by the rules above, except that they may point at any angle, so a stall can make one. Unless most of its samples are steady, it's part of any tack that leads past it from the last leg whose samples mostly were.
- The estimate goes by each leg's mean true wind, with the boat's motion removed from every sample. The wind is averaged over the water ten seconds at a time, so quick weaving hardly moves it.
- "Pointed alike" means at the same true wind angle. The vane gets the blame for any difference, unless six or more tacks in a steady wind show otherwise.

### With `--vane`
- Only exactly zero is "straight". Any other figure is a correction, even one that's shown as 0.0°.
- If a log doesn't get my figure, its verdict and the "Careful:" line say so, and `samples` warns on standard error. A log that got it isn't named in that line.
- The line under the verdict totals the legs on each tack that are found with my figure, even if it's refused. They can then differ from the listed legs, which are uncorrected.

### Scores and setups
- A tack or a gybe is costed against the mean of two speeds: the mean of the 15 seconds before it, and that of the next leg's first 15. "4.0 kn down to 1.0" begins with the first of them. A cost can be negative, and a course change has none.
- Sailing in a wind that has no target is left out of the scores, and its time is shown.
- Each leg goes in one row of the like-for-like table, by the mean wind of its scored samples. Under 60° is upwind, and over 120° is downwind. With `--made-good`, the leg's own course is used, with that mean's speed.
- A change in the spelling of a setup's name ends no leg or turn and starts no `Setup:` heading, and the heading keeps the spelling that it began with.

### With `--made-good`
- A leg's course goes by its unrounded Angle.
- A sample makes good its speed times the cosine of the angle steered, negated on a downwind leg. That angle is between its own heading and the averaged wind's direction.
- Its best is the most that the targets make good that way in its averaged wind speed, at any angle with a target, between rows too. Of tied angles, it's the smaller.
- It's scored if that wind has a target at some angle of 60° or less (120° or more, downwind), even if its own averaged angle has none.
- Its loss is its best less what it makes good. The part by speed is its averaged angle's target less its speed, times that angle's cosine, negated likewise, or zero if that angle has no target.
- A leg's Made good is the mean of all its samples, and its Best is the mean best angle of the scored ones. Means are by time. Of best, the losses, the marks and the worst ten seconds go by the scored samples' ground.
- A turn is costed in speed made good, by each sample's unaveraged true angle, and needs no target. It has no cost if its speeds made good going in and coming out don't average above zero. A turn that has no cost isn't counted.
- Each ranking lists the setups with a leg on that course, by unrounded Of best, with unscored ones last. Ties, and the reaching times, are in the order in which the setups first appear in the logs, on any course.
