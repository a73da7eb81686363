# Notes

## Open questions about the spec
- **Is a spot unknown or dark when some terrain is missing, and other terrain is known to block the sun?** It's dark here, since nothing that's missing could change that. In the same way, a minute that surely breaks one condition isn't unknown, whatever the other conditions come to.
- **Do questions on different connections share squares?** Not here. Each planner has its own map, and one planner's terrain mustn't decide another's answers.
- **What lies beyond the map?** It counts as missing terrain. So a low sun over the edge of a small map is unknown.

## Rules that must always hold
1. I'm never told that a spot is sunny if terrain blocks the sun, or if missing terrain could.
2. I'm never told that a spot is dark unless terrain that I sent blocks the sun.
3. Each sampled minute in a window meets all of my conditions, and no minute that meets them is left out.
4. The windows that I get for a question never overlap.
5. I'm never asked for a square while I still owe an answer for it, however many questions need it.
6. I'm only asked for squares that hold a spot, or that could block a line toward the sun.
7. A question that's long, or is waiting for a square, doesn't hold up my other questions.
