# Notes

## Rules that must always hold
These are in the planner's words. In all of them, a square beyond a spot's `reach` is missing for that spot.

1. I'm never told that a spot is sunny if terrain blocks the sun, or if missing terrain could, whatever my spacing. Whatever the server has outlined or forgotten, a hill that I sent still casts its shadow, and a void or any other gap in my data is never taken for open ground.
2. I'm never told that a spot is dark unless terrain that I sent blocks the sun, even at night. A line that points down is unknown if it meets no such terrain.
3. Each sampled minute in a window meets all of my conditions, with the sun in my ranges, and no such minute is left out. No unknown stretch holds a sampled minute with the sun outside my ranges either.
4. The windows that I get for a question never overlap.
5. I'm never asked for a square while I still owe an answer for it, however many questions need it.
6. I'm only asked for a square that holds a spot, or that could block its line toward the sun, and never once that spot's minute has failed or its group is met. No square is requested for a spot, or waited for, unless it's within that spot's reach.
7. When memory is short, a question that has lost a square may wait for my other questions' spells, within the limits below and in README.md. No other question waits for another, even one that's long or is waiting for a square.
8. The ground under my spot, and along its line to the sun, is the ground that my data has there, however far it is from the map's corner.
9. Until I've answered for more than 65,536 different squares, I'm never asked again for one that I've called missing or sent as all nulls, or for one with up to 16 voids that holds no spot and that my lines only pass above.
10. No minute is unknown because of a late square unless I was first told that the square was late.
11. A group is only met, or only fails, if it would do so whichever way each of its unknown spots turned out. It's only unknown if they could change the verdict.
12. A question whose `reach` takes in the whole map gets the same answers and requests as one with none.
13. What the server has or remembers of a square beyond a spot's reach never changes the light at that spot.
14. Where each spot's lines need only a few squares, a day's requests don't grow with its number of sampled minutes.
15. If I answer in time, asking questions together gives the same days as asking them in turn.

## Other rules
### Light and ground
- The sun is a point. A spot is lit when the given position is in sight, even below level, as from a peak before dawn. A line that only touches the ground isn't blocked.
- The Earth is round, with a radius of 7,320 km, which allows for light bending in air. A line rises by surveyors' formula, d·sin(altitude) + d²/2R after a distance d. That can differ from a sphere by up to about 0.04°, for a steep line at the greatest elevations.
- The map includes its west and south edges, and not the other two.

### Sun tables and questions
- A date's sun table can be sent again, but not changed. Writing north as 360 in place of 0 isn't a change. A sun that's straight overhead has the azimuth that its table gives, so giving it another is a change.
- A range's ends are rounded to a millionth of a degree before anything else. So an `azimuth` of [0, 359.9999996] is all the way round, and an `altitude` whose ends round to one angle is never refused.
- A window never runs past midnight. A date that's listed twice is answered once.
- A question is refused if a spot is off the map, a date has no sun table, `to` is earlier than `from`, `altitude` gives its higher end first, a group's `least` is above its `most`, either is above its number of spots, or 64 are running. Failing all of those, it's refused if it has dates, and none of them has a sampled minute in its hours. A sample counts even if the sun is then outside the question's ranges.
- A cancel for a question that isn't running gets no reply.

### Requests for squares
- A day's minutes are tried in order, once for each batch of spots. At each, the sun's place is checked first, then the conditions in order, and a group's spots in order.
- A group's spots are tried until it's sure to be met or sure to fail. So one that allows every count is met with nothing fetched, and one that can only end as unknown still has all of its spots tried.
- A `reach` can lead to requests for later spots and conditions, which a hill beyond it would have ruled out.
- A request's `wait` runs from when the server makes it, which may be behind replies that the planner has yet to read, until the server has read all of the answer.

### When memory is short
- The square whose posts have been held longest is the first to be cut down to its outline. For more than 16 voids, an outline has a box around them, and a line that's above the square only requests it again by crossing that box.
- Past 65,536 different squares, the one that was first answered longest ago is forgotten.
- A late square that has an outline only counts as missing for lines that would have requested it again.
- The planner is trusted to send a square again unchanged. If it doesn't, answers mix the two with no warning.
- Each request that isn't for a lost square allows one that is, with no wait. A connection can save up as many of those as it holds squares.
- A question's spell is 50 ms, plus three times as long as it has already led, but no longer than that of the question that's next. One that has led less usually goes first, but none is passed forever.

### Connections
- Connections share no squares. Each planner has its own map, and one planner's terrain never decides another's answers.
- The server admits one connection for each 256 MiB of memory, and tells others that it's full.
- Any mistake that isn't a reason to refuse a question is an `error`. That includes an unknown field, a number out of range, more than 1,024 spots in a question, `x`, `y` or `height` beside `spots`, `least` or `most` without it, an id that's still running, a square that wasn't requested or rises above `highest`, and more than 4,096 unanswered requests.
- Whatever its `wait`, a connection is closed after ten silent minutes with no question running, even if it owes a square. It's also closed if the planner stalls for a minute in the middle of a line, takes five to send one while it's sent nothing, or reads nothing for a minute while replies are backed up.
- A planner that closes its sending side loses its running questions, with no `error`, even if they need no more squares. A shutdown doesn't wait for questions either.
