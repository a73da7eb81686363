# Notes

## Open questions
- May a question wait briefly for others when they can't all keep their squares? It does here, as README.md's "When squares are requested again" describes, and rule 7 is read that way. The server can't tell a square that's on its way from one that will never come, so letting every question go ahead at once is what had them all requested over and over. A question that's left waiting for a square delays the others' repeated requests by one spell, which is 50 ms at first and never over a second.

## Rules that must always hold
1. I'm never told that a spot is sunny if terrain blocks the sun, or if missing terrain could, whatever my spacing.
2. I'm never told that a spot is dark unless terrain that I sent blocks the sun.
3. Each sampled minute in a window meets all of my conditions, with the sun in my ranges, and no such minute is left out.
4. The windows that I get for a question never overlap.
5. I'm never asked for a square while I still owe an answer for it, however many questions need it.
6. I'm only asked for squares that hold a spot, or that could block a line toward the sun.
7. A question that's long, or is waiting for a square, doesn't hold up my other questions.
8. The ground under my spot, and along its line to the sun, is the ground that my data has there, however far it is from the map's corner.
9. Until I've answered for more than 65,536 different squares, I'm never asked again for one that I've called missing or sent as all nulls, or for one with up to 16 voids that holds no spot and that my lines only pass above.
10. Whatever the server has forgotten, a hill that I sent still casts its shadow on the spots that have it within their reach, and a void or any other gap in my data is never taken for open ground.
11. No minute is unknown because of a late square unless I was first told that the square was late.
12. A group is only met, or only fails, if it would do so whichever way each of its unknown spots turned out. It's only unknown if they could change the outcome.
13. No window, and no unknown stretch, holds a sampled minute with the sun outside my ranges.
14. No square is requested for a spot once its minute has failed, or its group is met.
15. No square is requested for a spot, or waited for, unless it's within that spot's reach.
16. A question whose `reach` takes in the whole map gets the same answers and requests as one with none.
17. What the server has or remembers of a square beyond a spot's reach never changes the light at that spot. For that spot the square is missing, in all of these rules.
18. Where each spot's lines need only a few squares, a day's requests don't grow with its number of sampled minutes.
19. If I answer in time, asking questions together gives the same days as asking them in turn.

## Other rules
- The sun is a point. A spot is lit when the given position is in sight, even below level, as from a peak before dawn. A line that only touches the ground isn't blocked.
- The Earth is round, with a radius of 7,320 km, which allows for light bending in air. A line rises by surveyors' formula, d·sin(altitude) + d²/2R after a distance d. That can differ from a sphere by up to about 0.04°, for a steep line at the greatest elevations.
- Known ground that blocks the sun makes a spot dark, whatever other terrain is missing. In the same way, a minute that surely breaks one condition isn't unknown, whatever the other conditions come to.
- Ground beyond the map is missing, so a low sun over the edge of a small map is unknown.
- A line that leaves its spot's `reach` unblocked, and is below `highest` anywhere beyond it, is unknown. That's so even if the planner has sent a hill there that would block it.
- A `reach` can lead to requests for later spots and conditions, which a hill beyond it would have ruled out.
- Only ground that the planner sent makes a spot dark, even at night. A line that points down is unknown if it meets no such ground.
- Connections share no squares. Each planner has its own map, and one planner's terrain never decides another's answers.
- The ground between four posts is a bilinear blend of them. A void hides the cells that touch it, and a spot on hidden or missing ground is unknown all day.
- The map includes its west and south edges, and not the other two.
- The sun's place is checked first, and nothing is fetched for a minute when it's outside a range. Then the minute's conditions are tried in order, and nothing is fetched for those after one that fails.
- A group's spots are tried in order, until it's sure to be met or sure to fail. So one that allows every count is met with nothing fetched, and one that can only end as unknown still has all of its spots tried.
- A day's minutes are tried in order. If its spots keep requesting the same squares, the day is gone through once for each of several smaller batches of them. Each minute still tries its spots in order.
- A range's ends are rounded to a millionth of a degree before anything else. So an `azimuth` of [0, 359.9999996] is all the way round, and an `altitude` whose ends round to one angle is never refused.
- A sun that's straight overhead has the azimuth that its table gives.
- A window says nothing about the minutes between its samples, and never runs past midnight. A date that's listed twice is answered once.
- A request's `wait` runs from when the server makes it, which may be behind replies that the planner has yet to read, until the server has read all of the answer.
- A late square that was sent before, and then forgotten, only counts as missing for lines that would have requested it again.
- A connection holds about 8 million elevations. Beyond that it forgets the oldest square's posts, and keeps just the height of its highest and the places of its voids. For more than 16 voids it keeps a box around them, and a line that's above the square only requests it again by crossing that box. A square that's all nulls counts as missing. Past 65,536 different squares, the one that was first answered longest ago is forgotten altogether.
- Each request that isn't for a lost square allows one that is, with no wait. A connection can save up as many of those as it holds squares.
- A question's spell is 50 ms, plus three times as long as it has already led, but no longer than that of the question that's next. One that has led less usually goes first, but none is passed forever.
- The planner is trusted to send a square again unchanged. If it doesn't, answers mix the two with no warning.
- A date's sun table can be sent again, but not changed. Writing north as 360 in place of 0 isn't a change, but another azimuth for an overhead sun is.
- A question is refused if a spot is off the map, a date has no sun table, `to` is earlier than `from`, `altitude` gives its higher end first, a group's `least` is above its `most`, either is above its number of spots, or 64 are running. Failing all of those, it's refused if it has dates, and none of them has a sampled minute in its hours. A sample counts even if the sun is then outside the question's ranges. A cancel for a question that isn't running gets no reply.
- Any other mistake is an `error`, which ends the connection. That includes an unknown field, a number out of range, more than 1,024 spots in a question, `x`, `y` or `height` beside `spots`, `least` or `most` without it, an id that's still running, a square that wasn't requested or rises above `highest`, and more than 4,096 unanswered requests.
- Whatever its `wait`, a connection is closed after ten silent minutes with no question running, even if it owes a square. It's also closed if the planner stalls for a minute in the middle of a line, takes five to send one while it's sent nothing, or reads nothing for a minute while replies are backed up.
- A planner that closes its sending side loses its running questions, with no `error`, even if they need no more squares. A shutdown doesn't wait for questions either.
- Tracing mustn't get slower. A year at one spot in the demo's valley takes about 1.5 s.
- The server admits one connection for each 256 MiB of memory, and tells others that it's full.
