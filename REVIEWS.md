# Reviews

## 2027-01-07, of 950210b
No bug found.

### What I tried
All of this was on the built server.
- **Answers.** 14,318 random maps, against a model written apart from the project's. They had voids, missing squares, spots on posts and edges, groups, hours, the sun's ranges and `reach`. All 1.65 million minutes agreed, leaving out another 3% that were too close to call.
- **Questions side by side.** On those maps, each question got the same days alone as with others. No square was requested twice, or beyond every spot's reach. A `reach` that took in the map gave the same requests as none, in order.
- **Odd lines.** Bad values of `reach`, repeated fields, odd ids, dates and times, and 2 MiB of nesting, names or digits.
- **Real time limits.** An answer after 11 minutes with a long `wait`, a `late` after as long, a line that took four minutes, seven minutes of split lines, a stall and a silent planner. Also a cancel and a new question while a square was owed, a full server and a shutdown.
- **Size.** 1,100 sun tables, 64 questions and more squares than a connection keeps peaked at 109 MiB. A line that skims a slope for kilometers took 13 ms at worst.

### Gaps for the owner to decide
README.md or NOTES.md allows each of these. The worst is first.

1. **Once a minute needs more squares than a connection holds, it can fetch them all again every minute.** Take `spacing` 1, `side` 256, 20 columns, 20 rows, `highest` 10, and flat ground. Ask for all of a group to be lit, with one spot in the middle of each of 128 squares, for 720 minutes with the sun at [90, 45]. The answer is right, but it took **92,160 requests, 12 GB and two minutes**, even with `reach` 0. With 127 spots, each square is requested once. You allowed a spot's square to be requested again when a question had at most 64 spots, and it can now have 1,024. Spots along one ridge were fine: the demo's question, at a `spacing` of 0.5, took 1,210 requests for 1,150 squares on one morning. Should spots that are spread over an area cost this much?
2. **A `reach` can turn much of a day unknown, above all with no `highest`.** This is the first open question in NOTES.md. On 2027-06-22, the demo's waterfall is lit from 06:22 to 17:47. With `reach` 3, that's 06:56 to 16:44. With `highest` left out as well, it's 10:46 to 13:26, and the rest of those hours are unknown. The reply doesn't say whether a larger reach would settle them.
3. **A hill that you sent casts no shadow from beyond a spot's reach.** This is the second open question. On the ticket's map, A is dark from 06:00 to 06:20. Asked again with `reach` 0, it's unknown from 06:00 to 06:30. Night can be unknown too: with `reach` 0, a spot that's 2 m up and 1 m from its square's east edge is unknown with the sun at [90, -40].
4. **One mistake ends every question on the connection.** I saw that with an elevation of -9999, which many data sets use for a void, and with an `ask` that was sent twice. So does leaving more than 4,096 requests unanswered, which took 65 seconds with 64 questions and a `wait` of 1.

Two more are as you've already settled them. A square that was sent, forgotten and then called missing gave one lit minute and one unknown under the same sun, with no warning. A planner that closed its sending side got only one line of a 300-day answer, and no `done`.
