# Reviews

## 2027-01-07, a second review, of 9f61505
I found one bug, which costs time and traffic. I saw no wrong answer.

### The bug
**Questions that take seconds one after another take minutes, and tens of gigabytes, side by side.**

*Input.* Take the demo's valley with no square missing, at `spacing` 2 and `side` 256, with 47 columns, 47 rows and `highest` 2700. Send the demo's sun tables for 2027-01-01 to 2027-01-14. On that connection, ask 64 questions about those dates, each wanting one spot `lit` at the default height. The spots are at x 3000 to 8600 by 800, and y 6000 to 16500 by 1500. Answer each request at once.

A plainer map shows it too. It has `spacing` 10, `side` 256, 3 columns, 64 rows and `highest` 1000. A post is 1,000 m high if it's at x = 6000, or on a square's south or north edge, and the rest are at 0. Each of the same 14 dates has 60 positions from 06:00, all [90, 5]. Question i, from 0 to 63, wants x 100, y 1280 + 2560i to be `dark`. So each needs just three squares, and its window is 06:00 to 06:59 every day.

*What it did,* over loopback:

| | Each asked after the last is `done` | All asked at once |
|-|-|-|
| The valley, 766 different squares | 803 requests, 390 MB, 10 s | **75,279 requests, 37 GB, 160 s** |
| The plainer map, 192 different squares | 192 requests, 38 MB, 3 s | **161,280 requests, 32 GB, 221 s** |

The days were the same both ways. On the plainer map, every square was requested 840 times, once for each sampled minute. With 42 of those questions at once, each square was requested once, and with 43, up to five times.

*What's right.* The same days, at about the cost of asking in turn. SPEC.md has questions run alongside each other, and README.md allows 64. Each repeat is of a kind that README.md permits, but together they're minutes of work where seconds would do. At 100 Mbit/s, the valley's squares would take 49 minutes to send, in place of half a minute. README.md's warning, and the first review's gap 1, are about a minute that needs more than 127 squares. On the plainer map, no whole question needs more than three.

### What else I tried
All of this was on the built server, and behaved rightly.
- **Forgotten squares, late squares and cancels together.** 24 random maps of 576 large squares, with 48 questions at once, 852 late squares, and 300 questions canceled and asked again. Each of 28,764 minutes was as it was on a connection of its own, or was unknown after a `late`. Once the owed squares were sent, asking again gave just the same days as alone. No square was requested while it was owed.
- **Past 65,536 squares.** With 107,778 squares sent and 1,100 sun tables held, a wall 18 km away cast the shadow that the formula gives, twice over. With a 2 MiB line on top, the server peaked at 153 MiB.
- **Other planners.** Beside 16 connections with 64 long questions each, a newcomer got its answer in about 0.02 s, though once it took 3.5 s, just after they had all begun. Work stopped, and memory was given back, when 80 busy connections were closed or reset, some in the middle of a line. With a `wait` of 1, a connection's 32 long questions didn't make the squares of 32 others late.
- **Framing.** CRLF, a byte at a time, a byte order mark, a blank line, a line cut short, fields in another order, the server's own reply, and an `error` with 30 MB still to be sent. Also a sun table sent again with its numbers written another way, and spots at -0.0, 1e12 and within a micrometer of the map's edges.

### More gaps for the owner to decide
README.md or NOTES.md allows each of these. The first review's four still stand.

1. **Voids bring back the repeated requests that you had mended.** Take a plain at 0 m, with `spacing` 10, `side` 256, 1,000 columns, 1,000 rows and no `highest`. Ask when x 1281000, y 1281500 is `lit`, with `altitude` [0, 90], on the demo's first 14 mornings. That takes 1,034 requests. With one void in each square, it took **27,849 requests and 5.5 GB**. With a sea of nulls east of column 500, it took 27,698 and 11 GB. Calling that sea `missing` gave the same days for 1,027. You allowed a square with a void to be requested again. Did you mean up to 182 times in one question?
2. **Hours that a sun table doesn't cover look like hours with no light.** With README.md's table, from 06:00 to 06:30, a question from 12:00 to 13:00 gets no windows, nothing unknown and no refusal. So does a date whose `positions` are empty. Nor can the other hours be added: sending that date's evening is an `error`, which ends every question on the connection.

## 2027-01-07, of 950210b
No bug found.

### What I tried
All of this was on the built server.
- **Answers.** 14,318 random maps, against a model written apart from the project's. They had voids, missing squares, spots on posts and edges, groups, hours, the sun's ranges and `reach`. All 1.65 million minutes agreed, leaving out another 3% that were too close to call.
- **Questions side by side.** On those maps, each question got the same days alone as with others. No square was requested twice, or beyond every spot's reach. A `reach` that took in the map gave the same requests as none, in order.
- **Odd lines.** Bad values of `reach`, repeated fields, odd ids, dates and times, and 2 MiB of nesting, names or digits.
- **Real time limits.** An answer after 11 minutes with a long `wait`, a `late` after as long, a line that took four minutes, seven minutes of split lines, a stall and a silent planner. Also a cancel and a new question while a square was owed, a full server and a shutdown.
- **Size.** 1,100 sun tables, 64 questions and more squares than a connection keeps peaked at 109 MiB. A line that skims a slope for kilometers took 13 ms at worst.

### Gaps for the owner to decide
README.md or NOTES.md allows each of these. The worst is first.

1. **Once a minute needs more squares than a connection holds, it can fetch them all again every minute.** Take `spacing` 1, `side` 256, 20 columns, 20 rows, `highest` 10, and flat ground. Ask for all of a group to be lit, with one spot in the middle of each of 128 squares, for 720 minutes with the sun at [90, 45]. The answer is right, but it took **92,160 requests, 12 GB and two minutes**, even with `reach` 0. With 127 spots, each square is requested once. You allowed a spot's square to be requested again when a question had at most 64 spots, and it can now have 1,024. Spots along one ridge were fine: the demo's question, at a `spacing` of 0.5, took 1,210 requests for 1,150 squares on one morning. Should spots that are spread over an area cost this much?
2. **A `reach` can turn much of a day unknown, above all with no `highest`.** This is the first open question in NOTES.md. On 2027-06-22, the demo's waterfall is lit from 06:22 to 17:47. With `reach` 3, that's 06:56 to 16:44. With `highest` left out as well, it's 10:46 to 13:26, and the rest of those hours are unknown. The reply doesn't say whether a larger reach would settle them.
3. **A hill that you sent casts no shadow from beyond a spot's reach.** This is the second open question. On the ticket's map, A is dark from 06:00 to 06:20. Asked again with `reach` 0, it's unknown from 06:00 to 06:30. Night can be unknown too: with `reach` 0, a spot that's 2 m up and 1 m from its square's east edge is unknown with the sun at [90, -40].
4. **One mistake ends every question on the connection.** I saw that with an elevation of -9999, which many data sets use for a void, and with an `ask` that was sent twice. So does leaving more than 4,096 requests unanswered, which took 65 seconds with 64 questions and a `wait` of 1.

Two more are as you've already settled them. A square that was sent, forgotten and then called missing gave one lit minute and one unknown under the same sun, with no warning. A planner that closed its sending side got only one line of a 300-day answer, and no `done`.
