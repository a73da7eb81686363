# When Light Reaches It

This server finds when sunlight will reach spots among hills. It's for a landscape photographer who wants
to know, say, on which mornings a waterfall is lit while the ridge behind it is still dark.

She asks through a *planner*, which is a program of hers that has the elevation data and knows where the
sun will be. The planner sends spots, dates and sun positions over one TCP connection. The server follows
a line from each spot toward the sun, and asks the planner for each *square* of the map as a line reaches
it. As it finishes each day, it sends back the *windows* of time that have the light she wants. If missing
terrain could change the answer, it says that those minutes are *unknown*.

## Try it
Build the server and start it. It has no sign-in or encryption, so listen only where you trust the callers.

    stet build
    tmp/main --listen 127.0.0.1:9000

In another terminal, run the demo, which is a small planner for a made-up valley. It asks on which mornings
of 2027 a waterfall is lit while at least 11 of the 21 spots along its ridge are dark.

    python3 demo/planner.py 127.0.0.1:9000

It takes a second or two, and these are some of the lines that it prints:

    2027-01-01 08:46-08:53 (unknown)
    2027-01-02 08:46-08:53 (unknown)
    ...
    2027-02-21 08:33-08:35 (unknown)
    2027-04-14 06:27-06:27
    2027-04-15 06:27-06:27
    2027-04-16 06:26-06:27
    ...
    The server asked for 106 of the map's 625 squares.

On April 16, she gets her picture at 06:26 and at 06:27, in local solar time. There are five such mornings
in April, and five in August. On a date that isn't listed, no sampled minute has the light that she wants.

The winter is full of "(unknown)" because the demo leaves out one square, to the southeast of the
waterfall. The low winter sun shines across that square, so the answer for those minutes depends on ground
that nobody has surveyed. If you empty `UNSURVEYED` in the demo, no minute is unknown.

The rest of this page gives [the protocol](#the-protocol), says
[when squares are requested again](#when-squares-are-requested-again) and
[what's proved and what's only tested](#whats-proved-and-whats-tested), and ends with a guide to
[the code](#the-code).

## The protocol
A planner gives its elevations at *posts*, which are points in a regular grid. Four neighboring posts
enclose a *cell*, a block of cells makes a square, and the map is a block of squares. A post whose
elevation isn't known is a *void*. A *sampled minute* is one that the planner gave a sun position for.

Each message is a JSON object on one line. Here, `>` is the planner and `<` is the server:

    > {"type":"map","spacing":50,"side":2,"columns":3,"rows":1,"highest":100}
    < {"type":"ready"}
    > {"type":"sun","date":"2027-06-22","start":"06:00","step":10,"positions":[[90,10],[90,30],[90,40],[90,50]]}
    > {"type":"ask","id":"falls","dates":["2027-06-22"],"conditions":[{"x":50,"y":50,"want":"lit"}]}
    < {"type":"need","column":0,"row":0}
    > {"type":"square","column":0,"row":0,"elevations":[[0,0,0],[0,0,0],[0,0,0]]}
    < {"type":"need","column":1,"row":0}
    > {"type":"square","column":1,"row":0,"elevations":[[0,30,0],[0,30,0],[0,30,0]]}
    < {"type":"need","column":2,"row":0}
    > {"type":"missing","column":2,"row":0}
    < {"type":"day","id":"falls","date":"2027-06-22","windows":[{"first":"06:20","last":"06:30"}],"unknown":[{"first":"06:10","last":"06:10"}]}
    < {"type":"done","id":"falls"}

This map is a row of three squares, and the spot is in the middle of the first. The sun climbs in the east,
behind a ridge in the second square. At 06:00 the ridge hides it. At 06:10 the line clears the ridge, but
it's low enough that the missing third square could block it. From 06:20, the spot is sure to be lit.

### Messages
Lengths are in meters, and angles in degrees. `x` and `column` run east from the map's southwest
corner, and `y` and `row` run north. Times are from 00:00 to 23:59, on whatever clock the planner uses.
Every range includes both of its ends.

| The planner sends | Meaning |
|-|-|
| `map` | Comes first, once. The map is `columns` by `rows` squares (each 1 to 10,000). A square is `side` cells wide (1 to 256), and a cell is `spacing` wide (0.1 to 1,000). `highest` promises that no ground on or around the map is higher. It's from -1,000 to 9,000, or 9,000 if left out, and a lower one means fewer requests and fewer unknown minutes. `wait` is how long the planner has to answer each `need`, in whole seconds (1 to 3,600, or 60 if left out). |
| `sun` | One date's `positions`, as `[azimuth, altitude]`, every `step` minutes (1 to 1,440, or 1 if left out) from `start` to 23:59 at the latest. The azimuth (0 to 360) runs clockwise from the map's north, and the altitude (-90 to 90) is the apparent one. |
| `ask` | Starts a question. Its `dates` (up to 1,100) need sun tables already, and if there are any, at least one needs a sampled minute in the question's hours. Each of its 1 to 64 `conditions` has a spot or a group of them, and wants it `lit` or `dark`. A spot is `height` above the ground (0.1 to 1,000, or 1 if left out). Optional `from` and `to` times limit the hours, `altitude` and `azimuth` the sun's place, and `reach` the squares that are used. `id` is 1 to 64 bytes. |
| `square` | Answers a `need` with `side + 1` rows, from south to north, of `side + 1` elevations, from west to east. So neighbors repeat their shared edge. An elevation is from -1,000 to `highest`, or null for a void. |
| `missing` | Answers a `need` for a square that the planner doesn't have. |
| `cancel` | Stops the question with this `id`. |

| The server sends | Meaning |
|-|-|
| `ready` | The map is accepted. |
| `need` | Asks for a square, for any number of questions. Answer these in any order, within `wait` seconds. |
| `late` | Names, by `column` and `row`, a square whose time has run out. It's sent once, even if no question needs the square now, and before any `day` that counts it as missing. The square is still owed and isn't requested again meanwhile. If it comes, later lines use it, so ask again then. |
| `day` | One for each date, earliest first. Every sampled minute in `windows` meets every condition, with the sun in range. Those in `unknown` depend on terrain that's missing, late or out of reach. `first` and `last` are both included. A `day` says nothing about minutes that weren't sampled, so a date with no samples in the question's hours looks the same as one with no light. |
| `done`, `canceled`, `refused` | The last message for an `id`. A refusal has a `reason`, which counts conditions and spots from 0. |
| `error` | Gives a `reason`, and the connection closes. Questions that weren't `done` are lost. |

Ground beyond the map counts as missing. So does each cell that touches a void, and a square that's all
nulls.

### Groups of spots
A group has `spots` in place of `x`, `y` and `height`:

    {"spots":[{"x":50,"y":50},{"x":50,"y":150,"height":12}],"want":"dark","least":1,"most":2}

It's met when the number of its spots with the wanted light is from `least` to `most`. Both are whole
numbers from 0 to 1,024, and `most` is the number of spots if left out. A spot that's listed twice counts
twice. Each unknown spot might be lit or dark, so the group is met if every count that this allows is in
range, fails if none is, and is otherwise unknown. A group has at least one spot, and a question has at
most 1,024 in all.

### The sun's ranges
`altitude` and `azimuth` are each a pair of angles that a sun table would allow. `"altitude":[0,6]` wants
the sun from 0° up to 6°, and `"azimuth":[350,10]` wants it clockwise from 350° to 10°. North is both 0
and 360. `[0,360]` is all the way round, and any other pair that names one direction twice is that
direction alone. Angles are compared to the nearest millionth of a degree. A minute with the sun outside
either range fails, whatever terrain is missing.

### Reach
`reach` is a whole number of squares from 0 to 10,000, with no limit if it's left out. A square is within
a spot's reach if its column and its row each differ by at most `reach` from those of the spot's own
square. So 0 is that square alone, and 10 is a block of 441. Each of the question's spots has its own
block, in a group as well. For that spot, any other square counts as missing, even if the server has it,
and isn't requested or waited for. So a line that leaves the block unblocked is unknown, unless it's above
`highest` from there on. The smaller the reach, the more of a low sun is unknown.

### Limits and rounding
A connection can run 64 questions at once, and hold sun tables for 1,100 dates. A message can be 2 MiB.

Post number n, counted from 0 at the map's west or south edge, stands n times `spacing` from that edge.
Squares meet, and the map ends, at those posts. `spacing` is rounded to the nanometer, so even on the
largest map no post is out by more than 1.3 mm. A spot's `x` and `y` are rounded to the micrometer, and
heights and elevations to the centimeter. A line is followed to the nanometer, so a spot can be on the
face of the steepest cliff.

NOTES.md has the finer rules.

## When squares are requested again
A connection can't hold every square's posts. To make room, it cuts a square down to its *outline*, which
is the height of its highest post and the places of its voids. It may then request that square again, but
only if it holds a spot, has more than 16 voids, or is crossed by a line below its own highest post. One
that's `missing`, or all nulls, isn't requested again. Both rules hold across questions, until the
connection has had answers for more than 65,536 different squares.

A connection holds about 8 million elevations, which is 127 squares with a `side` of 256. When that's too
few, it does two things to keep the repeats down:
- A question whose spots are spread out takes them through the day in smaller batches. So if each spot's
  lines need only a few squares, a day's requests don't grow with its number of sampled minutes.
- Questions take turns with the memory. A question has *lost* a square if that was sent, and then
  outlined, since it was asked. Once requests for lost squares outnumber the others, one question at a
  time may make them, for a spell. Spells begin at 50 ms and grow, so long questions then send their days
  in bursts. A new question usually goes ahead of those that have had a spell. A question loses its spell
  if it waits a second for a square. One that has its squares, or needs any that it hasn't lost, never
  waits for another.

Squares can still be requested over and over:
- **Every sampled minute,** if one line needs the posts of more squares than a connection holds, or if a
  sun table jumps between directions whose lines do so together.
- **Every date,** and a few times on each, if one question's day needs more squares than that. A spot in
  each of 128 squares takes about 400 requests a day.
- **Every spell,** if the questions that are running need more than that between them. Each of a
  question's spells can be four times its last, so that's usually a few times in all. It's more if new
  questions keep cutting the spells short.
- **Every sampled minute for those questions too,** if the planner takes over a second to send each
  square, since no spell then outlasts one request.
- **Without any of these limits,** past 65,536 different squares.

## What's proved, and what's tested
In short, it's proved that each day's windows are right for the planner's data, that they never overlap,
and that questions share one request for a square. Reading and writing messages, the network, speed and
most counts of requests are only tested. The lists below give the details and the exceptions.

The proofs compare the server's answers with the planner's whole data, including the squares that were
never fetched. By that data, a spot with no ground under it is **unknown**. Any other spot is **dark** if
ground is above its line to the sun anywhere. If not, it's unknown if the line passes below `highest`
where ground is missing, and otherwise it's **lit**. Ground beyond the spot's `reach` counts as missing.

These are proved of that light:
- Whatever the missing ground along a line really is, a lit spot would stay lit, and a dark one dark.
- The squares beyond a spot's reach can't change its light.
- A spot that's lit or dark with a reach is the same without it.
- A reach that takes in the whole map changes neither the light, nor which squares may be requested.
- A group is only met, or only fails, if it would however its unknown spots turned out. It's only unknown
  if they could change the verdict. Here, a spot that's listed twice counts as two that might differ.

These are proved of a whole conversation, for any order of messages, and whatever the server forgets.
Those with a † promise less after a `late`, or if the planner gives two different answers for one square,
as "Where the proofs stop" explains.
- † A day's `windows` hold exactly the sampled minutes, in the question's hours and with the sun in its
  ranges, that meet every condition. Its `unknown` holds exactly those where no condition fails and one
  is unknown.
- No window, and no unknown stretch, holds a sampled minute with the sun outside the ranges.
- A day's windows and unknown stretches never overlap, and each begins and ends on a sampled minute in
  the question's hours.
- A question's dates are answered earliest first, each once and from its own sun table, and `done` only
  follows the last.
- Once a question has been read, it's accepted unless NOTES.md says that it's refused, or its id is in use.
- † A square is only requested for a running question's spot: it holds the spot, or the spot's line gets
  there unblocked and crosses it below `highest`.
- † That spot has to matter, at some minute of the date that the question has got to. The minute is in
  the question's hours, the sun is in range, no earlier condition fails, and the earlier spots of its
  group haven't already made the group sure to be met or to fail.
- A square is only requested, or waited for, if it's within the question's `reach` of the spot that's
  being tried. That no other square holds the question up, beyond another's spell, is only tested.
- † Up to the limit of 65,536 squares, one that's missing or all nulls is never requested again. One with
  up to 16 voids is only requested again if it holds such a spot, or such a line crosses it below its own
  highest post.
- No square is requested while it's owed, and only the planner's answer stops it being owed.
- A request whose time has run out gets one `late`, before any `day` that counts its square as missing.
- No question's turn goes on forever.

The geometry that those rest on is proved separately:
- Given the spacing in nanometers, post n stands at n times it, and a point's square is the one whose
  posts are around it.
- Each elevation in a square goes to its own post. The ground at a point of that square is the bilinear
  blend of the four posts around it, rounded down to a centimeter, unless one of those is a void.
- Given the sun's direction as a vector, a line's position is right to a nanometer. Its elevation is at
  most 2 cm below surveyors' formula in NOTES.md, and it's never above.
- A cell's ground is only read at a point in that cell.
- Within a cell, however steep, a nanometer's move changes the ground by at most a centimeter.

Where the proofs stop:
- They begin once a message has been read, and turned into the server's own form of a map, sun table,
  question or square. They end before a reply is written out.
- They don't say that a question ever finishes, that a valid message can be read, or that a valid sun
  table or square is accepted. Nor do they rule out a fault, such as an overflow in arithmetic. That's
  checked at run time, and would end only its own connection.
- They don't limit how often a square is requested again when it holds a spot, has more than 16 voids or
  rises above a line.
- After the first `late` on a connection, they allow any minute with the sun in range to be unknown. They
  also allow a request that a hill, a failed condition or a group's earlier spots would have ruled out.
  A minute that isn't unknown is still proved right.
- If a planner gives two different answers for one square, there's no one set of data to be right about,
  so the rules with a † aren't proved at all. Each stretch of a line is still proved right for the squares
  that the server held as it followed that stretch.

These are only tested:
- That the server works from what each message says. That includes the map's size, a sun table's times
  and angles, a square's place and the order of its rows, and a question's dates, hours, ranges,
  conditions and spots.
- Turning meters and degrees into the server's units, where the map ends, and how near surveyors' formula
  is to a sphere. Whole questions are compared with a plain model on a true sphere, among hills above and
  below sea level, and from peaks with the sun below level. Other tests use maps of any spacing and size,
  cliffs of any steepness, and the skyline of the demo's valley.
- That each field is checked against its own range, and accepted at both ends of it. The ranges themselves
  are proved to be the ones above, for the spacing, side, map size, wait, step, angles, heights,
  elevations, `least`, `most` and `reach`.
- Which reason a refusal gives, and the limit of 1,024 spots.
- That a `reach` which takes in the whole map gets the very same requests as none, in the same order.
- That turns are short, that questions finish, and that one which is long or waiting doesn't hold up the
  others beyond its spells.
- How many requests it takes when spots are spread out, or questions are asked together.
- That a request's time runs out after `wait` seconds, and that its square then counts as missing.
- Reading and writing messages, timeouts, shutdown and the largest sizes.

## The code
The modules in src/ are listed here from the bottom up.

| Modules | What they do |
|-|-|
| `grid`, `ray`, `square`, `outline` | These are the geometry of the map, of a line toward the sun and of the ground. |
| `atlas`, `light` | These say what the right answer is, for the proofs. |
| `memory`, `terrain` | These keep the planner's answers, and the requests that it still owes. |
| `trace`, `spot` | These follow one line, to find the light at a spot. |
| `windows`, `quota`, `condition`, `trial` | These give a *verdict* of met, unmet or unknown on a group and on a minute, and join minutes into windows. |
| `sky`, `sun`, `batch`, `day`, `question` | These answer a question, a day at a time. |
| `messages` | This reads requests and words replies. |
| `rota`, `running`, `session` | These hold a conversation. The session gives each running question short turns, and the rota gives out spells when memory is short. |
| `talk`, `main` | These put it on the network. |

The claims on a whole conversation are on `Session`, its `receive` and its `work`. To check everything, run:

    stet prove --thorough
    stet test --thorough --scripts

A module's own tests are beside it, and src/main.tests runs the whole server on a simulated network. The
other tests ask whole questions:

| Tests | What they cover |
|-|-|
| answers.tests | It draws questions, and compares their days with the plain model in model.tests. |
| survey.tests | It checks that the ground is where the posts put it, on maps of any spacing and size. |
| groups.tests, sun_ranges.tests, reach.tests | They try those parts of a question, in the scene in wall.tests. |
| ranges.tests | It sends both ends of each field's range. |
| repeats.tests, crowds.tests | They count requests when memory is short, and check which questions wait. |
| test/ | These scripts run the demo, crowds and the largest sizes through the built server. |
| slow/valley.py | It asks 64 questions about a fine map. It's slow, so it's run by hand. |

Most of the tests in src/ that ask whole questions use the planner in planner.tests, and the scripts share
test/harness.py.
