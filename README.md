# When Light Reaches It

A server that finds when sunlight will reach spots among hills. A planner sends spots, dates and sun
positions over one TCP connection. The server traces lines toward the sun, calls back for each square
of elevation data as a line reaches it, and streams out each day's matching windows.

    stet build
    tmp/main --listen 127.0.0.1:9000

In another terminal, the demo asks on which mornings a waterfall is lit while its ridge is dark:

    python3 demo/planner.py 127.0.0.1:9000

There's no sign-in or encryption, so listen only where you trust the callers.

## The protocol
Each message is a JSON object on one line. Here, `>` is the planner and `<` is the server:

    > {"type":"map","spacing":50,"side":2,"columns":3,"rows":1,"highest":100}
    < {"type":"ready"}
    > {"type":"sun","date":"2027-06-22","start":"06:00","step":10,"positions":[[90,10],[90,30],[90,40],[90,50]]}
    > {"type":"ask","id":"falls","dates":["2027-06-22"],"conditions":[{"x":50,"y":50,"want":"lit"}]}
    < {"type":"need","column":0,"row":0}
    > {"type":"square","column":0,"row":0,"elevations":[[0,0,0],[0,0,0],[0,0,0]]}
    < {"type":"need","column":1,"row":0}
    > {"type":"square","column":1,"row":0,"elevations":[[0,30,0],[0,30,0],[0,30,0]]}
    < {"type":"need","column":2,"row":0}
    > {"type":"missing","column":2,"row":0}
    < {"type":"day","id":"falls","date":"2027-06-22","windows":[{"first":"06:20","last":"06:30"}],"unknown":[{"first":"06:10","last":"06:10"}]}
    < {"type":"done","id":"falls"}

Lengths are in meters, and angles in degrees. `x` and `column` run east from the map's southwest
corner, and `y` and `row` run north. Times are on whatever clock the planner uses.

Post number n, counted from 0 at the map's west or south edge, stands n times `spacing` from that edge.
That's exact if `spacing` is whole centimeters, and otherwise within 7 mm, anywhere on the largest map:
`spacing` is kept to the nanometer, and each post stands on the nearest centimeter. Squares meet, and the
map ends, at those posts. Spots, heights and elevations are rounded to the nearest centimeter, and a
line is followed a centimeter at a time. So a spot within about a centimeter of an edge may count as
being on either side of it.

| The planner sends | Meaning |
|-|-|
| `map` | Comes first, once. The map is `columns` by `rows` squares (each up to 10,000). A square is `side` cells wide (1 to 256), and a cell is `spacing` wide (0.1 to 1,000). `highest` promises that no ground on or around the map is higher. It's 9,000 if left out, and a lower one means fewer requests and fewer unknown minutes. |
| `sun` | One date's `positions`, as `[azimuth, altitude]`, every `step` minutes (1 if left out) from `start`. The azimuth runs clockwise from the map's north, and the altitude is the apparent one. |
| `ask` | Starts a question. Its `dates` need sun tables already. Each of its 1 to 64 `conditions` has a spot, which is `height` above the ground (0.1 to 1,000, or 1 if left out), and wants it `lit` or `dark`. Optional `from` and `to` times limit the hours. `id` is 1 to 64 bytes. |
| `square` | Answers a `need` with `side + 1` rows, from south to north, of `side + 1` elevations, from west to east. So neighbors repeat their shared edge. An elevation is from -1,000 to `highest`, or null for a void. |
| `missing` | Answers a `need` for a square that the planner doesn't have. |
| `cancel` | Stops the question with this `id`. |

| The server sends | Meaning |
|-|-|
| `ready` | The map is accepted. |
| `need` | Asks for a square, for any number of questions. Answer these in any order, within a minute. |
| `day` | One for each date, earliest first. Every sampled minute in `windows` meets every condition. Those in `unknown` depend on missing terrain. `first` and `last` are both included. |
| `done`, `canceled`, `refused` | The last message for an `id`. A refusal has a `reason`. |
| `error` | Gives a `reason`, and the connection closes. Questions that weren't `done` are lost. |

A connection can run 64 questions at once, and hold sun tables for 1,100 dates. A line can be 2 MiB.
NOTES.md has the finer rules.

## What's proved, and what's tested
These are proved:
- Given the spacing in nanometers, post n stands within half a centimeter of n times it, and a point's
  square is the one whose posts are around it.
- **Sunny** means that each centimeter of the line is clear of known ground, or is at least as high as
  `highest`. **Dark** means that known ground is above it somewhere. **Unknown** means that no known
  ground is, and that the line passes below `highest` where the ground isn't known. A line is traced in
  several turns, and this is proved of each turn, along with that none skips ground or forgets a gap.
- A line only asks for a square that it has reached, and that it crosses below `highest`.
- Given the light at each spot, a minute matches exactly when every condition is met.
- Given a day's verdicts, its windows hold exactly the sampled minutes that match. No two of a day's
  windows overlap, whether they match or are unknown.
- No square is requested while it's owed, and only the planner's answer stops it being owed.

These are only tested:
- The geometry that those proofs take as given: turning meters into the server's units, where a line
  goes, which elevation belongs to which post, and how high the ground is between posts. It's compared
  with plain models, on maps of any spacing and size, and with the skyline of the demo's valley.
- Passing each spot's light on to the right minute and condition, and answering each date once.
- That questions take turns and don't change each other's answers, in random orders of events.
- Reading and writing messages, timeouts, shutdown and the largest sizes.

Ranges are checked as messages are read. Other arithmetic is checked at run time, where a fault would
end only its own connection.

## The code
Each module in src/ builds on those before it: `grid`, `ray` and `square` are the geometry, `terrain`
keeps squares and requests, `trace` follows one line, `windows`, `sun`, `day` and `question` turn lines
into answers, `messages` and `session` hold a conversation, and `talk` and `main` put it on the network.
