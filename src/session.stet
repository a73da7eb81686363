// One planner's conversation, after its map. It takes requests and returns replies, and never
// waits.
import ./grid { Grid }
import ./messages { Reply, Request, SunRequest, Violation }
import ./sun { Almanac }
import ./terrain { Terrain }

pub type Session { terrain: Terrain, almanac: Almanac = Almanac.new() }

pub fn Session.new(grid: Grid) -> Session { Session { terrain: Terrain.new(grid) } }

// Returns the reply, if the request has one at once.
pub fn Session.receive(edit self, request: Request) -> Reply? fails Violation {
  match request {
    :map(_) => fail Violation { reason: "the map can only be sent once" }
    :sun(positions) => @add_sun_table(positions)
  }

  none
}

fn Session.add_sun_table(edit self, request: SunRequest) fails Violation {
  positions = request.sun_table()
    else fail Violation { reason: "the sun table for {request.date} runs past midnight" }
  @almanac.add(request.date, positions) catch e {
    fail Violation {
      reason: match e {
        :conflicts => "{request.date} already has a different sun table"
        :too_many => "a connection can have sun tables for at most {sun.max_dates} dates"
      },
    }
  }
}
