// Where the sun is, and where a question wants it. Angles are whole millionths of a degree.
import ./ray { Direction }

const degree = 1_000_000
const full_turn = 360 * degree

// Clockwise from north, which is both 0 and a full turn.
pub type Azimuth = i32 where 0 <= it <= full_turn
pub type Altitude = i32 where -90 * degree <= it <= 90 * degree

fn millionths(degrees: F64) -> Int {
  (degrees * F64(degree)).round().to_int() else panic("an angle is a finite number")
}

// A place has north as 0, so that two tables don't differ just in how they write it.
pub data Place { azimuth: Azimuth where it < full_turn, altitude: Altitude, toward: Direction }

// Both angles are in degrees. The direction comes from them as they are, before they're rounded.
pub fn Place.of(azimuth: F64, altitude: F64) -> Place {
  Place {
    azimuth: Azimuth(millionths(azimuth) % full_turn),
    altitude: Altitude(millionths(altitude)),
    toward: Direction.of(azimuth, altitude),
  }
}

// A part of the sky, with its edges. It runs clockwise from `left` to `right`.
pub data Patch { left: Azimuth, right: Azimuth, low: Altitude, high: Altitude }

pub const whole_sky = Patch { left: 0, right: full_turn, low: -90 * degree, high: 90 * degree }

// Each pair is a range's two ends, in degrees.
pub fn Patch.of(azimuths: (F64, F64), altitudes: (F64, F64)) -> Patch {
  Patch {
    left: Azimuth(millionths(azimuths.0)),
    right: Azimuth(millionths(azimuths.1)),
    low: Altitude(millionths(altitudes.0)),
    high: Altitude(millionths(altitudes.1)),
  }
}

spec fn clockwise_turn(from: Int, to: Int) -> Int { (to - from).floor_mod(360_000_000) }

// Turning clockwise from the left edge, the sun comes no later than the right edge does. Only 0 to
// 360 degrees goes all the way round.
pub spec fn is_inside(sun: Place, patch: Patch) -> Bool {
  opaque
  patch.low <= sun.altitude <= patch.high
    and ((patch.left == 0 and patch.right == 360_000_000)
      or clockwise_turn(patch.left, sun.azimuth) <= clockwise_turn(patch.left, patch.right))
}

pub fn Patch.has(self, sun: Place) -> Bool {
  claim result == is_inside(sun, self)

  if not (@low <= sun.altitude <= @high) { return false }
  if @left > @right { return sun.azimuth >= @left or sun.azimuth <= @right }
  @left <= sun.azimuth <= @right or (sun.azimuth == 0 and @right == full_turn)
}

// So a question that gives no ranges loses no minutes.
claim every sun: Place { is_inside(sun, whole_sky) }
