// Where the sun is, and where a question wants it. Angles are whole millionths of a degree.
import ./ray { Direction }

const degree = 1_000_000
const full_turn = 360 * degree

// Clockwise from north, which is both 0 and a full turn.
pub type Azimuth = i32 where 0 <= it <= full_turn
pub type Altitude = i32 where -90 * degree <= it <= 90 * degree

// These are as the planner gives them.
pub type AzimuthDegrees = F64 where 0.0 <= it <= 360.0, "must be 0 to 360"
pub type AltitudeDegrees = F64 where -90.0 <= it <= 90.0, "must be -90 to 90"

fn millionths(degrees: F64) -> Int {
  (degrees * F64(degree)).round().to_int() else panic("an angle is a finite number")
}

// A place has north as 0, so that two tables don't differ just in how they write it.
pub data Place { azimuth: Azimuth where it < full_turn, altitude: Altitude, toward: Direction }

// A direction comes from the angles before they're rounded. The directions have a pass of their
// own, which the compiler vectorizes.
pub fn places_at(positions: [(AzimuthDegrees, AltitudeDegrees)]) -> List<Place> {
  directions = positions.map(((azimuth, altitude)) => Direction.of(azimuth, altitude))
  List.filled_by(positions.size, i => Place {
    azimuth: Azimuth(millionths(positions[i].0) % full_turn),
    altitude: Altitude(millionths(positions[i].1)),
    toward: directions[i],
  })
}

// A part of the sky, with its edges. It runs clockwise from `left` to `right`.
pub data Patch { left: Azimuth, right: Azimuth, low: Altitude, high: Altitude }

pub const whole_sky = Patch { left: 0, right: full_turn, low: -90 * degree, high: 90 * degree }

// Each pair is a range's two ends, in degrees. Without one, the patch has the whole sky's range.
pub fn Patch.of(azimuths: (F64, F64)?, altitudes: (F64, F64)?) -> Patch {
  var patch = whole_sky
  if azimuths is some((left, right)) {
    patch.left = Azimuth(millionths(left))
    patch.right = Azimuth(millionths(right))
  }

  if altitudes is some((low, high)) {
    patch.low = Altitude(millionths(low))
    patch.high = Altitude(millionths(high))
  }

  patch
}

spec fn clockwise_turn(from: Int, to: Int) -> Int { (to - from).floor_mod(360_000_000) }

// Turning clockwise from the left edge, the sun comes no later than the right edge does. Only 0 to
// 360 degrees goes all the way round.
pub spec fn is_inside(sun: Place, patch: Patch) -> Bool {
  opaque
  patch.low <= sun.altitude <= patch.high
    and ((patch.left == 0 and patch.right == 360_000_000)
      or clockwise_turn(patch.left, sun.azimuth) <= clockwise_turn(patch.left, patch.right))
}

pub fn Patch.has(self, sun: Place) -> Bool {
  claim result == is_inside(sun, self)

  if not (@low <= sun.altitude <= @high) { return false }
  if @left > @right { return sun.azimuth >= @left or sun.azimuth <= @right }
  @left <= sun.azimuth <= @right or (sun.azimuth == 0 and @right == full_turn)
}

// `AskRequest.query` gives this patch to a question with no ranges, so that loses no minutes.
claim every sun: Place { is_inside(sun, whole_sky) }
