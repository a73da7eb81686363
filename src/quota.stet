// Decides whether the right number of a group's spots have the wanted light, when some are unknown.
import ./light { Light }
import ./windows { Verdict }

pub const max_spots = 1024

pub type SpotCount = Int where 0 <= it <= max_spots

pub type Wish = lit | dark

spec fn grants(light: Light, wish: Wish) -> Bool {
  (light is :lit and wish is :lit) or (light is :dark and wish is :dark)
}

spec fn denies(light: Light, wish: Wish) -> Bool {
  (light is :lit and wish is :dark) or (light is :dark and wish is :lit)
}

// The number of spots that have the wanted light has to be from `least` to `most`.
pub data Quota { wish: Wish, least: SpotCount, most: SpotCount }

pub spec fn Quota.allows(self, count: Int) -> Bool { @least <= count <= @most }

// `lights` has the light at the first few of a group's spots. Those that are unknown, and all the
// rest, might each be lit or dark.
pub spec fn Quota.verdict_on(self, lights: [Light], group_size: Int) -> Verdict {
  opaque
  sure = lights.count(light => grants(light, @wish))
  possible = group_size - lights.count(light => denies(light, @wish))
  if every count in sure..=possible { not @allows(count) } { return :unmet }
  if every count in sure..=possible { @allows(count) } { :met } else { :unknown }
}

// The light at the spots that have been tried, with totals so that no spot costs a recount.
pub type Tally { pub readonly lights: List<Light> = [], lit: Size = 0, dark: Size = 0 }
  claim @lit == @lights.count(light => light is :lit)
  claim @dark == @lights.count(light => light is :dark)

pub fn Tally.new() -> Tally { Tally {} }

pub fn Tally.add(edit self, light: Light) {
  claim @lights == old @lights + [light]

  @lights.push(light)
  match light {
    :lit => @lit += 1
    :dark => @dark += 1
    :unknown => {}
  }
}

pub fn Tally.clear(edit self) {
  claim @lights.is_empty()

  @lights.clear()
  @lit = 0
  @dark = 0
}

// Returns none if there are spots left to try, and the group isn't yet sure to be met or to fail.
pub fn Tally.verdict(self, quota: Quota, group_size: Size) -> Verdict? {
  spec so_far = quota.verdict_on(@lights, group_size)

  require @lights.size <= group_size
  claim if result is some(verdict) { verdict == so_far }
  claim (result is none) == (so_far is :unknown and @lights.size < group_size)

  (sure, denied) = match quota.wish {
    :lit => (@lit, @dark)
    :dark => (@dark, @lit)
  }

  possible = group_size - denied
  if max(sure, quota.least) > min(possible, quota.most) { return :unmet }
  if quota.least <= sure and possible <= quota.most { return :met }
  if @lights.size == group_size { :unknown } else { none }
}
