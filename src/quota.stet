// Decides whether the right number of a group's spots have the wanted light, when some are unknown.
import ./light { Light }
import ./windows { Verdict }

pub const max_spots = 1024

pub type SpotCount = Int where 0 <= it <= max_spots

pub type Wish = lit | dark

spec fn grants(light: Light, wish: Wish) -> Bool {
  (light is :lit and wish is :lit) or (light is :dark and wish is :dark)
}

spec fn denies(light: Light, wish: Wish) -> Bool {
  (light is :lit and wish is :dark) or (light is :dark and wish is :lit)
}

// The number of spots that have the wanted light has to be from `least` to `most`.
pub data Quota { wish: Wish, least: SpotCount, most: SpotCount }

pub spec fn Quota.allows(self, count: Int) -> Bool { @least <= count <= @most }

// The number of spots that have the wanted light might be anything from `sure` to `possible`.
pub spec fn Quota.verdict_between(self, sure: Int, possible: Int) -> Verdict {
  opaque
  if every count in sure..=possible { not @allows(count) } { return :unmet }
  if every count in sure..=possible { @allows(count) } { :met } else { :unknown }
}

pub spec fn Quota.granted(self, lights: [Light]) -> Int {
  lights.count(light => grants(light, @wish))
}

pub spec fn Quota.denied(self, lights: [Light]) -> Int {
  lights.count(light => denies(light, @wish))
}

// `lights` has the light at the first few of a group's spots. Those that are unknown, and all the
// rest, might each be lit or dark.
pub spec fn Quota.verdict_on(self, lights: [Light], group_size: Int) -> Verdict {
  @verdict_between(@granted(lights), group_size - @denied(lights))
}

// Each spot is really lit or dark, as `lights` has it wherever that's known.
pub spec fn could_turn_out(lights: [Light], actual: [Light]) -> Bool {
  actual.size == lights.size and every i, light in actual {
    light is not :unknown and (lights[i] is :unknown or lights[i] == light)
  }
}

// A group is only met, or only fails, if it would however its unknown spots turned out.
pub proof fn holds_whichever_way(quota: Quota, lights: [Light], actual: [Light]) {
  spec verdict = quota.verdict_on(lights, lights.size)

  require could_turn_out(lights, actual)

  claim if verdict is :met { quota.least <= quota.granted(actual) <= quota.most }
  claim if verdict is :unmet { not (quota.least <= quota.granted(actual) <= quota.most) }

  prove verdict != if quota.allows(quota.granted(actual)) { Verdict.unmet } else { Verdict.met }
}

// A group is only unknown if its unknown spots could turn out to meet it, and could turn out not
// to.
pub proof fn could_go_either_way(quota: Quota, lights: [Light]) {
  require quota.verdict_on(lights, lights.size) is :unknown
  claim any actual: [Light] {
    could_turn_out(lights, actual) and quota.allows(quota.granted(actual))
  }

  claim any actual: [Light] {
    could_turn_out(lights, actual) and not quota.allows(quota.granted(actual))
  }

  (sure, possible) = (quota.granted(lights), lights.size - quota.denied(lights))
  for_count = max(sure, quota.least)
  against = if quota.allows(sure) { possible } else { sure }
  prove quota.granted(turned_out(quota, lights, for_count)) == for_count
  prove quota.granted(turned_out(quota, lights, against)) == against
}

// One way for the unknown spots to turn out, which gives this many the wanted light if any way
// does.
spec fn turned_out(quota: Quota, lights: [Light], count: Int) -> [Light] {
  claim could_turn_out(lights, result)
  claim if quota.granted(lights) <= count <= lights.size - quota.denied(lights) {
    quota.granted(result) == count
  }

  last = lights.last() else return []
  (wanted, other) = if quota.wish is :lit {
    (Light.lit, Light.dark)
  } else {
    (Light.dark, Light.lit)
  }

  earlier = lights[..lights.size - 1]
  if last == wanted or (last is :unknown and count > quota.granted(lights)) {
    turned_out(quota, earlier, count - 1) + [wanted]
  } else {
    turned_out(quota, earlier, count) + [other]
  }
}

// Of the spots that have been tried, how many have the wanted light, and how many have the other.
pub data Tally { tried: Size = 0, granted: Size = 0, denied: Size = 0 }

pub fn Tally.add(edit self, light: Light, wish: Wish) {
  @tried += 1
  match (light, wish) {
    (:lit, :lit) | (:dark, :dark) => @granted += 1
    (:lit, :dark) | (:dark, :lit) => @denied += 1
    (:unknown, _) => {}
  }
}

// Returns none if there are spots left to try, and the group isn't yet sure to be met or to fail.
pub fn Tally.verdict(self, quota: Quota, group_size: Size) -> Verdict? {
  spec so_far = quota.verdict_between(@granted, group_size - @denied)

  claim if result is some(verdict) { verdict == so_far }
  claim (result is none) == (so_far is :unknown and @tried < group_size)

  possible = group_size - @denied
  if max(@granted, quota.least) > min(possible, quota.most) { return :unmet }
  prove quota.allows(max(@granted, quota.least))  // So it could be met.

  if quota.least <= @granted and possible <= quota.most { return :met }
  prove not quota.allows(@granted) or not quota.allows(possible)  // And it could fail.

  if @tried < group_size { none } else { :unknown }
}
