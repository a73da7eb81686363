fn verdict_of(
  wish: Wish,
  least: SpotCount,
  most: SpotCount,
  size: Size,
  lights: [Light],
) -> Verdict? {
  var tally = Tally {}
  for light in lights { tally.add(light, wish) }
  tally.verdict(Quota { wish, least, most }, size)
}

test verdict_of {
  :lit, 0, 3, 3, []                          => some(:met)
  :lit, 1, 3, 3, []                          => none
  :lit, 1, 3, 3, [:lit]                      => some(:met)
  :dark, 1, 3, 3, [:lit]                     => none
  :dark, 3, 3, 3, [:lit]                     => some(:unmet)
  :lit, 0, 0, 3, [:lit]                      => some(:unmet)
  :lit, 1, 2, 3, [:lit, :dark]               => some(:met)
  :lit, 1, 2, 3, [:lit, :unknown]            => none
  :lit, 1, 2, 3, [:lit, :unknown, :dark]     => some(:met)
  :lit, 1, 2, 3, [:lit, :unknown, :lit]      => some(:unknown)
  :lit, 1, 1, 3, [:unknown, :unknown, :dark] => some(:unknown)
}

// Tries every way that the spots which are unknown or untried could turn out.
fn ways_to_end(quota: Quota, size: Size, lights: [Light]) -> List<Bool> {
  var ends = List<Bool>()
  for bits in 0..(1 << size) {
    actual = List.filled_by(size, i => match lights.get(i) {
      some(:lit) => Wish.lit
      some(:dark) => Wish.dark
      some(:unknown) | none => if ((bits >> i) & 1) == 1 { Wish.lit } else { Wish.dark }
    })

    ends.push_unique(quota.least <= actual.count(each => each == quota.wish) <= quota.most)
  }

  ends
}

test "a small group is settled exactly when every way that it could turn out agrees" {
  size = Size(each(1..=4))
  lights = List.filled_by(Size(each(0..=size)), _ => each(Light.all))
  for wish in Wish.all {
    for least in 0..=size {
      for most in least..=size {
        expected: Verdict? = match ways_to_end(Quota { wish, least, most }, size, lights) {
          [true] => :met
          [false] => :unmet
          else => if lights.size == size { :unknown } else { none }
        }

        expect verdict_of(wish, least, most, size, lights) == expected
      }
    }
  }
}
