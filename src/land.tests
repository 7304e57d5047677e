// Where the lookout for this year's perihelion is, counting from 0. It's the same on every map.
pub fn lookout_km(year: Size) -> Size { lookouts[year].km }

test "a seed always gives the same land, and another seed doesn't" {
  expect Land.from_seed(7) == Land.from_seed(7) and Land.from_seed(7) != Land.from_seed(8)
}

fn check_lodes(seed: u32) {
  land = Land.from_seed(seed)
  for index, lode in land.lodes {
    next = land.lodes.get(index + 1)?.km else equator_km
    expect lode.km < next
    needed = land.sections[lode.km.ceil_div(10)..next.ceil_div(10)]
    expect needed.sum(ground => ground.price) < lode.tonnes
  }
}

test "each lode more than pays for the track to the next" (seed: u32) { check_lodes(seed) }

test "so does a lode that's only a section or two from the finish" {
  check_lodes(each(2541, 12_519))
}

fn lode_at(seed: u32, km: Int) -> Lode {
  Land.from_seed(seed).lodes.first_where(lode => lode.km == km) else panic("no lode at {km} km")
}

test "a lode pays for the track past a lookout that has taken the next one's place" {
  mozart = lode_at(72, 546)
  expect mozart.name == "Mozart" and mozart.rate == 23 and mozart.tonnes > 357
  expect lode_at(98, 8291).tonnes > 379
}

test "the other lodes hold what they always have" {
  (seed, name, tonnes) = each(
    (72, "Munch", 242),
    (72, "Tolstoj", 247),
    (20, "Munch", 258),
    (20, "Zola", 302),
    (20, "Sor Juana", 211),
  )

  expect Land.from_seed(u32(seed)).lodes.first_where(lode => lode.name == name)?.tonnes == tonnes
  expect lode_at(72, 1368).name == "Tolstoj"
}

// Each ordinary lode, with the km and the price of the track to the next one, or to the finish.
fn stretches(land: Land) -> List<(Lode, Int, Int)> {
  ordinary = land.lodes.filter(lode => not lode.is_lookout)
  List.filled_by(ordinary.size, index => {
    (lode, next) = (ordinary[index], ordinary.get(index + 1)?.km else equator_km)
    price = land.sections[lode.km / 10..next.ceil_div(10)].sum(ground => ground.price)
    (lode, next - lode.km, price)
  })
}

test "each ordinary lode more than pays for the track to the next ordinary one" (seed: u32) {
  for (lode, _, price) in stretches(Land.from_seed(seed)) { expect lode.tonnes > price }
}

test "on every map that a random game can have, it holds 10% to 60% more" {
  for seed in 0..10_000 {
    for (lode, _, price) in stretches(Land.from_seed(u32(seed))) {
      expect max(price * 110 / 100, price + 1) <= lode.tonnes <= max(price * 160 / 100, price + 1)
    }
  }
}

test "a lode that only just pays for a double stretch is left as it was" {
  lode = lode_at(455_609, 8160)
  expect lode.tonnes == 363 and stretches(Land.from_seed(455_609)).has((lode, 800, 361))
}

// This figure was recorded before any lode was topped up. Only a double stretch is over 480 km.
test "the random maps are as they always were, apart from the ore for a double stretch" {
  var digest = 0
  for seed in 0..10_000 {
    land = Land.from_seed(u32(seed))
    var numbers: List<Int> = land.sections.map(ground => Int(ground))
    for rim in land.rims { numbers.extend([Int(rim.km), rim.meters]) }
    for lode in land.lodes {
      numbers.extend([lode_names.find(lode.name) else -1, lode.km, lode.rate])
    }

    for (lode, km, _) in stretches(land) {
      if km <= 480 { numbers.push(lode.tonnes) }
    }

    for number in numbers { digest = (digest * 31 + number) % 1_000_000_007 }
  }

  expect digest == 361_978_874
}

test "rims are in order, and none shades a lookout" (seed: u32) {
  land = Land.from_seed(seed)
  expect land.rims.size >= 20 and land.rims.map(rim => rim.km).is_sorted()
  expect land.rims.all(rim => land.sections[rim.km / 10] is :rim)
  expect land.lodes.filter(lode => lode.is_lookout) == lookouts
  for lode in lookouts {
    expect not land.rims.any(rim => 0 <= lode.km - rim.km <= 100)
  }
}

test "no rim shades the finish line" (seed: u32) {
  expect Land.from_seed(seed).rims.all(rim => equator_km - rim.km > 100)
}
