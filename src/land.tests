// Where the lookout for this year's perihelion is, counting from 0. It's the same on every map.
pub fn lookout_km(year: Size) -> Size { lookouts[year].km }

fn lode_at(seed: u32, km: Int) -> Lode {
  Land.from_seed(seed).lodes.first_where(lode => lode.km == km) else panic("no lode at {km} km")
}

// It counts the sections at both ends, and is kept apart from the map's own sum on purpose.
fn price_between(land: Land, from_km: Int, to_km: Int) -> Int {
  land.sections[from_km / 10..to_km.ceil_div(10)].sum(ground => ground.price)
}

// Each ordinary lode, with the km and the price of its stretch: the track to the next one, or to
// the finish. A stretch is double where a lookout has taken a lode's place.
fn stretches(land: Land) -> List<(Lode, Int, Int)> {
  ordinary = land.lodes.filter(lode => not lode.is_lookout)
  List.filled_by(ordinary.size, index => {
    (lode, next) = (ordinary[index], ordinary.get(index + 1)?.km else equator_km)
    (lode, next - lode.km, price_between(land, lode.km, next))
  })
}

fn check_order(land: Land) {
  for index, lode in land.lodes {
    expect lode.km < (land.lodes.get(index + 1)?.km else equator_km)
  }
}

fn check_ordinary_ore(land: Land) {
  for (lode, _, price) in stretches(land) { expect lode.tonnes > price }
}

fn check_lookout_ore(land: Land) {
  for index, lode in land.lodes {
    if not lode.is_lookout { continue }
    expect lode.tonnes > price_between(land, lode.km, land.lodes.get(index + 1)?.km else equator_km)
  }
}

test "the lodes run from east to west, no two in one place, and all before the finish" (seed: u32) {
  check_order(Land.from_seed(seed))
}

test "each ordinary lode more than pays for the track to the next ordinary one" (seed: u32) {
  check_ordinary_ore(Land.from_seed(seed))
}

test "each ★ lode more than pays for the track to the next lode" (seed: u32) {
  check_lookout_ore(Land.from_seed(seed))
}

test "the lodes are in order and pay their way, even if one is a section or two from the finish" {
  land = Land.from_seed(each(2541, 12_519))
  check_order(land)
  check_ordinary_ore(land)
  check_lookout_ore(land)
}

test "on maps 0 to 9,999, each ordinary lode holds 10% to 60% more than its stretch costs" {
  for seed in 0..10_000 {
    for (lode, _, price) in stretches(Land.from_seed(u32(seed))) {
      expect max(price * 110 / 100, price + 1) <= lode.tonnes <= max(price * 160 / 100, price + 1)
    }
  }
}

test "a lode pays for the track past a lookout that has taken the next one's place" {
  mozart = lode_at(72, 546)
  expect mozart.name == "Mozart" and mozart.rate == 23 and mozart.tonnes > 357
  expect lode_at(98, 8291).tonnes > 379
}

test "a lode that only just pays for a double stretch isn't topped up" {
  lode = lode_at(455_609, 8160)
  expect lode.tonnes == 363 and stretches(Land.from_seed(455_609)).has((lode, 800, 361))
}

test "rims are in order, and none shades a lookout" (seed: u32) {
  land = Land.from_seed(seed)
  expect land.rims.size >= 20 and land.rims.map(rim => rim.km).is_sorted()
  expect land.rims.all(rim => land.sections[rim.km / 10] is :rim)
  expect land.lodes.filter(lode => lode.is_lookout) == lookouts
  for lode in lookouts {
    expect not land.rims.any(rim => 0 <= lode.km - rim.km <= 100)
  }
}

test "no rim shades the finish line" (seed: u32) {
  expect Land.from_seed(seed).rims.all(rim => equator_km - rim.km > 100)
}

test "a seed always gives the same land, and another seed doesn't" {
  expect Land.from_seed(7) == Land.from_seed(7) and Land.from_seed(7) != Land.from_seed(8)
}

test "lodes on maps 20 and 72 hold their recorded ore" {
  (seed, name, tonnes) = each(
    (72, "Munch", 242),
    (72, "Tolstoj", 247),
    (20, "Munch", 258),
    (20, "Zola", 302),
    (20, "Sor Juana", 211),
  )

  expect Land.from_seed(u32(seed)).lodes.first_where(lode => lode.name == name)?.tonnes == tonnes
  expect lode_at(72, 1368).name == "Tolstoj"
}

// A player who names a map expects the same one each time. The digest leaves out the ore for a
// double stretch, which is any that's over 480 km.
test "maps 0 to 9,999 match their recorded digest" {
  var digest = 0
  for seed in 0..10_000 {
    land = Land.from_seed(u32(seed))
    var numbers: List<Int> = land.sections.map(ground => Int(ground))
    for rim in land.rims { numbers.extend([Int(rim.km), rim.meters]) }
    for lode in land.lodes {
      numbers.extend([lode_names.find(lode.name) else -1, lode.km, lode.rate])
    }

    for (lode, km, _) in stretches(land) {
      if km <= 480 { numbers.push(lode.tonnes) }
    }

    for number in numbers { digest = (digest * 31 + number) % 1_000_000_007 }
  }

  expect digest == 361_978_874
}
