// The ground along the equator: craters, their rims and lodes of ore. Places are measured in km
// west of the starting point.
import random
import ./orbit { equator_km, km_per_degree }

pub const section_km = 10
pub const section_count = equator_km / section_km

// What a section of track takes on each kind of ground, in tonnes of ore and in one crew's hours.
pub table Ground | price: Size | work_hours: Size {
  plain          | 4           | 3
  floor          | 5           | 3
  rim            | 14          | 8
}

pub data Rim { km: Size, meters: Int }

// `rate` is the tonnes that the town can mine in an hour. A lookout is a place where a standing
// town sees the sun rise twice.
pub data Lode { name: Text, km: Int, tonnes: Size, rate: Rate, is_lookout: Bool = false }
pub type Rate = Size where it >= 1

// The rims and the lodes are in order from east to west. No rim or shadow crosses the finish line.
pub data Land { sections: List<Ground>, rims: List<Rim>, lodes: List<Lode> }

const tallest_rim_meters = 2000

// The tallest rim drops below the horizon at 99 km.
pub const longest_shadow_km = 100

// Mercury's real craters are named after artists too.
const lode_names: List<Text> = [
  "Basho", "Bronte", "Calvino", "Chopin", "Degas", "Durer", "Eminescu", "Firdousi", "Gibran",
  "Goya", "Hafiz", "Handel", "Hokusai", "Homer", "Ibsen", "Imhotep", "Kenko", "Kipling", "Li Po",
  "Machaut", "Matisse", "Mozart", "Murasaki", "Neruda", "Ovid", "Proust", "Renoir", "Rilke",
  "Rodin", "Rudaki", "Sor Juana", "Thakur", "Titian", "Tolstoj", "Valmiki", "Vivaldi", "Vyasa",
  "Xiao Zhao", "Yeats", "Zeami", "Zola", "Abedin", "Bartok", "Debussy", "Enwonwu", "Glinka",
  "Lange", "Munch",
]

pub fn Land.flat() -> Land {
  Land { sections: List.filled(section_count, Ground.plain), rims: [], lodes: [] }
}

// Whether the lode holds more than the track from it to `km` costs, with the sections at both ends.
spec fn Lode.pays_for_track_to(self, km: Int, sections: [Ground]) -> Bool {
  (first, end) = (@km / 10, (km + 9) / 10)
  0 <= first <= end <= sections.size and sections[first..end].sum(ground => ground.price) < @tonnes
}

spec fn Lode.leads_on(self, land: Land) -> Bool {
  @pays_for_track_to(equator_km, land.sections) or any next in land.lodes {
    next.km > @km and not next.is_lookout and @pays_for_track_to(next.km, land.sections)
  }
}

pub fn Land.from_seed(seed: u32) -> Land {
  // No map is a dead end: each ordinary lode pays for the track to another, or to the finish.
  claim every lode in result.lodes { lode.is_lookout or lode.leads_on(result) }

  var land = Land.flat(), rng = random.new(seed)
  land.add_craters(edit rng)
  land.add_lodes(edit rng)
  land.top_up_lodes(edit rng)
  land
}

// Where the first ordinary lode beyond `km` is, or else the finish.
pub fn Land.next_ordinary_km(self, km: Int) -> Int {
  @lodes.first_where(lode => lode.km > km and not lode.is_lookout)?.km else equator_km
}

// A lookout is this far into the night at perihelion. There the first sunrise is too low to cook
// the town, and the night after it is too short to drain a full battery.
const lookout_degrees = 0.68

fn lookout(name: Str, year: Int) -> Lode {
  dawn = orbit.sun_at(orbit.first_perihelion + year * orbit.year_hours).dawn
  km = ((dawn + lookout_degrees) * km_per_degree).round().to_int() else panic("dawn is finite")
  Lode { name, km, tonnes: 800, rate: 2, is_lookout: true }
}

const lookouts: List<Lode> = [lookout("Ninety East", 0), lookout("Ninety West", 1)]

fn Land.add_craters(edit self, edit rng: random.Rng) {
  var west = 0
  loop {
    east = west + rng.between(14, 50)
    west = east + rng.between(4, 14)
    shadow_end = (west + 1) * section_km + longest_shadow_km
    if shadow_end > equator_km { return }
    if lookouts.any(lode => east * section_km <= lode.km <= shadow_end) { continue }

    for section in east..west { @sections[section] = :floor }
    for section in [east, west] {
      @sections[section] = :rim
      km = section * section_km + section_km / 2
      @rims.push(Rim { km, meters: rng.between(500, tallest_rim_meters) })
    }
  }
}

fn Land.track_price(self, from_km: Int, to_km: Int) -> Int {
  @sections[from_km / section_km..to_km.ceil_div(section_km)].sum(ground => ground.price)
}

fn with_margin(price: Int, edit rng: random.Rng) -> Size {
  // Just before the finish, the price is so small that the margin could round down to nothing.
  max(price * rng.between(110, 160) / 100, price + 1)
}

fn Land.add_lodes(edit self, edit rng: random.Rng) {
  var names = copy lode_names, km = rng.between(120, 180)
  rng.shuffle(edit names)
  while km < equator_km {
    next = min(km + rng.between(320, 480), equator_km)
    tonnes = with_margin(@track_price(km, next), edit rng)
    @lodes.push(Lode { name: names[@lodes.size], km, tonnes, rate: rng.between(9, 24) })
    km = next
  }

  @lodes.retain(lode => lookouts.all(other => other.km != lode.km))
  @lodes.extend(lookouts)
  @lodes.sort_by(lode => lode.km)
}

// Where a lookout has taken a lode's place, the lode before it has two stretches to pay for. Its
// new margin is drawn last, so that the rest of the map doesn't depend on it.
fn Land.top_up_lodes(edit self, edit rng: random.Rng) {
  claim every lode in @lodes { lode.is_lookout or lode.leads_on(self) }

  for number in 0..@lodes.size {
    invariant @lodes.size == old @lodes.size and every at, was in old @lodes {
      @lodes[at].km == was.km and @lodes[at].is_lookout == was.is_lookout
    }

    invariant every at in 0..number { @lodes[at].is_lookout or @lodes[at].leads_on(old self) }

    lode = @lodes[number]
    if lode.is_lookout { continue }
    price = @track_price(lode.km, @next_ordinary_km(lode.km))
    if lode.tonnes <= price { @lodes[number].tonnes = with_margin(price, edit rng) }
    prove @lodes[number].leads_on(old self)
  }
}
