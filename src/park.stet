// The park: its stretches of path, and the routes that the children take along them.
import random

pub type Yards = Int where 10 <= it <= 40

// With the sun behind, shadows fall in front of the bicycle. With it ahead, they fall out of sight.
pub type Light = sun_behind | sun_ahead | shade
pub type Sound = hushed | noisy

pub table Place  | title: Str           | yards: Yards | light: Light | sound: Sound {
  bowling_green  | "the bowling green"  | 20           | :sun_behind  | :hushed
  rose_garden    | "the rose garden"    | 15           | :sun_behind  | :hushed
  long_meadow    | "the long meadow"    | 30           | :sun_behind  | :hushed
  bandstand      | "the bandstand"      | 20           | :shade       | :noisy
  railway_arch   | "the railway arch"   | 15           | :shade       | :noisy
  weir           | "the weir"           | 25           | :shade       | :noisy
  lime_walk      | "the lime walk"      | 30           | :shade       | :hushed
  chestnuts      | "the chestnuts"      | 20           | :shade       | :hushed
  yew_hedge      | "the yew hedge"      | 15           | :shade       | :hushed
  duck_pond      | "the duck pond"      | 20           | :sun_ahead   | :noisy
  playground     | "the playground"     | 15           | :sun_ahead   | :noisy
  sundial        | "the sundial"        | 15           | :sun_ahead   | :hushed
  football_pitch | "the football pitch" | 30           | :sun_behind  | :noisy
  aviary         | "the aviary"         | 20           | :shade       | :noisy
  keepers_shed   | "the keeper's shed"  | 25           | :shade       | :noisy
  orangery       | "the orangery"       | 20           | :shade       | :hushed
  palm_house     | "the palm house"     | 25           | :shade       | :noisy
  pavilion       | "the pavilion"       | 30           | :sun_ahead   | :hushed
}

// The way to the ice cream van, which no lap takes. It's lined with windows, and nowhere else is.
pub const home_straight: [Place; 3] = [:orangery, :palm_house, :pavilion]

pub fn is_on_home_straight(place: Place) -> Bool { home_straight.has(place) }

// Only these places can upset a bicycle.
pub table hazard(place: Place) -> Str? {
  :rose_garden    => "a hosepipe"
  :railway_arch   => "a puddle"
  :chestnuts      => "conkers"
  :lime_walk      => "tree roots"
  :duck_pond      => "a goose"
  :football_pitch => "a stray ball"
  :keepers_shed   => "loose gravel"
  else            => none
}

// A route takes one place from each group, so that every ride gives each habit a chance to show
// itself and a chance to be fooled.
const groups: [[Place; 3]; 5] = [
  [:bowling_green, :rose_garden, :long_meadow],
  [:bandstand, :railway_arch, :weir],
  [:lime_walk, :chestnuts, :yew_hedge],
  [:duck_pond, :playground, :sundial],
  [:football_pitch, :aviary, :keepers_shed],
]

// Deals the park out into the three routes of one lap.
pub fn deal_routes(edit rng: random.Rng) -> List<List<Place>> {
  claim result.size == 3

  var routes = List.filled(3, List<Place>())
  for group in groups {
    for index, place in rng.sample(group, 3) { routes[index].push(place) }
  }

  for edit route in routes { rng.shuffle(edit route) }

  routes
}

test "a lap visits fifteen different places, five to a route" (seed: u64) {
  var rng = random.new(seed)
  routes = deal_routes(edit rng)
  expect routes.map(route => route.size) == [5, 5, 5]
  expect Set.of(routes.flat_map(route => route)).size == 15
}

test "every route has each kind of light and of sound" (seed: u64) {
  var rng = random.new(seed)
  for route in deal_routes(edit rng) {
    expect Light.all.all(light => route.any(place => place.light == light))
    expect Sound.all.all(sound => route.any(place => place.sound == sound))
  }
}

expect Place.all.filter(place => is_on_home_straight(place)) == [:orangery, :palm_house, :pavilion]
