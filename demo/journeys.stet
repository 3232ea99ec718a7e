// A journey planner. It offers three itineraries to either of a city's airports, ranked by time and
// then by fare.

import wayfinder { Cost, Step }

type Station = harbor | market | central | university | east_airport | west_airport

data Effort { minutes: u32, fare: u32 }

Effort is Cost {
  fn zero() -> Effort { Effort { minutes: 0, fare: 0 } }

  // None counts as the costliest, which suits too many minutes but not too high a fare. So the fare
  // stops at its limit, where it's still only the costliest of the journeys that take as long.
  fn plus(self, later: Effort) -> Effort? {
    Effort {
      minutes: try @minutes.checked_add(later.minutes),
      fare: @fare.saturating_add(later.fare),
    }
  }

  fn is_at_most(self, other: Effort) -> Bool { (@minutes, @fare) <= (other.minutes, other.fare) }
}

fn ride(to: Station, minutes: u32, fare: u32) -> Step<Station, Effort> {
  Step { node: to, cost: Effort { minutes, fare } }
}

fn departures(station: Station) -> List<Step<Station, Effort>> {
  match station {
    :harbor => [ride(:market, 5, 2), ride(:central, 12, 3)]
    :market => [ride(:harbor, 5, 2), ride(:central, 7, 2), ride(:university, 9, 2)]
    :central => [ride(:market, 7, 2), ride(:east_airport, 20, 9)]
    :university => [ride(:central, 6, 2), ride(:west_airport, 21, 4)]
    :east_airport | :west_airport => []
  }
}

fn main() {
  airports: List<Station> = [:east_airport, :west_airport]
  for route in wayfinder.cheapest_routes(Station.harbor, airports, departures, count: 3) {
    stations = route.nodes.map(station => station.name).join(" > ")
    Console.print("{route.cost.minutes} min, ${route.cost.fare}: {stations}")
  }
}
