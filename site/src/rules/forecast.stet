// What the night would do if it fell now. It's found by passing that night in a copy of the colony,
// so it has no rules of its own to get wrong.
import ./colony { Colony, Wish }
import ./eel { Eel }
import ./night { Event, Move }
import ./seabed { Site }

// What an eel will do at its turn. One that's stuck is unhappy, and has no wish.
pub type Plan = move(Move) | refused(Wish) | stuck | stay

pub data Forecast {
  plans: List<Plan>,        // One for each eel.
  vacancies: List<Site>,    // After the moves, and before any new eel settles.
  new_burrows: List<Site>,  // Where the new eels will settle, in order.
  turned_away: Int,
}

pub fn Forecast.moves(self) -> List<Move> {
  @plans.filter_map(plan => if plan is :move(move) { some(move) } else { none })
}

fn after_a_night(tank: Colony) -> (Colony, List<Event>) {
  claim night.tells_the_moves(result.1, tank.eels, result.0.eels)

  var dawn = copy tank
  events = night.pass(edit dawn)
  (dawn, events)
}

// Whether the eels would be just where the forecast says at dawn, the new ones included.
pub spec fn Forecast.foretells(self, dusk: [Eel], dawn: [Eel]) -> Bool {
  @plans.size == dusk.size
    and dawn.size == dusk.size + @new_burrows.size
    and (every i, plan in @plans {
      dawn[i].site == if plan is :move(move) { move.to } else { dusk[i].site }
    })
    and every i, site in @new_burrows { dawn[dusk.size + i].site == site }
}

pub fn of(tank: Colony) -> Forecast {
  claim result.foretells(tank.eels, after_a_night(tank).0.eels)

  (dawn, events) = after_a_night(tank)

  // A wish depends on the tank as its eel finds it, so this goes back over the night turn by turn.
  var seen = copy tank, plans = List<Plan>()
  if events.first() is some(:paired(first, second)) { seen.pair(first, second) }
  for i in 0..tank.eels.size {
    invariant plans.size == i

    plan = plan_of(i, seen, events)
    if plan is :move(move) { seen = seen.moved(i, move.to) }
    plans.push(plan)
  }

  Forecast {
    plans,
    vacancies: seen.vacancies(),
    new_burrows: dawn.eels[tank.eels.size..].map(one => one.site),
    turned_away: events.count(event => event is :childless(_, _) | :drifted_on),
  }
}

fn plan_of(index: Int, seen: Colony, events: [Event]) -> Plan {
  claim if result is :move(move) {
    move.mover == index and events.has(:moved(move))
  } else {
    events.count(event => event is :moved(move) and move.mover == index) == 0
  }

  for event in events {
    if event is :moved(move) and move.mover == index { return :move(move) }
  }

  if seen.wish(index) is some(wish) { return :refused(wish) }
  if seen.outlook(index).is_content() { :stay } else { :stuck }
}
