// What the night would do if it fell now. It's found by passing that night in a copy of the colony,
// so it has no rules of its own to get wrong.
import ./colony { Colony, Wish }
import ./night { Event, Move }
import ./seabed { Site }

// What an eel will do at its turn. One that's stuck is unhappy, and has no wish.
pub type Plan = move(Move) | refused(Wish) | stuck | stay

pub data Forecast {
  plans: List<Plan>,        // One for each eel.
  vacancies: List<Site>,    // After the moves, and before any new eel settles.
  new_burrows: List<Site>,  // Where the new eels will settle, in order.
  turned_away: Int,
}

pub fn Forecast.moves(self) -> List<Move> {
  @plans.filter_map(plan => if plan is :move(move) { some(move) } else { none })
}

pub fn of(tank: Colony) -> Forecast {
  var dawn = copy tank
  events = night.pass(edit dawn)

  // A wish depends on the tank as its eel finds it, so this goes back over the night turn by turn.
  var seen = copy tank, plans = List<Plan>()
  if events.first() is some(:paired(first, second)) { seen.pair(first, second) }
  for i in 0..tank.eels.size {
    plan = plan_of(i, seen, events)
    if plan is :move(move) { seen = seen.moved(i, move.to) }
    plans.push(plan)
  }

  Forecast {
    plans,
    vacancies: seen.vacancies(),
    new_burrows: dawn.eels[tank.eels.size..].map(one => one.site),
    turned_away: events.count(event => event is :childless(_, _) | :drifted_on),
  }
}

fn plan_of(index: Int, seen: Colony, events: [Event]) -> Plan {
  for event in events {
    if event is :moved(move) and move.mover == index { return :move(move) }
  }

  if seen.wish(index) is some(wish) { return :refused(wish) }
  if seen.outlook(index).is_content() { :stay } else { :stuck }
}
