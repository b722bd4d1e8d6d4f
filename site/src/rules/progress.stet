// How far the colony has come, and what would help it most.
import ./colony { Colony }
import ./forecast { Forecast }
import ./hand { Hand }
import ./needs { Need, Outlook }
import ./visit { Visit }

// Each stage takes this many content eels, and this much trust on average.
pub table Stage | title: Str         | content: Int | trust: Int {
  bare          | "Bare sand"        | 0            | 0
  heads         | "A few wary heads" | 6            | 10
  patch         | "A shy patch"      | 10           | 35
  garden        | "A garden"         | 15           | 60
  meadow        | "A waving meadow"  | 20           | 80
}

pub fn Stage.is_met(self, content: Int, trust: Int) -> Bool {
  content >= @content and trust >= @trust
}

pub fn stage(content: Int, trust: Int) -> Stage {
  Stage.all.last_where(one => one.is_met(content, trust)) else :bare
}

pub fn Stage.next(self) -> Stage? { Stage.all.get(Int(self) + 1) }

pub type Advice =
  | reach_in
  | hold_still
  | keep_still
  | back_off
  | move_on
  | let_them_eat
  | provide(Need)
  | make_a_vacancy
  | end_the_day

// Trust comes first, then the day's meal, and then the lie of the sand.
pub fn advice(
  tank: Colony,
  today: Visit,
  outlooks: [Outlook],
  tonight: Forecast? = none,
) -> Advice {
  if tank.eels.any(one => one.trust.can_grow()) {
    return if today.visitor is some(near) { how_to_visit(tank, today, near) } else { :reach_in }
  }

  if outlooks.size.any_below(i => outlooks[i].is_content() and not tank.eels[i].is_fed()) {
    return :let_them_eat
  }

  if common_complaint(outlooks) is some(need) { return :provide(need) }
  if tonight is some(expected) and expected.vacancies.is_empty() and not tank.is_full() {
    return :make_a_vacancy
  }

  :end_the_day
}

fn how_to_visit(tank: Colony, today: Visit, near: Hand) -> Advice {
  var nearby = 0, crowded = 0
  for i, one in tank.eels {
    if not one.trust.can_grow() or not near.is_near(one) { continue }
    if today.nerves[i] is :out { return :keep_still }
    nearby += 1
    if near.crowds(one) { crowded += 1 }
  }

  if nearby == 0 { :move_on } else if crowded == nearby { :back_off } else { :hold_still }
}

// The commonest complaint, if over a quarter of the colony is unhappy.
pub fn common_complaint(outlooks: [Outlook]) -> Need? {
  complaints = outlooks.filter_map(outlook => outlook.complaint())
  if 4 * complaints.size <= outlooks.size { return none }
  Need.all.max_by(need => complaints.count(complaint => complaint == need))
}
