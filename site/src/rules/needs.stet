// What an eel expects of a site: room to sway, a share of the plankton and a neighbor to watch.
import ./current { Current, Place, Strength }
import ./plankton
import ./seabed { Sand, Site }
import ./sight

pub type Percent = Int where 0 <= it <= 100

pub table Need | label: Str | lack: Str {
  room         | "Room"     | "Crowded"
  food         | "Food"     | "Underfed"
  lookout      | "Lookout"  | "Lonely"
}

// How much of each need is met, where 100 is enough.
pub data Outlook { room: Percent, food: Percent, lookout: Percent }

pub fn Outlook.of(self, need: Need) -> Percent {
  match need {
    :room => @room
    :food => @food
    :lookout => @lookout
  }
}

pub fn Outlook.is_content(self) -> Bool { @room == 100 and @food == 100 and @lookout == 100 }

// Whether each need is met at least as well as it was.
pub fn Outlook.has_all_of(self, had: Outlook) -> Bool {
  @room >= had.room and @food >= had.food and @lookout >= had.lookout
}

// The first of room, food and lookout that's less well met than it was.
pub fn Outlook.first_loss_from(self, had: Outlook) -> Need? {
  claim result
    == if @room < had.room {
      some(:room)
    } else if @food < had.food {
      some(:food)
    } else if @lookout < had.lookout {
      some(:lookout)
    } else {
      none
    }

  Need.all.first_where(need => @of(need) < had.of(need))
}

// The need that's furthest from being met, if any is unmet.
pub fn Outlook.complaint(self) -> Need? {
  if @is_content() { none } else { Need.all.min_by(need => @of(need)) }
}

// Of the needs that are better met than they were, the one that was furthest from being met.
pub fn Outlook.chief_gain_over(self, had: Outlook) -> Need? {
  claim is_chief_gain(result, had, self)

  Need.all.filter(need => @of(need) > had.of(need)).min_by(need => had.of(need))
}

// The reason is a need that was gained, and none only if no need was. Any other that was gained had
// been better met, or as well met and comes later in the order of room, food and lookout.
pub spec fn is_chief_gain(reason: Need?, had: Outlook, expected: Outlook) -> Bool {
  named = reason else return every need: Need { expected.of(need) <= had.of(need) }
  expected.of(named) > had.of(named) and every other: Need {
    if expected.of(other) > had.of(other) {
      had.of(named) < had.of(other) or (had.of(named) == had.of(other) and Int(named) <= Int(other))
    }
  }
}

// Everyone that an eel shares the tank with. A mate doesn't crowd it, but does eat its food.
pub data Company { strangers: List<Site> = [], mate: Site? = none }

fn Company.everyone(self) -> List<Site> {
  if @mate is some(site) { @strangers + [site] } else { @strangers }
}

pub fn outlook(sand: Sand, flow: Current, site: Site, company: Company) -> Outlook {
  neighbors = company.everyone()
  mouths = neighbors.map(neighbor => flow.mouth_at(sand, neighbor))
  Outlook {
    room: room(flow.strength, site, company.strangers),
    food: percent(share(sand, flow, flow.mouth_at(sand, site), mouths), flow.strength.share_needed),
    lookout: if neighbors.any(neighbor => sight.can_see(sand, site, neighbor)) { 100 } else { 0 },
  }
}

fn percent(amount: Int, needed: Int) -> Percent { (amount * 100 / needed).clamp(0, 100) }

fn room(strength: Strength, site: Site, strangers: [Site]) -> Percent {
  nearest = strangers.min_by(other => other.spot().squared_distance(site.spot())) else return 100
  percent(site.distance(nearest), strength.room_needed)
}

// To know what food to expect, an eel follows 20 lines of drift through its reach. Each is 5%.
const side_offsets = [-72, -36, 0, 36, 72]
const upward_offsets = [-45, -15, 15, 45]

// The percent of the plankton that's bound for a mouth and gets there, if every rival is feeding.
pub fn share(sand: Sand, flow: Current, mouth: Place, rivals: [Place]) -> Int {
  upstream = rivals.filter(rival => rival.is_ahead_of(mouth))
  side_offsets.sum(side => 5 * clear_lines(sand, flow, mouth, side, upstream))
}

// How many of the lines on one side of a mouth pass over the sand and miss the mouths upstream.
fn clear_lines(sand: Sand, flow: Current, mouth: Place, side: Int, upstream: [Place]) -> Int {
  across = mouth.across + side
  crest = highest_sand_upstream(sand, flow, Place { ..mouth, across })
  upward_offsets.count(up => {
    line = Place { along: mouth.along, across, height: mouth.height + up }
    line.height >= crest and not upstream.any(rival => line.is_in_line_with(rival))
  })
}

fn highest_sand_upstream(sand: Sand, flow: Current, place: Place) -> Int {
  var crest = 0
  for along in -plankton.extent..place.along by 40 {
    spot = flow.spot_under(Place { ..place, along }) else continue
    crest = max(crest, sand.height_at(spot))
  }

  crest
}

// An eel never counts on food that a neighbor upstream will have caught.
pub proof fn nothing_is_expected_in_a_wake(
  sand: Sand,
  flow: Current,
  mouth: Place,
  rivals: [Place],
) {
  require rivals.any(
    rival => rival.along < mouth.along
      and rival.across == mouth.across
      and rival.height == mouth.height
  )
  claim share(sand, flow, mouth, rivals) == 0
}
