// What the page calls the eels, and how it tells of their nights.
import ./rules/colony
import ./rules/forecast { Forecast, Plan }
import ./rules/needs { Need }
import ./rules/night { Event }
import ./rules/progress { Advice }

const names: List<Text> = [
  "Noodle", "Tango", "Wicket", "Pickle", "Clementine", "Spigot", "Fennel", "Udon", "Bootlace",
  "Periscope", "Reed", "Marzipan", "Siphon", "Chive", "Linguine", "Tassel", "Wick", "Soba",
  "Hyphen", "Tendril", "Bobbin", "Leek", "Flute", "Twizzle", "Ziti", "Sprig", "Comma", "Nozzle",
  "Bucatini", "Thimble", "Oboe", "Parsnip", "Ribbon", "Crochet", "Straw", "Tilde",
]

expect Set.of(names).size == colony.capacity

pub fn name(index: Int) -> Text {
  require 0 <= index < colony.capacity
  claim result.size <= 10  // It has to fit on a tag.

  names[index]
}

pub table advice(given: Advice) -> Str {
  :reach_in          => "Reach into the tank, then keep your hand very still."
  :hold_still        => "They're hiding. Hold still, and they'll come back up."
  :keep_still        => "Stay still. Each gold ring fills as an eel gets used to you."
  :back_off          => "You're too close for this one to come out. Ease away a little."
  :move_on           => "Nobody here can warm to you any more today. Drift slowly to the others."
  :let_them_eat      => "That's all the trust they have to give today. Let them finish eating."
  :provide(:food)    => "Many are underfed. Turn the current, heap sand downstream, or let them move overnight."
  :provide(:room)    => "Many are crowded. Slow the current, or give them a night to spread out."
  :provide(:lookout) => "Many are lonely. Scoop away the sand that hides them from each other."
  :make_a_vacancy    => "There's no vacancy for another eel. Turn the current or heap sand downstream, then let night fall."
  :end_the_day       => "A good day's visit. Let night fall."
}

pub table how_well(need: Need, percent: Int) -> Text {
  :lookout | 100 => "in sight"
  :lookout | _   => "nobody"
  _        | 100 => "enough"
  _        | _   => "{percent}%"
}

table purpose(need: Need) -> Str {
  :room    => "to have more room"
  :food    => "to find more food"
  :lookout => "to be in sight of a neighbor"
}

fn motive(reason: Need?) -> Text {
  if reason is some(need) { "moved {purpose(need)}" } else { "edged closer to its mate" }
}

pub fn plan(given: Plan) -> Text {
  outcome: Text = match given {
    :move(move) => if move.reason is some(need) {
      "will move {purpose(need)}"
    } else {
      "will edge closer to its mate"
    }
    :refused(wish) =>
      "would move, but {name(wish.objector)} would lose {wish.loss.label.lower_ascii()}"
    :stuck => "can find no better site"
    :stay => "will stay"
  }

  "Tonight: {outcome}."
}

pub fn summary(tonight: Forecast) -> Text {
  (moving, settling) = (tonight.moves().size, tonight.new_burrows.size)
  "{moving} will move, {settling} will settle and {tonight.turned_away} will be turned away."
}

// The pairs who found no vacancy share one line, and so do those who stayed unhappy, since there
// may be many.
pub fn diary(events: [Event]) -> List<Text> {
  var lines = List<Text>(), childless = List<Text>(), stuck = List<Text>()
  for event in events {
    match event {
      :paired(first, second) => lines.push("{name(first)} and {name(second)} began courting.")
      :moved(move) => lines.push("{name(move.mover)} {motive(move.reason)}.")
      :hatched(child, parent) => lines.push("{name(child)} hatched, a child of {name(parent)}.")
      :arrived(newcomer) => lines.push("{name(newcomer)} drifted in and dug a burrow.")
      :childless(first, second) => childless.push("{name(first)} and {name(second)}")
      :drifted_on => continue
      :stuck(resident) => stuck.push(name(resident))
    }
  }

  if not childless.is_empty() {
    parents = if childless is [pair] { pair } else { "{childless.size} pairs" }
    lines.push("{parents} found no vacancy for their young.")
  }

  if events.has(:drifted_on) {
    lines.push("A passing eel found no vacancy, and drifted on.")
  }

  if not stuck.is_empty() { lines.push("{some_of(stuck)} couldn't get a better site.") }
  if lines.is_empty() { ["Everyone stayed put."] } else { lines }
}

fn some_of(eels: [Text]) -> Text {
  match eels {
    [one] => one
    [first, second] => "{first} and {second}"
    else => "{eels[0]} and {eels.size - 1} others"
  }
}

expect diary([]) == ["Everyone stayed put."]

expect diary([:stuck(1), :paired(0, 2), :hatched(7, 0), :stuck(3), :stuck(4)]) == [
  "Noodle and Wicket began courting.",
  "Udon hatched, a child of Noodle.",
  "Tango and 2 others couldn't get a better site.",
]

expect diary([:stuck(1), :hatched(7, 0), :childless(2, 3), :drifted_on]) == [
  "Udon hatched, a child of Noodle.",
  "Wicket and Pickle found no vacancy for their young.",
  "A passing eel found no vacancy, and drifted on.",
  "Tango couldn't get a better site.",
]
