import ./needs { Percent }
import ./samples { colony_of, raise_dune, site }
import ./seabed { Site }

// What an eel that's out does with no hand near, from the rules' words: whom it follows, and in how
// much of a panic. The first two eels are mates.
fn plain_follow(tank: Colony, panics: [Int?], index: Int) -> (Int, Int)? {
  watcher = tank.eels[index]
  var seen = List<(Int, Int)>()
  for i, one in tank.eels {
    if panics[i] is some(panic) and sight.can_see(tank.sand, watcher.site, one.site) {
      seen.push((i, panic))
    }
  }

  neighbors = seen.filter(((_, panic)) => panic > watcher.trust.level())
  mates = seen.filter(((i, _)) => i + index == 1)
  (from, panic) = try (neighbors + mates).first()
  (from, panic - 6)
}

test "in every small tank, each eel follows just whom the plain rule says" {
  trust: Percent = each(0, 63, 64, 100)
  mate_at: Site = each(site(8, 6), site(13, 5), site(14, 5))
  var tank = colony_of([(site(8, 5), trust), (mate_at, 100), (site(4, 5), trust), (site(9, 8), 0)])
  tank.pair(0, 1)
  if each(false, true) { raise_dune(edit tank, site(10, 5)) }

  // Each of the four is out, hiding, or bolting in one of three panics.
  choices: List<Nerve> = [:out, :hiding(9), :bolting(70), :bolting(64), :bolting(-2)]
  for code in 0..5.pow(4) {
    nerves = List.filled_by(4, i => choices[code / 5.pow(i) % 5])
    panics = nerves.map(nerve => if nerve is :bolting(panic) { some(panic) } else { none })
    for i, nerve in nerves {
      next = react(tank, nerves, none, i)
      if nerve is not :out {
        expect next is :hiding(_)
        continue
      }

      expected = plain_follow(tank, panics, i)
      expect alarm_seen(tank, nerves, i) == expected
      expect next == if expected is some((_, panic)) { Nerve.bolting(panic) } else { Nerve.out }
    }
  }
}
