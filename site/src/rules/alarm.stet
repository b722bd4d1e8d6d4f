// When eels duck into their burrows, and when they come out again.
import ./colony { Colony }
import ./hand { Hand }
import ./sight

// An eel is `bolting` for the one beat in which its neighbors can see it go.
pub type Nerve = out | bolting(panic: Int) | hiding(beats: Int)

// An eel follows a neighbor whose panic is greater than its own trust, and its mate whatever the
// panic. Panic fades as it's passed on.
const first_panic = 70
const fading = 6

// An eel that's ready to come out looks again this often, while the hand still frightens it.
const peek_beats = 6

// Each eel has its own idea of how long is safe, so they don't all come up together.
pub fn patience(index: Int) -> Int { 4 + index * 7 % 17 }

// Whether one eel is bolting, in sight of another and in more of a panic than that one has trust.
pub spec fn warns(tank: Colony, nerves: [Nerve], from: Int, to: Int) -> Bool {
  nerves.size == tank.eels.size
    and 0 <= from < nerves.size
    and 0 <= to < nerves.size
    and nerves[from] is :bolting(panic)
    and panic > tank.eels[to].trust.level()
    and sight.can_see(tank.sand, tank.eels[to].site, tank.eels[from].site)
}

// Whether one eel is bolting, in sight of another whose mate it is.
pub spec fn leads_its_mate(tank: Colony, nerves: [Nerve], from: Int, to: Int) -> Bool {
  nerves.size == tank.eels.size
    and 0 <= from < nerves.size
    and 0 <= to < nerves.size
    and nerves[from] is :bolting(_)
    and tank.eels[to].mate == from
    and sight.can_see(tank.sand, tank.eels[to].site, tank.eels[from].site)
}

// Whether an eel may follow this other one down. Its mate counts only if no neighbor warns it.
pub spec fn alarms(tank: Colony, nerves: [Nerve], from: Int, to: Int) -> Bool {
  warns(tank, nerves, from, to)
    or (leads_its_mate(tank, nerves, from, to)
      and not any other in 0..nerves.size { warns(tank, nerves, other, to) })
}

pub spec fn is_alarmed(tank: Colony, nerves: [Nerve], index: Int) -> Bool {
  any from in 0..nerves.size {
    warns(tank, nerves, from, index) or leads_its_mate(tank, nerves, from, index)
  }
}

// The first neighbor that an eel sees bolting in enough of a panic, or else its mate if it sees
// that bolting, and what's left of the panic.
pub fn alarm_seen(tank: Colony, nerves: [Nerve], index: Int) -> (Int, Int)? {
  require nerves.size == tank.eels.size and 0 <= index < nerves.size
  claim (result is none) == not is_alarmed(tank, nerves, index)
  claim if result is some((from, _)) { alarms(tank, nerves, from, index) }

  watcher = tank.eels[index]
  for i, nerve in nerves {
    if nerve is :bolting(panic)
        and panic > watcher.trust.level()
        and sight.can_see(tank.sand, watcher.site, tank.eels[i].site) {
      return (i, panic - fading)
    }
  }

  if watcher.mate is some(mate)
      and nerves[mate] is :bolting(panic)
      and sight.can_see(tank.sand, watcher.site, tank.eels[mate].site) {
    return (mate, panic - fading)
  }

  none
}

// What one eel does in the next beat.
pub fn react(tank: Colony, nerves: [Nerve], visitor: Hand?, index: Int) -> Nerve {
  require nerves.size == tank.eels.size and 0 <= index < nerves.size
  claim (result is :bolting(_))
    == (nerves[index] is :out
      and (is_frightened(tank, visitor, index) or is_alarmed(tank, nerves, index)))
  claim if nerves[index] is :out { result is not :hiding(_) }

  match nerves[index] {
    :out if is_frightened(tank, visitor, index) => :bolting(first_panic)
    :out => if alarm_seen(tank, nerves, index) is some((_, panic)) { :bolting(panic) } else { :out }
    :bolting(_) => :hiding(26 + patience(index))
    :hiding(beats) if beats > 0 =>
      :hiding(beats - (if sees_one_out(tank, nerves, index) { 2 } else { 1 }))
    :hiding(_) => if is_frightened(tank, visitor, index) { :hiding(peek_beats) } else { :out }
  }
}

pub fn is_frightened(tank: Colony, visitor: Hand?, index: Int) -> Bool {
  require 0 <= index < tank.eels.size
  claim if result {
    visitor is some(near) and hand.may_frighten(near, tank.eels[index])
  }

  claim if visitor is some(near) and near.frightens(tank.eels[index]) { result }

  visitor is some(near) and near.frightens(tank.eels[index])
}

// A neighbor that's feeding is a sign that it's safe.
fn sees_one_out(tank: Colony, nerves: [Nerve], index: Int) -> Bool {
  nerves.size.any_below(
    i => nerves[i] is :out and sight.can_see(tank.sand, tank.eels[index].site, tank.eels[i].site)
  )
}
