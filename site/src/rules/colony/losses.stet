// Nobody may lose anything by another eel's move, or by a new eel's coming. Otherwise the hungry
// would leapfrog one another until the whole colony was jammed against the upstream glass.
part of colony

// Whether each eel that was there has as much room, as much food and as much lookout as before. Any
// mover is left out, since it may trade one of its own needs for another.
pub spec fn nobody_loses(before: Colony, after: Colony, mover: Int?) -> Bool {
  opaque
  after.eels.size >= before.eels.size and every i in 0..before.eels.size {
    if mover != i and before.outlook(i) returns had {
      after.outlook(i) returns _ and every need: Need { after.outlook(i).of(need) >= had.of(need) }
    }
  }
}

// This is the code that works that out. It's tried on many changes to one tank, so the caller finds
// that tank's outlooks once, and passes them as `had`.
fn Colony.loses_nothing_in(self, after: Colony, had: [Outlook], mover: Int?) -> Bool {
  require had.size == @eels.size <= after.eels.size
  proved require every i, one in had { @outlook(i) returns _ and @outlook(i) == one }
  claim result == nobody_loses(self, after, mover)

  had.size.all_below(i => mover == i or after.outlook(i).has_all_of(had[i]))
}

pub proof fn no_losses_add_up(a: Colony, b: Colony, c: Colony) {
  require nobody_loses(a, b, mover: none) and nobody_loses(b, c, mover: none)

  claim nobody_loses(a, c, mover: none)
}
