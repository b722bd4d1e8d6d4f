// Nobody loses anything. That's the test that both a move and a new eel have to pass.
part of colony

// Whether everyone but the mover has as much room, as much food and as much lookout as before.
pub spec fn costs_nobody(before: Colony, after: Colony, mover: Int) -> Bool {
  opaque
  after.eels.size == before.eels.size and every i in 0..before.eels.size {
    i == mover or every need: Need { after.outlook(i).of(need) >= before.outlook(i).of(need) }
  }
}

spec fn others_keep(tank: Colony, mover: Int, had: [Outlook]) -> Bool {
  opaque
  had.size == tank.eels.size
    and every i in 0..tank.eels.size { i == mover or tank.outlook(i).has_all_of(had[i]) }
}

// Neighbors drive off an eel whose move would cost them anything. Otherwise the hungry would
// leapfrog one another until the whole colony was jammed against the upstream glass.
fn Colony.suits_others(self, mover: Int, had: [Outlook]) -> Bool {
  require had.size == @eels.size
  claim result == others_keep(self, mover, had)

  @eels.size.all_below(i => i == mover or @outlook(i).has_all_of(had[i]))
}

// Whether each eel that was there has as much room, as much food and as much lookout as before.
pub spec fn nobody_loses(before: Colony, after: Colony) -> Bool {
  opaque
  after.eels.size >= before.eels.size and every i in 0..before.eels.size {
    if before.outlook(i) returns had {
      after.outlook(i) returns _ and every need: Need { after.outlook(i).of(need) >= had.of(need) }
    }
  }
}

pub proof fn no_losses_add_up(a: Colony, b: Colony, c: Colony) {
  require nobody_loses(a, b) and nobody_loses(b, c)

  claim nobody_loses(a, c)
}

spec fn all_keep(tank: Colony, had: [Outlook]) -> Bool {
  opaque
  had.size <= tank.eels.size and every i in 0..had.size {
    tank.outlook(i) returns _ and tank.outlook(i).has_all_of(had[i])
  }
}

fn Colony.leaves_all_with(self, had: [Outlook]) -> Bool {
  require had.size <= @eels.size
  claim result == all_keep(self, had)

  had.size.all_below(i => @outlook(i).has_all_of(had[i]))
}
