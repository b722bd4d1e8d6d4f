// Where a new eel may settle.
part of colony

// Whether a site is free, and a new, single eel would be content there and cost no eel anything.
pub spec fn is_vacancy(tank: Colony, site: Site) -> Bool {
  opaque
  tank.eels.size < 36
    and tank.is_free(site)
    and is_content(tank.joined_at(site), tank.eels.size)
    and nobody_loses(tank, tank.joined_at(site), mover: none)
}

pub fn Colony.vacancies(self) -> List<Site> {
  claim every site: Site { result.has(site) == is_vacancy(self, site) }

  if @is_full() { return [] }
  had = @outlooks()
  proof seabed.every_site_is_listed()
  var found = List<Site>()
  for at, site in seabed.all_sites {
    invariant every one in found { is_vacancy(self, one) }
    invariant every one in seabed.all_sites[..at] {
      if is_vacancy(self, one) { found.has(one) }
    }

    if not @is_free(site) { continue }
    after = @joined_at(site)
    if after.outlook(had.size).is_content() and @loses_nothing_in(after, had, mover: none) {
      found.push(site)
    }
  }

  found
}

// Whichever single eel takes a vacancy, it's content and costs nobody anything.
pub proof fn a_vacancy_suits_any_eel(before: Colony, after: Colony, site: Site) {
  spec new = before.eels.size

  require is_vacancy(before, site)
  require after.sand == before.sand and after.flow == before.flow and after.eels.size == new + 1
  require every i, one in before.eels {
    after.eels[i].site == one.site and after.eels[i].mate == one.mate
  }

  require after.eels[new].site == site and after.eels[new].mate is none

  claim is_content(after, new) and nobody_loses(before, after, mover: none)

  spec tried = before.joined_at(site)
  prove every i in 0..=new {
    if tried.outlook(i) returns had { after.outlook(i) returns _ and after.outlook(i) == had }
  } by {
    layout_decides_outlook(tried, after, i)
  }
}
