import ../samples { colony_at, raise_dune, site }

test "a vacancy is in sight of an eel, clear of it, and neither in its wake nor upstream of it" {
  vacancies = colony_at([site(10, 5)]).vacancies()
  expect vacancies.has(site(10, 3)) and vacancies.has(site(15, 4)) and vacancies.has(site(5, 6))
  for refused in [site(10, 5), site(11, 6), site(14, 5), site(6, 5), site(16, 4)] {
    expect not vacancies.has(refused)
  }
}

test "an empty tank has no vacancy, and nor has a full one, though it has the sand for one" {
  expect Colony.empty().vacancies() == []
  corner = samples.block(0, 5, 0, 5)
  expect colony_at(corner[..35]).vacancies().has(site(2, 9)) and colony_at(corner).vacancies() == []
}

// Worked out slowly, from what the cards would show with a new eel at each site.
fn plain_vacancies(tank: Colony) -> List<Site> {
  before = tank.outlooks()
  seabed.all_sites.filter(at => {
    var after = copy tank
    if not after.admit(Eel { species: :freckled, site: at, hatched: 1 }) { return false }
    cards = after.outlooks()
    cards.last() == Outlook { room: 100, food: 100, lookout: 100 }
      and before.size.all_below(i => Need.all.all(need => cards[i].of(need) >= before[i].of(need)))
  })
}

test "the vacancies are those that a plain reading of the cards would find" (
  sites: [Site; 7],
  dune: Site,
  flow: Current,
) {
  set_time_limit(120s)
  var tank = colony_at(sites[..each(2, 7)])
  tank.flow = flow
  raise_dune(edit tank, dune, handfuls: 6)
  for i in 1..min(tank.eels.size, 4) by 2 { tank.pair(i - 1, i) }
  expect tank.vacancies() == plain_vacancies(tank)
}
