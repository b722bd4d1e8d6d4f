import ../rules/current { Current }
import ../rules/samples { colony_at, raise_dune, site }
import ../rules/seabed { Site }

fn figures_in(tank: Colony, width: Width) -> List<Figure> {
  figures_of(tank, tank.outlooks().map(outlook => outlook.complaint()), width)
}

// What would keep someone from reading the tags.
fn illegible(tank: Colony, width: Width, chosen: Int) -> List<Text> {
  tags = lay_out(width, figures_in(tank, width), chosen).tags
  var faults = List<Text>()
  for i, outlook in tank.outlooks() {
    var expected = List<Topic>()
    if outlook.complaint() is some(need) { expected.push(:complaint(need)) }
    if i == chosen { expected.push(:name) }
    if tags.filter(tag => tag.owner == i).map(tag => tag.topic) != expected {
      faults.push("{i} has the wrong tags")
    }
  }

  for tag in tags {
    (frame, owner) = (tag.frame, tag.owner)
    picture = Frame { x: 0, y: 0, width, height: width * 64 / 100 }
    if frame.shared_area(picture) < frame.width * frame.height { faults.push("{owner} is cut off") }
    if tags.count(it => it.frame.shared_area(frame) > 0) > 1 { faults.push("{owner} overlaps") }
    if frame.height < (if tag.text is none { 12 } else { 16 }) { faults.push("{owner} is tiny") }
  }

  faults
}

test "any colony's tags are whole, apart and large enough, at any width" (
  sites: [Site; 36],
  dunes: [Site; 3],
  flow: Current,
  width: Width,
  chosen: u8,
) {
  var tank = colony_at(sites)
  tank.flow = flow
  for top in dunes { raise_dune(edit tank, top) }
  expect illegible(tank, width, Int(chosen) % tank.eels.size) == []
}

test "there's room for every tag when 36 eels are packed into a corner" {
  (left, front) = (each(0, 15), each(0, 5))
  var tank = colony_at(
    seabed.all_sites.filter(it => left <= it.column < left + 6 and front <= it.row < front + 6)
  )

  if each(false, true) { raise_dune(edit tank, site(left + 3, front + 3)) }
  expect illegible(tank, each(320, 928), 21) == []
}
