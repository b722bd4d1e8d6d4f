// Where each tag goes, in the screen's pixels.
import ./camera { Point }
import ./frames { Frame }
import ../rules/colony { Colony }
import ../rules/needs { Need }
import ../rules/seabed { Site }
import ../words

// On a screen that's outside this range, tags are scaled along with the rest of the picture.
pub type Width = Int where narrowest <= it <= widest
pub const narrowest = 320
pub const widest = 1000

// Tags keep this far from the picture's edges.
const margin = 2

// An eel's burrow on the screen, and any complaint to be shown.
pub data Figure { foot: Point, site: Site, complaint: Need? }

pub fn figures_of(tank: Colony, complaints: [Need?], width: Width) -> List<Figure> {
  zoom = F64(width) / camera.width
  List.filled_by(tank.eels.size, i => Figure {
    foot: camera.above(tank.sand, tank.eels[i].site.spot()) * zoom,
    site: tank.eels[i].site,
    complaint: complaints[i],
  })
}

pub type Topic = complaint(Need) | name

// `owner` is a position in the colony.
pub data Tag { owner: Int, topic: Topic, text: Text?, frame: Frame }

pub type Sheet { pub readonly width: Width, pub readonly tags: List<Tag> = [] }
  // Every tag is wholly in the picture, and touches no other.
  claim every tag in @tags { is_in_picture(tag.frame, @width) }
  // allow(slow-guard): there's at most a tag for each of 36 eels, and one name.
  claim every i, a in @tags {
    every j, b in @tags { i == j or a.frame.is_apart_from(b.frame) }
  }

fn height_of(width: Width) -> Int { width * 640 / 1000 }

expect F64(height_of(1000)) == camera.height * 1000.0 / camera.width

fn is_in_picture(frame: Frame, width: Width) -> Bool {
  margin <= frame.x <= width - margin - frame.width
    and margin <= frame.y <= height_of(width) - margin - frame.height
}

pub fn lay_out(width: Width, figures: [Figure], chosen: Int?) -> Sheet {
  claim result.width == width

  // Each complaint has a tag, and so has the chosen eel's name. No tag says anything else.
  claim every i, figure in figures {
    if figure.complaint is some(need) {
      any tag in result.tags { tag.owner == i and tag.topic == :complaint(need) }
    }
  }

  claim if chosen is some(i) {
    any tag in result.tags { tag.owner == i and tag.topic == :name }
  }

  claim every tag in result.tags {
    match tag.topic {
      :complaint(need) => 0 <= tag.owner < figures.size and figures[tag.owner].complaint == need
      :name => chosen == tag.owner
    }
  }

  var sheet = Sheet { width }
  for i, figure in figures {
    need = figure.complaint else continue
    sheet.add_complaint(figures, i, need)
  }

  if chosen is some(i) { sheet.add_name(figures, i) }
  sheet
}

fn Sheet.add_complaint(edit self, figures: [Figure], owner: Int, need: Need) {
  zoom = F64(@width) / camera.width
  burrows = figures.map(one => one.foot / zoom)
  shift = Point { x: sidestep(burrows, owner), y: 20.0 + 17.0 * F64(stagger(figures, owner)) }
  @add(owner, :complaint(need), need.lack.lower_ascii(), burrows[owner] + shift)
}

// How far a tag shifts sideways, to get out from behind an eel that stands in front of it.
fn sidestep(burrows: [Point], owner: Int) -> F64 {
  offsets = burrows.map(other => other - burrows[owner])
  blocker = offsets.filter(it => 15.0 < it.y < 160.0).min_by(it => it.x.abs()) else return 0.0
  -blocker.x.sign() * (56.0 - blocker.x.abs()).clamp(0.0, 26.0)
}

// The tags of eels that are side by side would overlap, so every other one is set lower.
fn stagger(figures: [Figure], owner: Int) -> Int {
  site = figures[owner].site
  is_flanked = figures.any(other => other.site.row == site.row and other.site.is_beside(site))
  if is_flanked { site.column % 2 } else { 0 }
}

fn Sheet.add_name(edit self, figures: [Figure], owner: Int) {
  (name, burrow) = (words.name(owner), figures[owner].foot * (camera.width / F64(@width)))
  side = if burrow.x > 0.8 * camera.width { -1.0 } else { 1.0 }
  @add(owner, :name, name, burrow + Point { x: side * (32.0 + 3.5 * F64(name.size)) })
}

fn Sheet.add(edit self, owner: Int, topic: Topic, text: Str, center: Point) {
  zoom = F64(@width) / camera.width
  frame = Frame.around(center * zoom, (7 * text.size + 12) * @width / 1000, 16 * @width / 1000)
  @tags.push(Tag { owner, topic, text, frame })
}
