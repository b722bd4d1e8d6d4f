// Where each tag goes, in the screen's pixels. This has the places that a tag may take, and the
// proof that there's always one. costs.stet says which of them is best.
import math { tau }
import ./berths { is_small, name_corner }
import ./camera { Point }
import ./costs
import ./frames { Frame, Line, Pixels, to_pixels }
import ./poses
import ./zoom { Width, height_of }
import ../rules/colony { Colony }
import ../rules/needs { Need }
import ../words

// At this size a capital is 10 pixels high. Any word is squeezed, if need be, to fit its tag.
pub const font_size = 14
const letter_width = 8
const lettered_height = 16

// Tags keep this far from the picture's edges.
const margin = 2

// A complaint stays within this many pixels of its burrow, if there's room. A name is too long to
// sit among the eels, so it may go further.
const reach = 50

// An eel's burrow on the screen, the pixels to a unit of its body, and any complaint to be shown.
pub data Figure { foot: Point, size: F64, complaint: Need? }

pub fn figures_of(tank: Colony, complaints: [Need?], width: Width) -> List<Figure> {
  require complaints.size == tank.eels.size
  claim result.map(figure => figure.complaint) == complaints

  List.filled_by(tank.eels.size, i => Figure {
    foot: zoom.to_screen(camera.above(tank.sand, tank.eels[i].site.spot()), width),
    size: poses.size_of(tank, i) * zoom.of(width),
    complaint: complaints[i],
  })
}

pub type Topic = complaint(Need) | name

// `owner` is a position in the colony. A tag with no text has just its need's sign.
pub data Tag { owner: Int, topic: Topic, text: Text?, frame: Frame, pointer: Line }

pub type Sheet { pub readonly width: Width, pub readonly tags: List<Tag> = [] }
  // Every tag is wholly in the picture, has the right word, and touches no other.
  claim every tag in @tags { is_in_picture(tag.frame, @width) }
  claim every tag in @tags { is_wording_for(tag.owner, tag.topic, tag.text) }
  // allow(slow-guard): there's at most a tag for each of 36 eels, and one name.
  claim every i, a in @tags {
    every j, b in @tags { i == j or a.frame.is_apart_from(b.frame) }
  }

pub spec fn is_wording_for(owner: Int, topic: Topic, text: Text?) -> Bool {
  match topic {
    :complaint(need) => text is none or text == need.lack.lower_ascii()
    :name => 0 <= owner < colony.capacity and text == words.name(owner)
  }
}

// Where a point of the picture is on the sheet.
pub fn Sheet.pixel_at(self, point: Point) -> Point { zoom.to_screen(point, @width) }

// The eel whose tag is at a point of the picture.
pub fn Sheet.owner_at(self, point: Point) -> Int? {
  @tags.first_where(tag => tag.frame.covers(@pixel_at(point)))?.owner
}

pub fn is_in_picture(frame: Frame, width: Width) -> Bool {
  margin <= frame.x <= width - margin - frame.width
    and margin <= frame.y <= height_of(width) - margin - frame.height
}

// A pointer ends in the very middle of its eel's burrow, or else within the width of its collar and
// nearer to that burrow than to any other.
pub spec fn points_to_its_owner(tag: Tag, figures: [Figure]) -> Bool {
  opaque
  if not 0 <= tag.owner < figures.size { return false }
  (own, end) = (figures[tag.owner], tag.pointer.to)
  gap = (end - own.foot).length()
  identical(end, own.foot)
    or (gap <= 38.0 * own.size
      and every i, other in figures { i == tag.owner or gap < (end - other.foot).length() })
}

// Whether a frame comes within 50 pixels of a burrow, both across and down.
pub spec fn is_by(frame: Frame, figure: Figure) -> Bool {
  (x, y) = (to_pixels(figure.foot.x), to_pixels(figure.foot.y))
  frame.x - 50 <= x <= frame.x + frame.width + 50
    and frame.y - 50 <= y <= frame.y + frame.height + 50
}

// Whether a complaint is by its burrow, or else no frame of its size would have fitted there.
pub spec fn is_close_if_it_can_be(
  frame: Frame,
  figure: Figure,
  width: Width,
  earlier: [Tag],
) -> Bool {
  opaque
  is_by(frame, figure) or every other: Frame {
    if other.width == frame.width and other.height == frame.height and is_by(other, figure) {
      not is_in_picture(other, width)
        or not other.is_apart_from(name_corner)
        or any tag in earlier { not tag.frame.is_apart_from(other) }
    }
  }
}

// Each complaint has a tag, and so has the chosen eel's name. No tag says anything else.
pub spec fn Sheet.says(self, complaints: [Need?], chosen: Int?) -> Bool {
  (every i, complaint in complaints {
    if complaint is some(need) {
      any tag in @tags { tag.owner == i and tag.topic == :complaint(need) }
    }
  })
    and (if chosen is some(i) {
      any tag in @tags { tag.owner == i and tag.topic == :name }
    } else {
      true
    })
    and every tag in @tags {
      match tag.topic {
        :complaint(need) => 0 <= tag.owner < complaints.size and complaints[tag.owner] == need
        :name => chosen == tag.owner
      }
    }
}

// The name keeps off what's `marked`, if it can.
pub fn lay_out(width: Width, figures: [Figure], chosen: Int?, marked: [Frame] = []) -> Sheet {
  require figures.size <= colony.capacity
  require if chosen is some(i) { 0 <= i < figures.size }
  claim never panics  // There's always room.
  claim result.width == width

  claim result.says(figures.map(figure => figure.complaint), chosen)
  claim every tag in result.tags { points_to_its_owner(tag, figures) }
  claim result.keeps_complaints_close(figures)

  var sheet = Sheet { width }
  for i, figure in figures {
    invariant sheet.width == width and sheet.tags.size <= i and sheet.leaves_room()

    need = figure.complaint else continue
    sheet.add_complaint(figures, i, need)
  }

  // The name comes last, so that choosing an eel moves no complaint.
  if chosen is some(i) { sheet.add_name(figures, i, marked) }
  sheet
}

pub spec fn Sheet.keeps_complaints_close(self, figures: [Figure]) -> Bool {
  every i, tag in @tags {
    tag.topic == :name
      or (0 <= tag.owner < figures.size
        and is_close_if_it_can_be(tag.frame, figures[tag.owner], @width, @tags[..i]))
  }
}

// Whether the tags so far leave the berths and the name's corner to be had.
spec fn Sheet.leaves_room(self) -> Bool {
  every tag in @tags {
    is_small(tag.frame, @width) and tag.frame.is_apart_from(name_corner)
  }
}

// The word goes beside the sign if there's open sand for it.
fn Sheet.add_complaint(edit self, figures: [Figure], owner: Int, need: Need) {
  require 0 <= owner < figures.size <= colony.capacity and @tags.size < colony.capacity
  proved require @leaves_room()
  claim never panics
  claim @leaves_room() and @has_gained(old self, figures, owner, :complaint(need))
  claim is_close_if_it_can_be(@tags[@tags.size - 1].frame, figures[owner], @width, old @tags)

  (topic, word) = (Topic.complaint(need), need.lack.lower_ascii())
  long = lettered_height + word.size * letter_width + 10
  if not zoom.is_narrow(@width)
      and @best_frame(figures, owner, topic, long, lettered_height, limit: costs.open_sand)
        is some(frame) {
    return @add(figures, owner, topic, word, frame)
  }

  side = (@width / 40).clamp(13, 19)
  frame = @best_frame(figures, owner, topic, side, side)
    else @any_room_by(figures[owner], topic, side)
    else @best_frame(figures, owner, topic, side, side, may_stray: true)
    else berths.first_free(@width, side, @tags.map(tag => tag.frame))
  @add(figures, owner, topic, none, frame)
}

// The search in rings can miss a gap between tags, so this tries every pixel by the burrow.
fn Sheet.any_room_by(self, figure: Figure, topic: Topic, side: Pixels) -> Frame? {
  require side >= 0
  claim never panics
  claim if result is some(frame) {
    @has_room_for(frame, topic)
      and is_by(frame, figure)
      and frame.width == side
      and frame.height == side
  }

  claim if result is none {
    every frame: Frame {
      if frame.width == side and frame.height == side and is_by(frame, figure) {
        not @has_room_for(frame, topic)
      }
    }
  }

  (x, y) = (to_pixels(figure.foot.x), to_pixels(figure.foot.y))
  (leftmost, highest) = (max(x - reach - side, 0), max(y - reach - side, 0))
  for top in highest..min(y + reach + 1, @width) {
    invariant every frame: Frame {
      if frame.width == side and frame.height == side and is_by(frame, figure) and frame.y < top {
        not @has_room_for(frame, topic)
      }
    }

    for left in leftmost..min(x + reach + 1, @width) {
      invariant every frame: Frame {
        if frame.width == side
            and frame.height == side
            and is_by(frame, figure)
            and frame.y == top
            and frame.x < left {
          not @has_room_for(frame, topic)
        }
      }

      frame = Frame { x: left, y: top, width: side, height: side }
      if @has_room_for(frame, topic) { return frame }
    }
  }

  none
}

fn Sheet.add_name(edit self, figures: [Figure], owner: Int, marked: [Frame]) {
  require 0 <= owner < figures.size <= colony.capacity
  proved require @leaves_room()
  claim never panics
  claim @has_gained(old self, figures, owner, :name)

  name = words.name(owner)
  long = name.size * letter_width + 12
  frame = @best_frame(figures, owner, :name, long, lettered_height, may_stray: true, marked: marked)
    else Frame { ..name_corner, width: long }
  @add(figures, owner, :name, name, frame)
}

// Whether this is the sheet that there was, with one more tag.
spec fn Sheet.has_gained(self, was: Sheet, figures: [Figure], owner: Int, topic: Topic) -> Bool {
  @width == was.width
    and @tags.last() is some(tag)
    and identical(@tags, was.tags + [tag])
    and tag.owner == owner
    and tag.topic == topic
    and points_to_its_owner(tag, figures)
}

fn Sheet.add(
  edit self,
  figures: [Figure],
  owner: Int,
  topic: Topic,
  take text: Text?,
  frame: Frame,
) {
  require 0 <= owner < figures.size
  proved require @has_room_for(frame, topic) and is_wording_for(owner, topic, text)
  claim @has_gained(old self, figures, owner, topic) and @tags[@tags.size - 1].frame == frame

  var pointer = figures[owner].pointer_from(frame)

  // A dune can lift one burrow almost on top of another in the picture.
  if not is_plainly_at(pointer.to, figures, owner) { pointer.to = figures[owner].foot }
  tag = Tag { owner, topic, text, frame, pointer }
  prove points_to_its_owner(tag, figures)
  @tags.push(tag)
}

fn is_plainly_at(point: Point, figures: [Figure], owner: Int) -> Bool {
  gap = (point - figures[owner].foot).length()
  gap <= collar.x * figures[owner].size
    and figures.size.all_below(i => i == owner or gap < (point - figures[i].foot).length())
}

fn Sheet.has_room_for(self, frame: Frame, topic: Topic) -> Bool {
  is_in_picture(frame, @width)
    and (topic == :name or frame.is_apart_from(name_corner))
    and @tags.all(tag => tag.frame.is_apart_from(frame))
}

// Half the width and height of the collar of color round an unhappy eel's burrow, in the units of
// its body.
pub const collar = Point { x: 38.0, y: 17.0 }

// From a tag to the rim of its eel's burrow.
pub fn Figure.pointer_from(self, frame: Frame) -> Line {
  from = frame.spine().nearest_to(@foot)
  way = from - @foot
  radii = (way.x / collar.x).hypot(way.y / collar.y) / @size
  Line { from, to: @foot + way * (0.8 / max(radii, 0.8)) }
}

// Straight below comes first, and wins a tie.
const directions: List<Point> = List.filled_by(16, i => {
  angle = tau * F64(i) / 16.0
  Point { x: angle.sin(), y: angle.cos() }
})

// Tries places in widening rings round a burrow, out to the far side of the picture, for the one
// that costs least.
fn Sheet.best_frame(
  self,
  figures: [Figure],
  owner: Int,
  topic: Topic,
  width: Pixels,
  height: Pixels,
  limit: F64 = 1e9,
  may_stray: Bool = false,
  marked: [Frame] = [],
) -> Frame? {
  require 0 <= owner < figures.size <= colony.capacity and width >= 0 and height >= 0
  claim never panics
  claim if result is some(frame) {
    @has_room_for(frame, topic) and frame.width == width and frame.height == height
  }

  claim if result is some(frame) { may_stray or is_by(frame, figures[owner]) }

  figure = figures[owner]
  (x, y) = (to_pixels(figure.foot.x), to_pixels(figure.foot.y))
  touching = collar * figure.size + Point { x: F64(width), y: F64(height) } / 2.0
  parts = figures.flat_map(one => costs.parts_of(one))
  var best: Frame? = none, lowest = limit
  for ring in 0..28 {
    gap = 2.0 + F64(ring * ring)
    if gap >= lowest { break }
    for way in directions {
      offset = Point { x: way.x * (touching.x + gap), y: way.y * (touching.y + gap) }
      frame = @nudged_inside(Frame.around(figure.foot + offset, width, height))
      if not (may_stray or frame.gap_to(x, y) <= reach) or not @has_room_for(frame, topic) {
        continue
      }

      // The slower costs are added only while the place could still win.
      var cost = costs.of_distance(gap, way) + costs.of_hiding_eels(frame, parts)
      if cost < lowest { cost += costs.of_hiding_marks(frame, marked) }
      if cost < lowest { cost += costs.of_doubt(frame, owner, figures, @tags) }
      if cost < lowest {
        best = frame
        lowest = cost
      }
    }
  }

  best
}

fn Sheet.nudged_inside(self, frame: Frame) -> Frame {
  Frame {
    ..frame,
    x: max(margin, min(frame.x, @width - margin - frame.width)),
    y: max(margin, min(frame.y, height_of(@width) - margin - frame.height)),
  }
}
