// Paints a frame, layer by layer.
import browser
import ./camera { Point }
import ./charts { Chart }
import ./cues { Cue }
import ./dunes { Relief }
import ./eels
import ./frames { Frame }
import ./glove
import ./marks { Mark }
import ./pens { Pen }
import ./placement { Figure, Sheet }
import ./plants
import ./poses { size_of }
import ./scene { Scene }
import ./specks
import ./tags
import ./water
import ./zoom
import ../rules/colony { Colony }
import ../rules/needs { Need }
import ../rules/seabed { Sand }
import ../rules/visit { Visit }

// What's drawn over the tank: the hand, and all that explains the tank.
pub data Overlay { fingertip: Point?, cue: Cue?, chart: Chart?, marks: List<Mark>, selected: Int? }

// The sand is slow to paint and seldom changes, so it's kept on a canvas of its own. The tags are
// slow to place, so their sheet is kept too, with the figures, the choice and the marks that it was
// made for.
pub type Painter {
  pen: Pen,
  sand_pen: Pen,
  sand: Sand,
  relief: Relief,
  pub readonly sheet: Sheet,
  figures: List<Figure> = [],
  chosen: Int? = none,
  marked: List<Frame> = [],
}
  claim @sheet.says(@figures.map(figure => figure.complaint), @chosen)

pub fn Painter.new(canvas: HTMLCanvasElement) -> Painter? {
  spare = try document.create_element("canvas").as<HTMLCanvasElement>()
  Painter {
    pen: try canvas.get_context("2d"),
    sand_pen: try spare.get_context("2d"),
    sand: Sand.level(),
    relief: Relief(Sand.level()),
    sheet: placement.lay_out(zoom.widest, [], none),
  }
}

pub fn Painter.paint(edit self, tank: Colony, today: Visit, scene: Scene, overlay: Overlay) {
  @prepare(tank.sand)
  @draw_ground(tank, scene)
  if overlay.cue is some(shown) { shown.draw(@pen, tank.sand) }
  chart = if scene.darkness < 0.5 { overlay.chart } else { none }
  if chart is some(shown) { shown.draw(@pen, tank, scene.seconds) }
  complaints = List.filled_by(tank.eels.size, i => chart?.complaint_of(i))
  for index in poses.back_to_front(tank) {
    @draw_resident(tank, today, scene, index, complaints[index])
  }

  if overlay.selected is some(index) { tags.draw_chosen_ring(@pen, tank, index) }
  water.draw_sunbeams(@pen, scene.seconds)
  water.draw_night(@pen, scene.darkness)
  @draw_afloat(tank, today, scene)
  if overlay.fingertip is some(tip) and today.visitor is some(near) {
    glove.draw(@pen, tip, near, scene.seconds)
  }

  // Tags come last, so that nothing hides one.
  @place_tags(tank, complaints, overlay.selected, overlay.marks)
  marks.draw(@pen, overlay.marks, tank.sand, @sheet.width)
  tags.draw(@pen, @sheet, 1.0 - 0.6 * scene.darkness)
}

fn Painter.draw_ground(self, tank: Colony, scene: Scene) {
  water.draw_backdrop(@pen, scene.seconds)
  @pen.draw_image(@sand_pen.canvas, 0, 0, camera.width, camera.height)
  water.draw_caustics(@pen, tank.sand, scene.seconds)
  plants.draw(@pen, tank.sand, scene.lean(tank), scene.seconds)
  for journey in scene.journeys { journey.draw_trail(@pen, tank, scene.since_midnight) }
}

// These are drawn over the dark, so they show at night.
fn Painter.draw_afloat(self, tank: Colony, today: Visit, scene: Scene) {
  for journey in scene.journeys {
    journey.draw_swimmer(@pen, tank, size_of(tank, journey.swimmer), scene.since_midnight)
  }

  speed = F64(tank.flow.strength.speed)
  lead = speed * scene.beat_fraction
  specks.draw(@pen, today.water.specks, scene.flow_angle, speed, lead, scene.darkness)
  for flash in scene.flashes { flash.draw(@pen) }
}

fn Painter.draw_resident(
  self,
  tank: Colony,
  today: Visit,
  scene: Scene,
  index: Int,
  complaint: Need?,
) {
  (one, pose) = (tank.eels[index], scene.poses[index])
  spot = one.site.spot()
  burrow = camera.above(tank.sand, spot)
  size = size_of(tank, index)
  spine = scene.spine(tank, index)

  // No dune hides this, so a tag always has something to point at.
  if complaint is some(need) {
    @pen.save()
    @pen.translate(burrow.x, burrow.y)
    @pen.scale(size, size)
    tags.draw_collar(@pen, need, spine)
    @pen.restore()
  }

  @pen.save()
  @relief.clip(@pen, burrow.x, F64(spot.y))
  @pen.translate(burrow.x, burrow.y)
  @pen.scale(size, size)
  if complaint is none { eels.draw_mound(@pen) }
  eels.draw_hole(@pen)
  if today.visitor is not none { eels.draw_warmth(@pen, one.trust) }
  if not spine.is_empty() {
    eels.clip_to_burrow(@pen)
    eels.draw(@pen, one.species, index, spine, pose)
  }

  @pen.restore()
}

fn Painter.place_tags(edit self, tank: Colony, complaints: [Need?], chosen: Int?, shown: [Mark]) {
  claim @sheet.says(complaints, chosen)  // Even if it's a sheet that was kept.

  width = @pen.canvas.client_width.clamp(zoom.narrowest, zoom.widest)
  figures = placement.figures_of(tank, complaints, width)
  marked = marks.frames_of(shown, tank.sand, width)
  if width == @sheet.width and figures == @figures and chosen == @chosen and marked == @marked {
    return
  }

  @sheet = placement.lay_out(width, figures, chosen, marked)
  @figures = figures
  @chosen = chosen
  @marked = marked
}

// Matches the canvases to the screen, and repaints the sand if it's out of date.
fn Painter.prepare(edit self, sand: Sand) {
  if pens.is_lost(@pen) or pens.is_lost(@sand_pen) { return }
  ratio = min(window.device_pixel_ratio, 2.0)
  pixels = (F64(@pen.canvas.client_width) * ratio).to_int_clamped(320, 2400)
  if not pens.is_ready(@pen, pixels) { pens.resize(@pen, pixels) }
  if not pens.is_ready(@sand_pen, pixels) or sand != @sand {
    @sand = sand
    @relief = Relief(sand)
    pens.resize(@sand_pen, pixels)
    @relief.draw(@sand_pen)
  }
}
