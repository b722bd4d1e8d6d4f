// The scale between the picture and the screen. Tags and marks are measured in the screen's pixels,
// so that they don't shrink with the tank.
import browser
import ./camera { Point }
import ./pens { Pen }

// The tank's width on the screen. Outside this range, tags and marks are scaled along with the rest
// of the picture.
pub type Width = Int where narrowest <= it <= widest
pub const narrowest = 320
pub const widest = 1000

// A narrow tank, as on a phone, has signs in place of words, since a word would dwarf its eel.
pub fn is_narrow(width: Width) -> Bool { width < 600 }

pub fn height_of(width: Width) -> Int { width * 640 / 1000 }

expect F64(height_of(1000)) == camera.height * 1000.0 / camera.width

// The screen's pixels to one of the picture's.
pub fn of(width: Width) -> F64 { F64(width) / camera.width }

pub fn to_screen(point: Point, width: Width) -> Point { point * of(width) }

// From here until it's restored, the pen draws in the screen's pixels.
pub fn draw_in_pixels(pen: Pen, width: Width) {
  shrink = camera.width / F64(width)
  pen.scale(shrink, shrink)
}
