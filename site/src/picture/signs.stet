// The sign and the color of each complaint, which the tank and the guide share.
import ../rules/needs { Need }

// An SVG path, drawn on a disc of radius 10 at the origin.
pub table shape(need: Need) -> Literal {
  :room    => "M-6.8 -5 L-0.6 0 L-6.8 5 Z M6.8 -5 L6.8 5 L0.6 0 Z"
  :food    => "M-7.5 -2.5 H7.5 A7.5 7 0 0 1 3 4 V6 H-3 V4 A7.5 7 0 0 1 -7.5 -2.5 Z"
  :lookout => "M-8.5 0 Q0 -11 8.5 0 Q0 11 -8.5 0 Z M-3 0 A3 3 0 0 0 3 0 A3 3 0 0 0 -3 0 Z"
}

pub table meaning(need: Need) -> Str {
  :room    => "Two arrows press in: it needs room."
  :food    => "An empty bowl: it needs food."
  :lookout => "An eye: it needs a neighbor in sight."
}

pub table color(need: Need) -> Literal {
  :room    => "#6a2c96"
  :food    => "#8f2c16"
  :lookout => "#14489c"
}

pub const ink = "#fff3ea"
