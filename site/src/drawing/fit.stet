// Scales a panel to fit its sheet, leaving room around it for the dimensions.
import ./paths { Bounds }

pub const sheet_width = 900.0
pub const sheet_height = 540.0

const side_margin = 80.0
const top_margin = 66.0
const largest_scale = 3.4

pub data Fit { scale: F64, origin_x: F64, origin_y: F64, leftmost: F64 }

pub fn Fit.new(bounds: Bounds) -> Fit {
  (width, height) = (F64(bounds.width), F64(bounds.height))
  to_fit =
    min((sheet_width - 2.0 * side_margin) / width, (sheet_height - 2.0 * top_margin) / height)
  scale = min(to_fit, largest_scale)
  leftmost = (sheet_width - width * scale) / 2.0
  Fit {
    scale,
    origin_x: leftmost - F64(bounds.left) * scale,
    origin_y: (sheet_height - height * scale) / 2.0,
    leftmost,
  }
}

pub fn Fit.x(self, halves: Int) -> F64 { @origin_x + F64(halves * paths.across) * @scale }
pub fn Fit.y(self, row: Int) -> F64 { @origin_y + F64(row * paths.down) * @scale }

// The zoom at which single knots are easy to count.
pub fn Fit.closest_zoom(self) -> F64 { max(2.0, largest_scale / @scale) }

// Knots that are far smaller than a pixel can't be seen, and a million of them take seconds to
// paint.
pub fn Fit.can_show_knots(self, zoom: F64) -> Bool { @scale * zoom >= 0.3 }
