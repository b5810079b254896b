// Where things go in the picture. The origin is the mattress's top left corner.
import ../bed { Bed, Row }

pub const square_width = 100.0
pub const row_height = 110.0
pub const head_y = 72.0
pub const mattress_height = 490.0

// The floor on each side of the bed.
const margin = 125.0

const picture_height = 590.0
const blanket_top = 128.0

pub fn mattress_width(bed: Bed) -> F64 { F64(bed.width) * square_width }

fn picture_width(bed: Bed) -> F64 { mattress_width(bed) + 2.0 * margin }

pub fn view_box(bed: Bed) -> Text { "{-margin} -50 {picture_width(bed)} {picture_height}" }

// The editor numbers the squares along the top, and totals the stripes on the right.
pub fn editor_view_box(bed: Bed) -> Text { "-108 -84 {mattress_width(bed) + 260.0} 626" }

// Converts a pixel of the picture's element, in which it's centered and as large as will fit.
pub fn x_at_pixel(bed: Bed, pixel: F64, width: F64, height: F64) -> F64 {
  scale = min(width / picture_width(bed), height / picture_height)
  mattress_width(bed) / 2.0 + (pixel - width / 2.0) / scale
}

pub fn center_x(column: Int) -> F64 { (F64(column) + 0.5) * square_width }

pub fn top_y(row: Row) -> F64 { blanket_top + F64(Int(row)) * row_height }

pub fn center_y(row: Row) -> F64 { top_y(row) + row_height / 2.0 }
