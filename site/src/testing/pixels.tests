// Reads the color at a place, which is measured from the middle of the eye.
import ../rules/colors { Color }
import ../rules/picture { Picture, units_per_pixel }

pub fn pixel_at(developed: Picture, x: Int, y: Int) -> Color {
  developed.pixels[(y + 220) / units_per_pixel * picture.width + (x + 360) / units_per_pixel]
}
