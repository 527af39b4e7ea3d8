// Reads the color at a place, which is measured from the middle of the eye.
import test_tabs { BrowserTab, TestColor, css }
import ../rules/colors { Color }
import ../rules/picture { Picture, units_per_pixel }

pub fn picture_color(developed: Picture, x: Int, y: Int) -> Color {
  developed.pixels[(y + 220) / units_per_pixel * picture.width + (x + 360) / units_per_pixel]
}

// A thumbnail is 740 units wide, with the eye's middle 230 from its top.
pub fn thumbnail_color(tab: BrowserTab, target: Str, x: F64, y: F64) -> TestColor {
  scale = tab.bounding_box(target).width / 740.0
  tab.color_at(target, (x + 370.0) * scale, (y + 230.0) * scale)
}

// The color at a point of the scene, which is 1360 wide, with the eye's middle 290 from its top.
pub fn stage_color(tab: BrowserTab, x: F64, y: F64) -> TestColor {
  scale = tab.bounding_box(css(".stage")).width / 1360.0
  tab.color_at(css(".stage"), (x + 680.0) * scale, (y + 290.0) * scale)
}

pub fn moon_color(tab: BrowserTab) -> TestColor { stage_color(tab, 78.0, -112.0) }

// The boat's outline has a dotted red line along its deck.
pub fn shows_deck(tab: BrowserTab) -> Bool {
  List.filled_by(12, x => stage_color(tab, F64(x), 92.6)).any(color => color.r > color.b + 60)
}

pub fn is_dark(color: TestColor) -> Bool { max(color.r, max(color.g, color.b)) < 100 }
