// The icons and colors that the map and the panels share.
import icons
import ./rules/place { Kind }

// This is how many `source-` classes style.css has.
const color_count = 8

pub const withdrawal = icons.arrow_up_from_line

pub fn color_of(source: Int) -> Int { source % color_count }

pub table icon_of(kind: Kind) -> icons.Drawing {
  :headwater => icons.mountain_snow
  :dam       => icons.dam
  :town      => icons.building_2
  :farm      => icons.wheat
  :wetland   => icons.bird
}
