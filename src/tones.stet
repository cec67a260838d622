// Turns heights and energies into colors.
import ./exposure { Exposure, Spread }
import ./grid { Grid, border }
import ./mesh { Field }
import ./png { Color }

// Troughs are dark and crests are light, as under a ripple tank's lamp.
pub const water_colors: List<Color> = blend([0x04122e, 0x0f3f78, 0x2f7fb8, 0x93cde6, 0xf6fdff])

// Calm water is black, and more energy glows brighter.
pub const energy_colors: List<Color> =
  blend([0x05030f, 0x35106b, 0x932b6e, 0xe2593a, 0xfbb13c, 0xfff8cf])

fn blend(stops: [Int]) -> List<Color> {
  List.filled_by(256, tone => {
    place = tone * (stops.size - 1)
    (from, to) = (stops[place / 255], stops[place.ceil_div(255)])
    [red, green, blue] = [16, 8, 0].map(shift => {
      (start, end) = ((from >> shift) & 255, (to >> shift) & 255)
      u8(start + (end - start) * (place % 255) / 255)
    }) else panic("there are three channels")

    Color { red, green, blue }
  })
}

// Tones follow height up to about `knee`, and its logarithm from there to `top`. So the faint waves
// behind a slit can be seen in the same picture as the bright ones in front.
pub data Scale { knee: F64, top: F64 }

// The highest few waves are off the top, or the spike under a dripper would dim the rest.
pub fn scale_for(spread: Spread) -> Scale {
  match spread {
    :flat => Scale { knee: 1, top: 1 }
    :waves(median, near_highest) => Scale { knee: median / 2, top: near_highest }
  }
}

// Returns 0 for flat water, 1 for a crest at the top of the scale and -1 for such a trough.
pub fn Scale.level(self, height: F64) -> F64 { (height / @knee).asinh() / (@top / @knee).asinh() }

pub fn Scale.height_at(self, level: F64) -> F64 { @knee * (level * (@top / @knee).asinh()).sinh() }

pub fn snapshot_png(heights: Field, grid: Grid, scale: Scale) -> List<u8> {
  png.encode(
    pixels(grid, (column, row) => (scale.level(F64(heights[row][column])) + 1) / 2),
    water_colors,
  )
}

pub fn energy_png(exposure: Exposure, grid: Grid, scale: Scale) -> List<u8> {
  png.encode(
    pixels(grid, (column, row) => scale.level(exposure.energy(column, row).sqrt())),
    energy_colors,
  )
}

// Makes a pixel for each cell inside the border, from the top down, given its tone from 0 to 1.
fn pixels(grid: Grid, tone: fn(Size, Size) -> F64) -> List<List<u8>> {
  List.filled_by(
    grid.rows - 2 * border,
    down => List.filled_by(grid.columns - 2 * border, across => {
      u8((256 * tone(border + across, grid.rows - border - 1 - down)).to_int_clamped(0, 255))
    }),
  )
}
