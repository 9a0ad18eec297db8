// A made-up zebrafish larva seen from above, whose cells fire at known times.
//
// Positions are fractions of the picture's width, with y measured from the fish's midline.

pub const frame_count = 100

data Ellipse { x: F64, y: F64, half_length: F64, half_width: F64 }

// This is 1 at the center and falls to 0 at the edge, as the thickness of an egg does.
fn Ellipse.thickness(self, x: F64, y: F64) -> F64 {
  max(1.0 - ((x - @x) / @half_length).powi(2) - ((y - @y) / @half_width).powi(2), 0.0).sqrt()
}

// The body is mirrored about its midline.
const forebrain = Ellipse { x: 0.13, y: 0.025, half_length: 0.08, half_width: 0.045 }
const midbrain = Ellipse { x: 0.29, y: 0.07, half_length: 0.12, half_width: 0.105 }
const hindbrain = Ellipse { x: 0.52, y: 0.0, half_length: 0.23, half_width: 0.115 }
const spinal_cord = Ellipse { x: 0.75, y: 0.0, half_length: 0.35, half_width: 0.05 }
const body = [forebrain, midbrain, hindbrain, spinal_cord]

// `onsets` are the frames in which it fires.
pub data Cell { x: F64, y: F64, onsets: List<Int>, brightness: F64 = 1.0 }

const cell_radius = 0.026

// A flash to each eye in turn travels back through the brain. A cell's label is its position
// plus 1.
pub const cells: List<Cell> = [
  Cell { x: 0.28, y: -0.1, onsets: [15] },
  Cell { x: 0.28, y: 0.1, onsets: [60] },
  Cell { x: 0.46, y: 0.05, onsets: [18] },
  Cell { x: 0.46, y: -0.05, onsets: [63] },
  Cell { x: 0.6, y: 0.0, onsets: [20, 65], brightness: 2.6 },  // Its center saturates as it fires.
  Cell { x: 0.82, y: 0.0, onsets: [23, 68] },
  Cell { x: 0.13, y: 0.025, onsets: [] },
]

const rest_ratio = 0.5
const firing_change = 2.0
const decay_frames = 3.0

// The true ratio of the two markers.
pub fn Cell.ratio(self, frame: Int) -> F64 {
  var change = 0.0
  for onset in @onsets {
    if frame >= onset {
      change += firing_change * (F64(onset - frame) / decay_frames).exp()
    }
  }

  rest_ratio * (1.0 + change)
}

// What's at one place: how much of the markers, and which cell if any.
pub data Tissue { density: F64, cell: Size? = none }

pub fn tissue_at(x: F64, y: F64) -> Tissue {
  var density = 0.0
  for organ in body { density = max(density, 0.4 * organ.thickness(x, y.abs())) }
  for at, cell in cells {
    outline = Ellipse { x: cell.x, y: cell.y, half_length: cell_radius, half_width: cell_radius }
    thickness = outline.thickness(x, y)
    if thickness > 0.0 {
      return Tissue { density: density + cell.brightness * thickness, cell: at }
    }
  }

  Tissue { density }
}

pub fn Tissue.label(self) -> u16 {
  if @cell is some(at) { u16(at + 1) } else { 0 }
}

pub fn Tissue.ratio(self, frame: Int) -> F64 {
  if @cell is some(at) { cells[at].ratio(frame) } else { rest_ratio }
}
