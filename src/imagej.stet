// Reads a stack's counts from ImageJ's description, which has a `key=value` on each line.
import ./dimensions { Dimensions }

pub data Counts { images: Int, dimensions: Dimensions }

// Returns none if the description isn't ImageJ's.
pub fn counts_in(description: [u8]) -> Counts? {
  if not description.starts_with("ImageJ=") { return none }
  Counts {
    images: count_of(description, "images="),
    dimensions: Dimensions {
      colors: count_of(description, "channels="),
      planes: count_of(description, "slices="),
      times: count_of(description, "frames="),
    },
  }
}

// ImageJ leaves a count of 1 out of its description.
fn count_of(description: [u8], key: Str) -> Int {
  for line in description.split('\n') {
    if line.trim_end().strip_prefix(key)?.to_int() is some(count) { return count }
  }

  1
}
