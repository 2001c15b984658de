// Guesses whether a map is in degrees.
import ../street { Street }

// Read as metres, longitudes and latitudes would put a whole town within any allowed distance, and
// every range would seem right. They show as a map near 0 0 with most segments under a metre long.
pub fn looks_like_degrees(streets: [Street]) -> Bool {
  var short = 0, long = 0
  for street in streets {
    for segment in street.segments {
      start = segment.line.legs[0].start
      if start.x.abs() > 360_000 or start.y.abs() > 360_000 { return false }
      if segment.line.length() < 1000.0 { short += 1 } else { long += 1 }
    }
  }

  short > long
}
