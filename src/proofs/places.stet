// Rounding doesn't move a place on a line by as much as a millimetre.
part of geometry

proof fn leg_reaches(leg: Leg, mark: F64, next: F64, along: F64) {
  require 0.0 <= mark <= along <= next <= max_length, next == mark + leg.start.distance(leg.end)
  claim if leg.point_at((along - mark) / (next - mark)) returns point {
    leg.reaches(along - mark, point)
  }

  (length, gap, ahead) = (leg.start.distance(leg.end), next - mark, along - mark)
  if leg.point_at(ahead / gap) returns point {
    stays_close(F64(point.x - leg.start.x), F64(leg.end.x - leg.start.x), length, gap, ahead)
    stays_close(F64(point.y - leg.start.y), F64(leg.end.y - leg.start.y), length, gap, ahead)
  }
}

// `gap` is the leg's length as the marks have it, and `whole` is how far one coordinate changes.
proof fn stays_close(moved: F64, whole: F64, length: F64, gap: F64, ahead: F64) {
  require 0.99 <= length <= 3e12, whole.abs() <= 1.001 * length + 0.001
  require (gap - length).abs() <= 0.4, 0.0 <= ahead <= gap
  claim 0.0 <= ahead / gap <= 1.0
  claim if (moved - whole * (ahead / gap)).abs() <= 0.51 {
    (moved - whole / length * ahead).abs() <= 1.0
  }

  (slope, fraction) = (whole / length, ahead / gap)
  prove slope.abs() <= 1.01
  prove 0.0 <= fraction <= 1.0
  prove (fraction * length - ahead).abs() <= 0.41
  prove (slope * (fraction * length) - slope * ahead).abs() <= 0.42
  prove (slope * (fraction * length) - whole * fraction).abs() <= 0.01
}

pub proof fn share_stays_within(start: F64, end: F64, share: F64) {
  require 0.0 <= start <= end <= max_length, 0.0 <= share <= 1.0
  claim ((start + (end - start) * share - start) - (end - start) * share).abs() <= 1.0
  claim 0.0 <= end * share <= end
}
