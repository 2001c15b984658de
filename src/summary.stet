// The totals that a run prints.
import ./accuracy { miss_of }
import ./geometry { Side }
import ./outcome { Reason }
import ./plan { Plan }
import ./street { Street }

pub type Summary {
  repeats: Int,
  segments: Int = 0,
  divided: Int = 0,
  pieces: Int = 0,
  ranges: Int = 0,
  claimed: Int = 0,
  nonexistent: Int = 0,
  reasons: List<Reason> = [],       // one for each exception
  straight_errors: List<F64> = [],  // one for each address in a range, in millimetres
  along_errors: List<F64> = [],
}

pub fn Summary.new(repeats: Int) -> Summary { Summary { repeats } }

pub fn Summary.add(edit self, street: Street, plan: Plan) {
  @segments += street.segments.size
  @pieces += plan.ranges.pieces.size
  for group in plan.ranges.pieces.chunks_by(piece => piece.segment) {
    if group.size > 1 { @divided += 1 }
  }

  for piece in plan.ranges.pieces {
    for side in Side.all {
      range = piece.range(side) else continue
      @ranges += 1
      @claimed += range.size()
      @nonexistent += plan.real.nonexistent_in(range)
    }
  }

  for entry in plan.entries {
    if entry.outcome is :exception(reason) { @reasons.push(reason) }
    if miss_of(entry) is some(miss) {
      @straight_errors.push(miss.straight)
      @along_errors.push(miss.along)
    }
  }
}

pub fn Summary.report(self) -> Text {
  var text = count_line("addresses", @straight_errors.size + @reasons.size)
  text += count_line("  in ranges", @straight_errors.size)
  text += count_line("  exceptions", @reasons.size)
  for reason in Reason.all {
    count = @reasons.count(other => other == reason)
    if count > 0 { text += count_line("    {reason.name}", count) }
  }

  if @repeats > 0 { text += count_line("repeated rows left out", @repeats) }
  text += count_line("segments", @segments)
  text += count_line("  divided", @divided)
  text += count_line("  pieces in all", @pieces)
  text += count_line("ranges", @ranges)
  text += count_line("  numbers claimed", @claimed)
  text += count_line("  nonexistent numbers", @nonexistent)
  text += error_line("position error", @straight_errors)
  text + error_line("  along the street", @along_errors)
}

fn count_line(label: Str, count: Int) -> Text {
  "{label.pad_end(24)}{count.with_commas().pad_start(10)}\n"
}

fn error_line(label: Str, errors: [F64]) -> Text {
  if errors.is_empty() { return "" }
  sorted = errors.sorted_by(error => error)
  mean = sorted.sum() / F64(sorted.size)
  most = sorted[(sorted.size * 95).ceil_div(100) - 1]
  largest = sorted[sorted.size - 1]
  "{label.pad_end(24)}mean {shown(mean)}, 95% within {shown(most)}, largest {shown(largest)}\n"
}

fn shown(millimetres: F64) -> Text { "{(millimetres / 1000.0).to_fixed(1)} m" }

test "95% of the errors are within the figure given" {
  expect error_line("", List.filled_by(40, index => F64(40 - index) * 1000.0)).trim()
    == "mean 20.5 m, 95% within 38.0 m, largest 40.0 m"
  expect error_line("", [1240.0]).trim() == "mean 1.2 m, 95% within 1.2 m, largest 1.2 m"
  expect error_line("", []) == ""
}
