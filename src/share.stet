// How many of the simulated builds something happened in.

pub data Share { count: Size, total: Size } where count <= total and total > 0

// To the nearest tenth of a percent, except that "nearly all" and "nearly none" aren't rounded into
// a promise.
pub fn Share.percent(self) -> Text {
  claim (result == "100%") == (@count == @total)
  claim (result == "0%") == (@count == 0)
  claim result != "100.0%" and result != "0.0%"

  if @count == 0 { return "0%" }
  if @count == @total { return "100%" }
  match @rounded_to(1000) {
    0 => "<0.1%"
    1000 => ">99.9%"
    else => "{@rounded_to(1000) / 10}.{@rounded_to(1000) % 10}%"
  }
}

// The share of `whole`, to the nearest whole number.
pub fn Share.rounded_to(self, whole: Size) -> Size {
  claim 2 * (result * @total - whole * @count).abs() <= @total

  (2 * whole * @count + @total) / (2 * @total)
}
