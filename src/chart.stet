// The pieces of a bar chart for a terminal.
import ./share { Share }
import ./timeline { Day }

const bar_width = 20
const partial_blocks: [Str; 8] = ["", "▏", "▎", "▍", "▌", "▋", "▊", "▉"]
const max_days = 16

// A percentage and its bar, which is dotted out to the same width for any share.
pub fn bar(share: Share) -> Text {
  eighths = share.rounded_to(bar_width * 8)
  filled = "█".repeat(eighths / 8) + partial_blocks[eighths % 8]
  "{share.percent().pad_start(6)} {filled}{"·".repeat(bar_width - eighths.ceil_div(8))}"
}

// Evenly spaced days that end with `last`, and go back toward `first`. Few enough fit on a screen.
pub fn days_to_show(first: Day, last: Day) -> List<Day> {
  require first <= last

  step = (last - first + 1).ceil_div(max_days)
  count = (last - first) / step + 1
  List.filled_by(count, row => Day(last - (count - 1 - row) * step))
}
