// Reads the values in a plan, such as "1.5d" or "Tue to Sat". Each function returns none for text
// that it can't read.
import unicode
import ./calendar { Kind, Shift, Workdays }
import ./timeline { DayRange, Minute, Minutes, minutes_per_day, weekday_names }

type Amount = Decimal(6)

// Reads "45min", "6h" or "1.5d", to the nearest minute. A day of the crew's work is one shift, and
// a day of drying is 24 hours.
pub fn duration(text: Str, kind: Kind, shift: Shift) -> Minutes? {
  day = match kind {
    :crew => shift.closes - shift.opens
    :drying => minutes_per_day
  }

  for (suffix, unit) in [("min", 1), ("h", 60), ("d", day)] {
    number = text.strip_suffix(suffix) else continue
    amount = try Amount.read(number)
    if amount < 0 { return none }
    return Minutes.of((try amount.mul_div(unit, 1, :half_up)).to_int(:half_up))
  }

  none
}

// Reads "2027-03-19 14:00". With no time of day, it's the hour at which the shop opens.
pub fn moment(text: Str, shift: Shift) -> Minute? {
  (date, time) = text.cut(' ')
  of_day = if time is some(given) {
    try timeline.parse_minute_of_day(given.trim())
  } else {
    shift.opens
  }

  Minute.of((try timeline.parse_day(date)) * minutes_per_day + of_day)
}

// Reads "9:00 to 17:00".
pub fn shift(text: Str) -> Shift? {
  (first, last) = ends(text)
  opens = try timeline.parse_minute_of_day(first)
  closes = try timeline.parse_minute_of_day(last)
  if opens < closes { Shift { opens, closes } } else { none }
}

// Reads "Mon, Wed to Sat". A range may run on into the next week, as "Fri to Mon" does.
pub fn workdays(text: Str) -> Workdays? {
  var works = [false; 7]
  for item in items(text) {
    (first, last) = ends(item)
    from = try weekday(first)
    for step in 0..=((try weekday(last)) - from).floor_mod(7) { works[(from + step) % 7] = true }
  }

  Workdays.of(works)
}

// Reads "2027-03-08, 2027-03-26 to 2027-03-29".
pub fn day_ranges(text: Str) -> List<DayRange>? {
  var found = List<DayRange>()
  for item in items(text) {
    (first, last) = ends(item)
    from = try timeline.parse_day(first)
    to = try timeline.parse_day(last)
    if to < from { return none }
    found.push(DayRange { first: from, last: to })
  }

  found
}

// The parts between commas, apart from empty ones.
pub fn items(text: Str) -> List<Text> {
  text.split(',').map(item => Text(unicode.trim(item))).filter(item => not item.is_empty())
}

// The two ends of "A to B". A single value is both.
fn ends(text: Str) -> (Str, Str) {
  (first, last) = text.cut_text(" to ")
  (first.trim(), (last else first).trim())
}

fn weekday(text: Str) -> Int? {
  weekday_names.find_where(name => {
    text.equals_no_case_ascii(name) or text.equals_no_case_ascii(name.first_bytes(3))
  })
}
