import ./fixtures { march }
import ./timeline { Day }

const nine_to_five = Shift { opens: 540, closes: 1020 }

test duration {
  "45min", :crew, nine_to_five            => 45
  "6h", :crew, nine_to_five               => 360
  "0.33h", :crew, nine_to_five            => 20
  "1.4min", :crew, nine_to_five           => 1
  "2.5min", :crew, nine_to_five           => 3
  "0.333333h", :crew, nine_to_five        => 20
  "0.3333333h", :crew, nine_to_five       => none
  "0h", :crew, nine_to_five               => 0
  "1.5d", :crew, nine_to_five             => 720
  "1.5d", :drying, nine_to_five           => 2160
  "6", :crew, nine_to_five                => none
  "h", :crew, nine_to_five                => none
  "-0.1min", :crew, nine_to_five          => none
  "nanh", :crew, nine_to_five             => none
  "9000000000000d", :drying, nine_to_five => none
}

test "a date with no time is when the shop opens" {
  expect moment("2027-03-19", nine_to_five) == march(19, 9)
  expect moment("2027-03-19", Shift { opens: 1080, closes: 1320 }) == march(19, 18)
  expect moment(each("2027-03-19 14:30", "2027-03-19   14:30"), nine_to_five) == march(19, 14, 30)
  expect moment(each("2027-03-19 2pm", "March 19", "", "9999-12-31 24:00"), nine_to_five) is none
}

test "a shift closes after it opens" {
  expect shift("9:00 to 17:00") == nine_to_five
  expect shift(each("17:00 to 9:00", "9:00", "9 to 5")) is none
}

test "workdays are named one by one or in ranges" {
  expect workdays("mon, Wednesday to Fri") == [true, false, true, true, true, false, false]
  expect workdays("Sat to Mon") == [true, false, false, false, false, true, true]
  expect workdays(each("", "Mon Tue", "Mon to")) is none
}

test "days off are named one by one or in ranges" {
  expect day_ranges("2027-03-08, 2027-03-26 to 2027-03-28").map(ranges => timeline.days_in(ranges))
    == [8, 26, 27, 28].map(day => Day(march(day, 0) / minutes_per_day))[..]
  expect day_ranges(each("2027-03-09 to 2027-03-08", "2027-02-30")) is none
}
