fn percent(count: Size, total: Size) -> Text { Share { count, total }.percent() }

test percent {
  0, 10_000      => "0%"
  1, 10_000      => "<0.1%"
  5, 10_000      => "0.1%"
  1, 2           => "50.0%"
  2, 3           => "66.7%"
  9_994, 10_000  => "99.9%"
  9_999, 10_000  => ">99.9%"
  10_000, 10_000 => "100%"
}
