// Compares the whole command's report with the slow model's, on generated plans.
import ./beta { Beta }
import ./main { labels_under, report_of }
import ./model { BusyShop, Production, Trim }

fn expect_model(production: Production, trim: Trim?) {
  var options: List<Text> = ["--runs", "{model.builds}"]
  if trim is some(given) { options.extend(["--shorten", production.option_for(given)]) }
  report = with Beta = production.luck { report_of(production.plan(), options) }
  rows = report.lines().filter(line => line.starts_with("  ") and line.contains("%")).map(line => {
    line.words().filter(word => word.is_ascii()).join(" ")  // The bars aren't ASCII.
  })

  expect rows.sorted() == production.rows(trim)
  expect labels_under("How often each job was critical", report) == production.critical_order()
  waits_title = "How often a critical job waited for someone who was away"
  waited_for = rows.filter(row => row.starts_with("p")).map(row => Text(row.cut(' ').0))
  expect labels_under(waits_title, report) == waited_for.sorted()
  expect report.contains(waits_title) == not waited_for.is_empty()
  (_, orders) = report.cut_text("\nEach person's jobs, in order\n")
  expect (orders is none) == production.hands.is_empty()
  expect (orders else "").lines().map(line => Text(line)) == production.order_rows()
}

test "every figure in a report agrees with a slow model" (production: Production, trim: Trim?) {
  expect_model(Production { ..production.without_calls(), hands: [] }, trim)
}

test "with people, the figures and the orders agree with the slow model" (
  production: Production,
  trim: Trim?,
) {
  expect_model(production.without_calls(), trim)
}

test "with work calls, the figures and the orders agree with the slow model" (
  production: Production,
  trim: Trim?,
) {
  expect_model(production, trim)
}

test "in a busy shop, the figures and the orders agree with the slow model" (
  busy: BusyShop,
  trim: Trim?,
) {
  expect_model(busy.production(), trim)
}

test "with people who are often away, the waits for them agree with the slow model" (
  busy: BusyShop,
  is_away: [[Bool; 14]; 3],
  trim: Trim?,
) {
  var production = busy.production()
  for person in 0..3 {
    for day in 1..=14 {
      if is_away[person][day - 1] { production.hands[person].away.push(day) }
    }
  }

  expect_model(production, trim)
}
