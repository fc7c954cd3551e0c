// What `seconds` cost at one cent a minute.
fn at_a_cent(seconds: Int) -> Ticks { 10_000 * seconds }

fn by_each_rule(total: Ticks) -> Text {
  Rounding.all.map(rule => "{rule.name} {to_cents(total, rule)}").join(", ")
}

test "each rule rounds in its own way" {
  expect by_each_rule(1) == "half_up 0.00, half_even 0.00, up 0.01, down 0.00"
  expect by_each_rule(at_a_cent(30)) == "half_up 0.01, half_even 0.00, up 0.01, down 0.00"
  expect by_each_rule(at_a_cent(90)) == "half_up 0.02, half_even 0.02, up 0.02, down 0.01"
}

test "thirds of a cent add up to whole cents" {
  rule = each(Rounding.all)
  expect to_cents(at_a_cent(20) * 3, rule) == 0.01
  expect to_cents(at_a_cent(40) * 3, rule) == 0.02
}

expect approximate(at_a_cent(40)) == 0.006667
