import ./samples

test "a river file is read" {
  expect json.decode_strict<River>(samples.river_json) == samples.sample_river()
}

fn balance_read(figure: Str) -> Int {
  text = samples.with_field(samples.river_json, "opening_balance", figure)
  json.decode_strict<River>(text).opening_balance
}

test "an opening balance is whole units, up to 10,000,000,000 either way" {
  balance = each(0, 10_000_000_000, -10_000_000_000)
  expect balance_read("{balance}") == balance
  expect balance_read(each("10000000001", "-10000000001", "1.5", "null", `"20"`)) fails json.Error {
    ..,
  }
}

test "a tolerance is up to 10,000,000,000, and is 0 if it's left out" {
  tolerance = each(0, 5, 10_000_000_000)
  text = samples.with_field(samples.river_json, "tolerance", "{tolerance}")
  expect json.decode_strict<River>(text).tolerance == tolerance
  expect json.decode_strict<River>(samples.river_json).tolerance == 0
}

test "limits that make no sense are refused" {
  (good, bad) = each(
    (`"minimum_flow": 10`, `"minimum_flow": 101`),
    (`"minimum_flow": 10`, `"minimum_flow": -1`),
    (`"minimum_flow": 10`, `"minimum_flow": 10.5`),
    (`"max_hourly_change": 20`, `"max_hourly_change": 0`),
    (`"mill": 2`, `"mill": -2`),
  )
  expect json.decode_strict<River>(samples.river_json.replace(good, bad)) fails json.Error { .. }
}
