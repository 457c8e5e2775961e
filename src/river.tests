import ./samples

test "a river file is read" {
  expect json.decode_strict<River>(samples.river_json) == samples.sample_river()
}

test "limits that make no sense are refused" {
  (good, bad) = each(
    (`"minimum_flow": 10`, `"minimum_flow": 101`),
    (`"minimum_flow": 10`, `"minimum_flow": -1`),
    (`"minimum_flow": 10`, `"minimum_flow": 10.5`),
    (`"max_hourly_change": 20`, `"max_hourly_change": 0`),
    (`"mill": 2`, `"mill": -2`),
  )
  expect json.decode_strict<River>(samples.river_json.replace(good, bad)) fails json.Error { .. }
}
