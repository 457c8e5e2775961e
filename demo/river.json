{
  "limits": {"minimum_flow": 10, "maximum_flow": 100, "max_hourly_change": 20},
  "travel_hours": {"mill": 2, "orchards": 5},
  "accounts_from": "2027-03-01T00:00:00Z"
}
