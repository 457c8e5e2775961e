import ./samples { at }

test "an hour is read with any offset, and shown in UTC" {
  expect Hour.read("2027-03-01T11:00:00+02:00") == at(9)
  expect "{at(9)}" == "2027-03-01T09:00:00Z"
}

test "anything but a whole hour in the calendar is refused" {
  text = each(
    "",
    "2027-03-01T09:00:00",
    "2027-03-01T09:30:00Z",
    "2027-03-01T09:00:00.5Z",
    "2027-03-01T09:00:00+05:30",
    "1969-12-31T23:00:00Z",
  )
  expect Hour.read(text) is none
}

test "every hour reads back" (hour: Hour) { expect Hour.read("{hour}") == hour }
