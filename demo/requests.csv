point,from,until,flow,priority
mill,2027-03-01T14:00:00Z,2027-03-01T17:00:00Z,25,2
orchards,2027-03-01T19:00:00Z,2027-03-01T23:00:00Z,30,1
