// The lemma that relates a schedule to the rest of it.
part of schedule

pub proof fn same_flow_as_whole(rest: Schedule, whole: Schedule, hour: Hour) {
  require rest.is_rest_of(whole), whole.from <= rest.from <= hour
  decreases hour.number

  claim rest.flow_before(hour) == whole.flow_before(hour)

  if hour > rest.from {
    same_flow_as_whole(rest, whole, Hour { number: hour.number - 1 })
  }
}
