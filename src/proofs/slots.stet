// The lemmas that carry what's true of each slot over to every hour.
part of slots

pub proof fn one_more_slot(
  opening_flow: Flow,
  slots: [Hour],
  settings: [Setting],
  next: Hour,
  setting: Setting,
) {
  require slots.size == settings.size, every slot in slots { slot < next }

  claim every hour: Hour {
    setting_at(opening_flow, slots + [next], settings + [setting], hour)
      == if hour < next {
        setting_at(opening_flow, slots, settings, hour)
      } else if hour == next {
        setting
      } else {
        setting.held()
      }
  }
}

proof fn mirrored_flow(slots: [Hour], settings: [Setting], schedule: Schedule, hour: Hour) {
  require mirror(slots, settings, schedule)
  decreases hour.number

  claim schedule.flow_before(hour)
    == flow_before_slot(schedule.opening_flow, settings, count_before(slots, hour))

  if hour > schedule.from {
    mirrored_flow(slots, settings, schedule, Hour { number: hour.number - 1 })
  }
}

pub proof fn same_in_every_hour(slots: [Hour], settings: [Setting], schedule: Schedule) {
  require mirror(slots, settings, schedule)

  claim every hour: Hour {
    schedule.setting_at(hour) == setting_at(schedule.opening_flow, slots, settings, hour)
  } by {
    mirrored_flow(slots, settings, schedule, hour)
  }
}

pub proof fn safe_in_every_hour(
  limits: Limits,
  slots: [Hour],
  settings: [Setting],
  schedule: Schedule,
) {
  require mirror(slots, settings, schedule), is_safe(limits, schedule.opening_flow, settings)
  require limits.is_in_range(schedule.opening_flow) or slots.first() == schedule.from

  claim schedule.keeps_to(limits)

  prove every hour: Hour {
    if hour >= schedule.from { schedule.is_safe_at(limits, hour) }
  } by {
    mirrored_flow(slots, settings, schedule, hour)
  }
}
