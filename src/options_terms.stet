// The terms for claims that a run goes by its command line.
part of options

import ./state_file { StateFile }

// Only the command line can change a value: from what the state had if the run retunes one, and
// otherwise from the default.
pub spec fn is_asked_for(settings: Settings, options: Options) -> Bool {
  if options.retune and last StateFile.load returned some(saved) {
    changes_just_the_given(saved.settings, settings, options)
  } else {
    changes_just_the_given(defaults, settings, options)
  }
}

spec fn changes_just_the_given(before: Settings, now: Settings, options: Options) -> Bool {
  now.table_size == (options.table_size else before.table_size)
    and now.timeouts.idle == (options.idle_timeout else before.timeouts.idle)
    and now.timeouts.active == (options.active_timeout else before.timeouts.active)
}
