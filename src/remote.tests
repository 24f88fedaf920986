fn holding(modifier: KeyCode) -> Remote {
  require modifier.kind == :modifier

  var remote = Remote {}
  remote.set_modifiers_without_tap(Set.of([modifier]))
  _ = remote.take_events()
  remote
}

test "only the modifiers that differ are sent, and the lifts go first" {
  var remote = Remote {}
  remote.set_modifiers_without_tap(Set.of([KeyCode.shift_left, :control_left]))
  expect remote.take_events() == [:down(:shift_left), :down(:control_left)]

  // Alt is tapped before that, since the lift would be a tap of Ctrl+Shift.
  remote.set_modifiers_without_tap(Set.of([KeyCode.alt_right, :control_left]))
  expect remote.take_events()
    == [:down(:alt_left), :up(:alt_left), :up(:shift_left), :down(:alt_right)]
}

test "a lock is toggled with no modifier down" {
  var remote = holding(:control_left)
  remote.report_locks(Locks { caps: true })
  remote.set_locks(Locks { caps: true })
  expect remote.take_events() == []
  remote.set_locks(Locks { caps: true, num: true })
  expect remote.take_events() == [:up(:control_left), :down(:num_lock), :up(:num_lock)]
  expect remote.locks == Locks { caps: true, num: true }
}

test "a held key repeats, and its holder's release lifts it" {
  var remote = Remote {}
  remote.hold(:z, :y)
  remote.hold(:z, :y)
  remote.release(:z)
  expect remote.take_events() == [:down(:z), :down(:z)]
  remote.release(:y)
  expect remote.take_events() == [:up(:z)]
}

test "a second holder takes a key over" {
  var remote = Remote {}
  remote.hold(:z, :a)
  remote.hold(:z, :b)
  remote.release(:a)
  expect remote.take_events() == [:down(:z), :up(:z), :down(:z)]
  remote.release(:b)
  expect remote.take_events() == [:up(:z)]
}

test "a holder that chooses another key lets go of the first" {
  var remote = Remote {}
  remote.hold(:x, :a)
  remote.hold(:y, :a)
  expect remote.take_events() == [:down(:x), :up(:x), :down(:y)]
}

test "everything is released, with the modifiers last" {
  var remote = holding(:shift_left)
  remote.hold(:x, :a)
  remote.release_all()
  expect remote.take_events() == [:down(:x), :up(:x), :up(:shift_left)]
}

test "a switch lifts the modifiers, and then taps its keys once for each layout that it passes" {
  var remote = Remote([:alt, :alt, :alt], :control_shift)
  tap: List<Event> = [
    :down(:control_left),
    :down(:shift_left),
    :up(:shift_left),
    :up(:control_left),
  ]
  remote.set_modifiers_without_tap(Set.of([KeyCode.alt_right]))
  remote.switch_to(0)
  expect remote.take_events() == [:down(:alt_right)]
  remote.switch_to(2)
  expect remote.take_events()
    == [Event.down(:control_left), :up(:control_left), :up(:alt_right)] + tap + tap
  remote.switch_to(0)
  expect remote.take_events() == tap and remote.layout == 0
}

test "a Space that's down is lifted before Meta+Space, and other keys stay down" {
  var remote = Remote([:alt, :alt], :meta_space)
  remote.hold(:a, :a)
  remote.hold(:space, :space)
  _ = remote.take_events()
  remote.switch_to(1)
  expect remote.take_events()
    == [:up(:space), :down(:meta_left), :down(:space), :up(:space), :up(:meta_left)]
}

test "a tap of the switch is never passed on" {
  var remote = Remote([:alt, :alt], :alt_shift)
  remote.set_modifiers_allowing_tap(Set.of([KeyCode.alt_right, :shift_right]))
  expect remote.take_events() == [:down(:alt_right), :down(:shift_right)]
  remote.set_modifiers_allowing_tap(Set.of([KeyCode.shift_right]))
  expect remote.take_events() == [:down(:control_left), :up(:control_left), :up(:alt_right)]
}
