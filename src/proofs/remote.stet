// Why a report of the remote layout adds no stroke.

part of remote

// A report changes only which layout a stroke is taken to be in.
proof fn as_many_strokes(
  events: [Event],
  earlier: [Event],
  first: Locks,
  setup: Setup,
  report: Report,
) {
  claim strokes_in(events, earlier, first, Setup { ..setup, report }).size
    == strokes_in(events, earlier, first, setup).size

  if events.size > 0 {
    as_many_strokes(events[..events.size - 1], earlier, first, setup, report)
  }
}
