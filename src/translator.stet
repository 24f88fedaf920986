// Decides what each local event means, and has the remote keyboard do the same.

import ./keys { KeyCode, Locks }
import ./layout { Layout, RightAlt }
import ./remote { Event, Remote }

pub data Output {
  // What to send to the remote machine, in order.
  events: List<Event> = [],
  // The characters that the remote layout can't produce. Nothing is sent in their place.
  missing: List<Char> = [],
}

pub type Translator {
  local_layout: Layout,
  remote_layout: Layout,
  remote: Remote = Remote(),
  // The local keys that are down, and the local locks.
  held: Set<KeyCode> = Set(),
  locks: Locks = Locks {},
  has_focus: Bool = true,
}

// Starts with the focus, with no key down and every lock off. If that may not be so, call
// `gain_focus` first.
pub fn Translator.new(take local: Layout, take remote: Layout) -> Translator {
  Translator { local_layout: local, remote_layout: remote }
}

// Handles a local key going down. For a key that's down already, this is an auto-repeat.
pub fn Translator.press(edit self, key: KeyCode) -> Output {
  // Without the focus, the release might never be seen.
  if not @has_focus { return Output {} }

  is_repeat = not @held.add(key)
  match key.kind {
    :modifier => {}
    :lock => if not is_repeat {
      @locks = @locks.after(key)
      @remote.hold(key, key)
    }
    :function | :writing | :keypad => @remote.hold(key, key)
  }

  @finish([])
}

// Handles a local key going up.
pub fn Translator.release(edit self, key: KeyCode) -> Output {
  @held.swap_remove(key)
  @remote.release(key)
  @finish([])
}

// Releases every remote key. Presses are then ignored until `gain_focus`.
pub fn Translator.lose_focus(edit self) -> Output {
  @has_focus = false
  @held.clear()
  @remote.release_all()
  @finish([])
}

// Makes the remote locks and modifiers match the local ones. `held` is the local keys that are
// down, of which only the modifiers are pressed. Pass `remote_locks` if the remote machine reports
// them. Otherwise they're taken to be as this translator left them.
pub fn Translator.gain_focus(
  edit self,
  held: [KeyCode],
  locks: Locks,
  remote_locks: Locks? = none,
) -> Output {
  @has_focus = true
  @held = Set.of(held)
  @locks = locks
  @remote.release_all()
  if remote_locks is some(reported) { @remote.report_locks(reported) }
  @finish([])
}

// Every call ends here, so that the remote modifiers and locks are the user's again.
fn Translator.finish(edit self, take missing: List<Char>) -> Output {
  @remote.set_locks(@locks)
  @remote.set_modifiers(@mirrored_modifiers())
  Output { events: @remote.take_events(), missing }
}

// The remote modifier keys that stand for the ones that the user holds.
fn Translator.mirrored_modifiers(self) -> Set<KeyCode> {
  var mirrored = Set<KeyCode>()
  for key in @held {
    if @mirror(key) is some(remote_key) { mirrored.add(remote_key) }
  }

  mirrored
}

fn Translator.mirror(self, key: KeyCode) -> KeyCode? {
  if key.kind != :modifier { return none }
  if key != :alt_right { return key }
  mirror_right_alt(@local_layout.right_alt, @remote_layout.right_alt)
}

// Alt must never arrive as AltGr, nor AltGr as Alt, which opens menus.
table mirror_right_alt(local: RightAlt, remote: RightAlt) -> KeyCode? {
  :alt | :alt => :alt_right
  :alt | _    => :alt_left
  _    | :alt => none
  _    | _    => :alt_right
}
