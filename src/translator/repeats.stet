// Presses a chosen key, or switches the layout, in the way that suits whoever repeats held keys.

part of translator

// A key that the remote machine repeated in the middle of a switch would spoil it unseen, so there
// every key is lifted first.
fn Translator.switch_to(edit self, layout: Int) {
  proved require 0 <= layout < @remote_layouts.size
  claim @only_typed(old self, none) and @accent == old @accent
  claim @remote.layout == layout and @remote.locks == old @remote.locks
  claim @remote.strokes() == (old @remote).strokes()
  claim if layout == old @remote.layout { identical(self, old self) }
  claim @seen().switches
    == (old self).seen().switches + distance(old @remote.layout, layout, @remote_layouts.size)

  if @repeats == :by_remote and layout != @remote.layout { @remote.release_all() }
  @remote.switch_to(layout)
}

// Presses a key that could type, once its modifiers are in place.
fn Translator.send_key(edit self, key: KeyCode, holder: KeyCode) {
  proved require key.kind != :modifier and not @remote.is_switch_key(key, @remote.modifiers)
  claim @only_typed(old self, holder) and @accent == old @accent
  claim @remote.has_pressed(old @remote, key) and @has_stayed(old self)

  match @repeats {
    :forwarded => @remote.hold(key, holder)
    :by_remote => {
      @remote.release(holder)
      @remote.tap(key)
    }
  }
}

// Space or a keypad key would start to type if a modifier were let go while it's down, so only a
// function key is left for the remote machine to repeat.
fn Translator.send_position(edit self, key: KeyCode, holder: KeyCode) {
  proved require key.kind != :modifier and (key == holder or holder.kind != :function)
  proved require not @remote.is_switch_key(key, @remote.modifiers)
  claim @only_typed(old self, holder) and @accent == old @accent and @has_stayed(old self)
  claim @remote.has_pressed(old @remote, key)
    or ((old self).may_repeat(holder) and key == holder and identical(self, old self))

  // On Linux, the keypad would go on typing until Num Lock's key is up.
  if key.kind == :keypad { @remote.lift(:num_lock) }

  if holder.kind != :function {
    @send_key(key, holder)
  } else if not @is_left_to_repeat(key) {
    @remote.hold(key, holder)
  }
}

fn Translator.is_left_to_repeat(self, key: KeyCode) -> Bool {
  @repeats == :by_remote and key.kind == :function and @remote.holders.get(key) == key
}
