// Decides whether the remote machine gets a tap of Alt, Meta, Alt+Shift or Ctrl+Shift. Only the
// user's own may go through, which a modifier's press begins and a release finishes. Remote says
// whether a tap is begun, and never lets one of its switch through.

part of translator

// What a call has handled, as far as a tap is concerned.
type Cause =
  | modifier_press
  // The repeat of a key that the remote machine repeats by itself.
  | remote_repeat
  | release
  | new_local_layout
  | other

// This has to be asked before the key is sent, while a first press still differs from a repeat.
fn Translator.cause_of_press(self, key: KeyCode) -> Cause {
  if key.kind == :modifier { return :modifier_press }
  if @is_left_to_repeat(key) { :remote_repeat } else { :other }
}

type TapRule =
  // The call may finish a tap.
  | let_through
  // It finishes none, but may leave one for a later release to finish.
  | leave_open
  // It finishes none, and leaves none begun.
  | spoil

// `is_change` is whether the remote modifiers have to change to be the user's.
table tap_rule(cause: Cause, is_begun: Bool, is_meta_in_tap: Bool, is_change: Bool) -> TapRule {
  // Windows's AltGr lifts the Ctrl that came with it, which mustn't finish a tap.
  :modifier_press   | _     | _     | _     => :leave_open
  // The repeat ends a tap by itself, and mustn't come with the Ctrl or Alt that would spoil one.
  :remote_repeat    | _     | _     | _     => :leave_open
  :release          | true  | false | _     => :let_through
  // A Mac keeps the 4 of Cmd+Shift+4, so what looks like a tap with that Cmd may be none.
  :release          | true  | true  | _     => :leave_open
  // If Windows's AltGr goes up before its Ctrl, that Ctrl is pressed, which mustn't begin a tap.
  :release          | false | _     | _     => :spoil
  :new_local_layout | _     | _     | false => :leave_open
  :new_local_layout | _     | _     | true  => :spoil
  :other            | _     | _     | _     => :spoil
}

// Gives the remote machine the user's modifiers at the end of a call, by the rule for its cause. In
// the middle of a call, no change of modifiers is allowed to be a tap.
fn Translator.settle_modifiers(edit self, cause: Cause) {
  wanted = @mirrored_modifiers()
  is_change = wanted != @remote.modifiers
  rule = tap_rule(cause, @remote.is_tapping, @is_meta_in_tap, is_change)
  if is_change and rule == :let_through {
    @remote.set_modifiers_allowing_tap(wanted)
  } else if is_change {
    @remote.set_modifiers_without_tap(wanted)
  }

  if rule == :spoil { @remote.spoil_tap() }

  // The left Ctrl can keep a tap going after that Meta is up, so only a new tap forgets it.
  is_new_tap = cause == :modifier_press and is_change
  @is_meta_in_tap =
    (@left_meta == :control and @held.has(:meta_left)) or (@is_meta_in_tap and not is_new_tap)
}
