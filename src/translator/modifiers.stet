// Mirrors the modifiers that the user holds on the remote machine.

part of translator

// Puts back the locks and modifiers that were borrowed, in the middle of a call.
fn Translator.restore(edit self) {
  claim identical(self, Translator { ..old self, remote: @remote })
    and @remote.follows(old @remote, none)
    and @has_stayed(old self)
  claim @remote.locks == @locks and @remote.strokes() == (old @remote).strokes()
  claim every key: KeyCode {
    @remote.modifiers.has(key) == (key.kind == :modifier and @is_meant_to_be_down(key))
  }

  claim if old @remote.locks == @locks { identical(@remote.holders, old @remote.holders) }
  claim if (old self).has_nothing_to_restore() { identical(self, old self) }

  @remote.set_locks(@locks)
  @remote.set_modifiers_without_tap(@mirrored_modifiers())
}

// The remote modifier keys that stand for the ones that the user holds.
fn Translator.mirrored_modifiers(self) -> Set<KeyCode> { @mirrored_in(@remote_layout()) }

// The same, if this remote layout were on.
fn Translator.mirrored_in(self, layout: Layout) -> Set<KeyCode> {
  claim every key: KeyCode {
    result.has(key) == (key.kind == :modifier and @is_meant_in(layout, key))
  }

  var mirrored = Set<KeyCode>()
  for key in @held {
    invariant every added in mirrored { added.kind == :modifier and @is_meant_in(layout, added) }
    invariant every done in @held {
      if not _rest.has(done) and @mirror(layout, done) is some(wanted) { mirrored.has(wanted) }
    }

    if @mirror(layout, key) is some(remote_key) { mirrored.add(remote_key) }
  }

  mirrored
}

fn Translator.mirror(self, layout: Layout, key: KeyCode) -> KeyCode? {
  if key.kind != :modifier or @local_layout.is_phantom(key, @held) { return none }
  if key == :meta_left and @left_meta == :control { return :control_left }
  if key != :alt_right { return key }
  any_has_alt_graph = @remote_layouts.any(other => other.right_alt != :alt)
  mirror_right_alt(@local_layout.right_alt, layout.right_alt, any_has_alt_graph)
}

// Alt must never arrive as AltGr, which Linux may keep from one layout in all the others. Nor must
// AltGr arrive as Alt, which opens menus. On Windows, AltGr would arrive as Ctrl+Alt and take the
// left Ctrl up with it, so there it's only ever borrowed.
table mirror_right_alt(local: RightAlt, remote: RightAlt, any_has_alt_graph: Bool) -> KeyCode? {
  :alt | :alt       | false => :alt_right
  :alt | _          | _     => :alt_left
  _    | :alt_graph | _     => :alt_right
  _    | _          | _     => none
}
