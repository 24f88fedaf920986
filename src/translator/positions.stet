// Sends a key that means its position: Enter, an arrow or the like, or a keypad key that moves the
// cursor.

part of translator

// Any accent that was waiting is typed first, and is returned if it's missing.
fn Translator.press_by_position(edit self, key: KeyCode) -> List<Char> {
  proved require key.kind is :function | :keypad
  claim @only_typed(old self, key) and @accent is none
  claim if (old self).is_ready() and (old self).meaning(key) is :position(_) {
    @has_sent(old self, key, @remote.strokes(), result)
  }

  claim if old @accent is not none and key is :backspace | :escape {
    identical(@remote, old @remote) and result == []
  }

  accent = @take_accent()

  // The user means to take back the accent, and not the character before it.
  if not accent.is_empty() and key is :backspace | :escape { return [] }

  missing = @send_text(accent, none)
  @restore()

  // The accent has gone, and the remote modifiers are the user's again.
  spec is_position = (old self).is_ready() and (old self).meaning(key) is :position(_)
  prove @only_typed(old self, key)
  prove if is_position {
    @position_for(key) == arrival.position_there(@local_layout, @remote_layout(), @stroke(key))
  }

  prove if @may_repeat(key) { (old self).may_repeat(key) }

  if @position_for(key) is some(remote_key) {
    spec last = @remote.stroke(remote_key)
    prove looks_the_same(@local_layout, @remote_layout(), @stroke(key), last)

    @send_position(remote_key, key)
  }

  missing
}

// If a keypad key moves the cursor here but wouldn't there, the key that moves the same way goes
// in its place.
fn Translator.position_for(self, key: KeyCode) -> KeyCode? {
  claim if result is some(sent) {
    sent.kind == :function
      or (sent == key
        and (key.kind != :keypad
          or @remote_layout().symbol(key, @remote_level(), @remote.locks) is none))
  }

  moves_cursor = @remote_layout().moves_cursor(key, @remote_level(), @remote.locks)
  if key.kind == :keypad and not moves_cursor { keys.navigation_key(key) } else { key }
}
