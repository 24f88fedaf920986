// Translates local key events into presses on a remote machine that has a different keyboard
// layout.

pub module

import ./src/keys

pub type KeyKind = keys.KeyKind

pub type KeyCode = keys.KeyCode
pub type Locks = keys.Locks
