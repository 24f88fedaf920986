// Translates local key events into presses on a remote machine that has a different keyboard
// layout.

pub module

import ./src/keys
import ./src/layout
import ./src/layout_text
import ./src/remote
import ./src/translator

pub type Translator = translator.Translator
pub type Repeats = translator.Repeats
pub type LeftMeta = translator.LeftMeta
pub type Output = translator.Output
pub type Event = remote.Event
pub type Switch = remote.Switch
pub type NoLayouts = translator.NoLayouts
pub type UnknownLayout = translator.UnknownLayout

pub type KeyCode = keys.KeyCode
pub type KeyKind = keys.KeyKind
pub type Locks = keys.Locks

pub type Layout = layout.Layout
pub type Level = layout.Level
pub type RightAlt = layout.RightAlt
pub type Symbol = layout.Symbol
pub type Symbols = layout.Symbols
pub type KeyText = layout.KeyText
pub type NotATypingKey = layout.NotATypingKey
pub type InvalidLayout = layout_text.InvalidLayout
pub type LayoutProblem = layout_text.LayoutProblem

// Reads a layout from text, in the format that README.md describes.
pub fn parse_layout(text: Str) -> Layout fails InvalidLayout { layout_text.parse(text) }
