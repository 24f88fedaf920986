# Reviews

## 2027-01-09, at 2e5c7f4

### What I tried
All of it went through a separate program that added the package with `stet add`. No real remote
machine was used, and nothing was run on Windows or a Mac.

- Every typing key, at each level, with and without Caps Lock and Num Lock, between every pair of the
  four samples and in both repeat modes. Linux's own keyboard library, libxkbcommon, played both ends.
  No wrong character arrived in those 32,768 cases, but some were lost (bug 2, and the first gap).
- 6,000 random sessions of 80 calls, with pastes, changes of focus and of the local layout, and the left
  Cmd both ways. Half had two to four remote layouts, with each switch. Every paste arrived or was
  reported, `active_layout` was always right, and `lose_focus` left no key down.
- Pastes of a million characters: plain, decomposed, all marks, all missing, and switching at each one.
  Each took under a second.
- Odd layout text, such as a BOM, CR LF, `#` as a symbol, bad code points, repeated lines and accents
  in a cycle. Also the README's advice for a Mac, and the gaps listed below.

### Bugs
1. **A Mac's keypad, described as README.md says, types the wrong character under Num Lock.**
   - Input: the local layout is `samples.us()`. The remote is a Mac whose keypad has a comma, with the
     lines `Period . :`, `Numpad4 4` and `NumpadDecimal ,`. Call `gain_focus([], Locks { num: true })`,
     and then `press(:numpad_decimal)`, which types a point here.
   - Right answer: Period goes down, so that a point arrives (rule 1). README.md says that a Mac has no
     Num Lock, and that such lines are the way to describe its keypad.
   - What it did: NumpadDecimal went down, which is that Mac's comma, and nothing was reported. So 1.500
     would arrive as 1,500. With such a layout as the local one, its comma arrives at a US remote as a
     comma while Num Lock is off, and as a point while it's on.
2. **With the US or Russian sample as the local layout, the key beside the left Shift is silently lost.**
   This is minor, and takes a keyboard that has that key, as European ones do.
   - Input: `Translator(samples.us(), samples.us())`, and `press(:intl_backslash)`. The same with
     `samples.russian()` as the local layout.
   - Right answer: `<` arrives, or `/` from Russian (rule 1). README.md says that the samples are "as
     they are on Linux", where that key types those, and `>` and `|` with Shift.
   - What it did: it returned no events and nothing missing.

### Gaps for the owner to decide
These look deliberate, but could hurt a user. I saw the events in each. What Windows or a Mac would then
do is from what I know of them.

- **The German and French samples lose what isn't printed on a key.** On Linux, a German AltGr+Slash
  types –, and a French AltGr+KeyQ types æ. Each sends nothing and reports nothing, even with the same
  layout at both ends. The layout files say that they have only the printed symbols, but README.md
  doesn't.
- **A paste still presses Enter after characters that it left out.** `type_text("rm -r ~/Отчёт\n")` to a
  German remote types `rm -r ~/` and Enter. The five letters are reported, but the README's `send` sends
  the events before it looks at that.
- **A tap of Cmd+Shift arrives as a tap of Ctrl+Shift,** with `left_meta: :control`, unless that's the
  named switch. This is the open question in NOTES.md. A screenshot by Cmd+Shift+3 would look the same,
  since the Mac keeps the 3, and Windows may switch its layout on that tap.
- **A Mac's keypad digit can become a cursor key in a shortcut.** With a local `Numpad4 4`, Num Lock off
  and `left_meta: :control`, Cmd+4 on the keypad is sent as Ctrl+Numpad4, which is Ctrl+Left on a PC.
  The keypad's point likewise becomes Ctrl+Delete, which deletes a word.
- **The README's `Numpad4 4` says nothing about Shift.** From a PC with Num Lock off, Shift+Numpad4 means
  "select to the left". It's sent to such a remote as Shift+Numpad4, where a Mac would type a 4. Num
  Lock is also tapped there to match the local one, and on a Mac that key is Clear.
- **A real left Ctrl is ignored under a local Windows AltGr.** From German, Ctrl+AltGr+Q types @, and
  isn't a shortcut.
- **Borrowing can end in a tap of Shift alone.** From French to US, hold Shift, tap Digit1 and let go.
  The last two events are ShiftLeft down and up, which changes the mode of some input methods.
