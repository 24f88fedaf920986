# Reviews

## 2027-01-09, at 2e5c7f4

### What I tried
All of it went through a separate program that added the package with `stet add`. No real remote
machine was used, and nothing was run on Windows or a Mac.

- Every typing key, at each level, with and without Caps Lock and Num Lock, between every pair of the
  four samples and in both repeat modes. Linux's own keyboard library, libxkbcommon, played both ends.
  No wrong character arrived in those 32,768 cases, but some were lost (bug 2, and the first gap).
- 6,000 random sessions of 80 calls, with pastes, changes of focus and of the local layout, and the left
  Cmd both ways. Half had two to four remote layouts, with each switch. Every paste arrived or was
  reported, `active_layout` was always right, and `lose_focus` left no key down.
- Pastes of a million characters: plain, decomposed, all marks, all missing, and switching at each one.
  Each took under a second.
- Odd layout text, such as a BOM, CR LF, `#` as a symbol, bad code points, repeated lines and accents
  in a cycle. Also the README's advice for a Mac, and the gaps listed below.

### Bugs
1. **A Mac's keypad, described as README.md says, types the wrong character under Num Lock.**
   - Input: the local layout is `samples.us()`. The remote is a Mac whose keypad has a comma, with the
     lines `Period . :`, `Numpad4 4` and `NumpadDecimal ,`. Call `gain_focus([], Locks { num: true })`,
     and then `press(:numpad_decimal)`, which types a point here.
   - Right answer: Period goes down, so that a point arrives (rule 1). README.md says that a Mac has no
     Num Lock, and that such lines are the way to describe its keypad.
   - What it did: NumpadDecimal went down, which is that Mac's comma, and nothing was reported. So 1.500
     would arrive as 1,500. With such a layout as the local one, its comma arrives at a US remote as a
     comma while Num Lock is off, and as a point while it's on.
2. **With the US or Russian sample as the local layout, the key beside the left Shift is silently lost.**
   This is minor, and takes a keyboard that has that key, as European ones do.
   - Input: `Translator(samples.us(), samples.us())`, and `press(:intl_backslash)`. The same with
     `samples.russian()` as the local layout.
   - Right answer: `<` arrives, or `/` from Russian (rule 1). README.md says that the samples are "as
     they are on Linux", where that key types those, and `>` and `|` with Shift.
   - What it did: it returned no events and nothing missing.

### Gaps for the owner to decide
These look deliberate, but could hurt a user. I saw the events in each. What Windows or a Mac would then
do is from what I know of them.

- **The German and French samples lose what isn't printed on a key.** On Linux, a German AltGr+Slash
  types –, and a French AltGr+KeyQ types æ. Each sends nothing and reports nothing, even with the same
  layout at both ends. The layout files say that they have only the printed symbols, but README.md
  doesn't.
- **A paste still presses Enter after characters that it left out.** `type_text("rm -r ~/Отчёт\n")` to a
  German remote types `rm -r ~/` and Enter. The five letters are reported, but the README's `send` sends
  the events before it looks at that.
- **A tap of Cmd+Shift arrives as a tap of Ctrl+Shift,** with `left_meta: :control`, unless that's the
  named switch. This is the open question in NOTES.md. A screenshot by Cmd+Shift+3 would look the same,
  since the Mac keeps the 3, and Windows may switch its layout on that tap.
- **A Mac's keypad digit can become a cursor key in a shortcut.** With a local `Numpad4 4`, Num Lock off
  and `left_meta: :control`, Cmd+4 on the keypad is sent as Ctrl+Numpad4, which is Ctrl+Left on a PC.
  The keypad's point likewise becomes Ctrl+Delete, which deletes a word.
- **The README's `Numpad4 4` says nothing about Shift.** From a PC with Num Lock off, Shift+Numpad4 means
  "select to the left". It's sent to such a remote as Shift+Numpad4, where a Mac would type a 4. Num
  Lock is also tapped there to match the local one, and on a Mac that key is Clear.
- **A real left Ctrl is ignored under a local Windows AltGr.** From German, Ctrl+AltGr+Q types @, and
  isn't a shortcut.
- **Borrowing can end in a tap of Shift alone.** From French to US, hold Shift, tap Digit1 and let go.
  The last two events are ShiftLeft down and up, which changes the mode of some input methods.

## 2027-01-09, a second review, at b3441a2

### What I tried
I looked where the review above didn't, again through a separate program. The judge was libxkbcommon
1.5, with Linux's own layouts and table of accents. No real remote machine, Windows or Mac was used. The
code hasn't changed since that review, so its bugs and gaps stand.

- Each accent key of the samples before every writing key, with and without Shift and Caps Lock (bug 2).
- Ctrl and Ctrl+Shift on every writing key, between every pair of samples. Then Ctrl and each Alt on
  every letter, with every list of two or three samples loaded as one Linux keymap (bugs 1 and 3).
- Forty of Linux's layouts, written out in full as layout text. I made 153,244 pastes of their
  characters, composed and decomposed, under locks and held modifiers, and played 4,000 sessions of
  overlapping keys between them. They showed no bug. The only wrong answers were under Caps Lock, where
  libxkbcommon has capitals that it can't type or combine, and that my layout text didn't allow for.
- 3,000 random sessions with `samples.by_position()`, which sent every event as it was.
- Pastes of 200,000 marks out of order, and of 600,000 decomposed characters, with up to 16 remote
  layouts. The slowest took 1.4 seconds.

### Bugs
1. **With Russian beside French or German on a Linux remote, a shortcut arrives as another one.**
   - Input: `Translator.with_layouts(samples.us(), [samples.french(), samples.russian()], :meta_space)`.
     Call `type_text("я")`, which turns Russian on. Then hold the left Ctrl, and tap KeyA and KeyZ.
   - Right answer: Ctrl+A and Ctrl+Z arrive, or nothing does (rule 2). French can send both. README.md
     does say that Russian names its shortcuts as US does, but also that the samples are as on Linux.
     There the names come from the machine's first Latin layout, and this machine has no US one.
   - What it did: it stayed in Russian, sent KeyA and KeyZ, and reported nothing. Those arrived as Ctrl+Q
     and Ctrl+W, so "select all" quits the program, and "undo" closes the tab. With German in place of
     French, Ctrl+Z and Ctrl+Y change places. Even with README.md's own list of US and Russian, Ctrl+/
     is sent on Slash while Russian is on, and arrives as Ctrl and a point.
2. **With the German or French sample, many accented characters arrive as two others, with no report.**
   - Input: `Translator(samples.german(), samples.german())`. Tap Equal and KeyC, which types ć on Linux.
     Then tap Backquote and Digit2, which types ².
   - Right answer: `ć²` arrives, since both ends type it with those very keys (rule 1). README.md says
     that the samples are as on Linux. It warns that what they leave out is lost, but not that something
     else arrives in its place.
   - What it did: `´c^2` arrived, and nothing was reported. The same goes for 72 German pairs, such as ń,
     ś, ź, ŵ and ³, and 48 French ones. To a US remote, that ć arrives as `c`, with only ´ reported. A
     paste of `Petrović` to a German one loses the ć, and reports it, though that keyboard can type it.
3. **The right Alt's shortcuts turn into text, on a Linux remote whose first layout has AltGr.**
   - Input: `Translator.with_layouts(samples.us(), [samples.german(), samples.russian()], :meta_space)`.
     Call `type_text("я")`. Then hold the right Alt, and tap KeyF, Tab and F4.
   - Right answer: Alt+F, Alt+Tab and Alt+F4 arrive, and nothing is typed (rule 2). On Linux, that
     machine's right Alt stays AltGr while Russian is on, and its left Alt is still Alt.
   - What it did: it sent AltRight with each key, and reported nothing. That typed а and a tab, and
     pressed a plain F4. With US in place of Russian, or French in place of German, letters are typed
     too. Where US or Russian is first in the list, the right Alt arrives as Alt.

### Gaps for the owner to decide
I saw the events in each, and libxkbcommon's answer in the first two. What Windows or a Mac does is from
what I know of them.

- **Linux's Alt+Shift and Ctrl+Shift switches can't be used, and README.md doesn't say so.** It asks for
  a switch that acts only when tapped, but Linux's act as soon as both keys are down. Its example pairs
  `:alt_shift` with the Linux samples. There, after Alt+Shift+Tab or my own Alt+Shift, a paste of `ls`
  arrives as `ды`, while `active_layout` says 0. Ctrl+Shift+T does the same with `:control_shift`.
- **Only one switch can be named, though a machine may have two.** Windows has both Alt+Shift and
  Meta+Space by default. With `:alt_shift` named, my own Meta+Space is passed on. A remote that switches
  on it then gets `ды` for `ls`, with no report.
- **A Mac's browser doesn't give the events that the translator expects.** README.md offers a browser's
  key codes and a Mac's Cmd, and warns of neither of these:
  - Caps Lock goes down when it's turned on, and up when it's turned off. Given those two events, the
    remote lock stays on, and letters go on arriving as capitals.
  - A key that's let go under Cmd gets no release. After Cmd+ArrowLeft, the remote arrow then stays down,
    and with `:by_remote` it would go on repeating there.
