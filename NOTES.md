# Notes

## Rules that must always hold
1. What I type or paste arrives as the same characters if any remote layout can produce them, whichever was on. A pasted letter that the remote can type in its composed form arrives with its accent, however it was written. If no remote layout can produce a character, I'm told, and nothing arrives in its place.
2. My shortcut arrives as the same shortcut, or not at all. If I ask for my left Cmd to stand for Ctrl, a shortcut with it is the Ctrl shortcut. A shortcut never turns into text, and my text never turns into a shortcut.
3. The remote machine holds the modifiers that I hold, or what stands for them, and its locks are as mine are. That's so after every key, whatever was borrowed on the way, after a change of layout at either end, and when I come back to the window, whatever I pressed or toggled while I was away.
4. Letting go of a key lifts the remote key that its press chose, if that's still down, and no other. Nothing that changes in between leaves a key stuck, not even the layout at either end.
5. When I leave the window, no key stays down on the remote machine.
6. The remote machine never sees a tap of Alt, Meta, Alt+Shift or Ctrl+Shift that I didn't make with those keys, except to switch its layout.
7. The remote switches only when my text or shortcut needs it, and the translator always knows which layout is on.
8. Where the remote repeats keys by itself, no other key is down there during a switch.

## Other rules

### Accents
- An accent that doesn't combine with the next key is typed alone, and then that key is handled as usual. That includes an arrow, another accent and `type_text`.
- A shortcut, my own Meta+Space, or a change of focus or of the local layout drops a waiting accent, and nothing is reported. Modifiers, locks and keys that type nothing leave it waiting.
- An accent and then a space give the accent alone, unless an `accent` line says otherwise. Two accents can make a third, which waits in turn.

### Text and pastes
- A paste doesn't need the focus. LF is typed as Enter, as CR LF is. A lone CR is reported, since an unexpected Enter could run a command.
- A letter is a character and the combining marks that follow it, which are any of Unicode's category M. A pasted letter is sent in its composed form (NFC) if the remote can type all of that, but can't type it as it's written. Of any other letter, what can be typed arrives, and the rest is reported as I gave it. Either form is judged without its neighbors.
- A paste that can be typed whole is never rewritten, and has nothing reported. It counts as one if that's so with a waiting accent or without it.
- A mark is never joined to a letter from another call or from a pressed key, or to an accent that was waiting.
- If a remote key types several characters, text is split so that as few characters as possible are missing. A character that only comes as part of such a key is missing when it's typed alone. Rule 1's pasted letter comes first, so such a key never takes part of that letter and leaves the rest, even if more is then missing beside it.

### Shortcuts
- A layout has a Latin letter, and so names its own shortcuts, if some key types one of a to z or A to Z with no modifier or lock. A shortcut on a key that has no name sends nothing, and nothing is reported.
- A remote layout with no Latin letters, beside one that has them, uses a US name only where systems agree on it. Either the press, without Ctrl, Alt, Meta or a lock, types that very character there. Or it types nothing in ASCII, and every Latin layout in the list has that character on the same key with the same Shift. So beside French, Russian sends Ctrl+C and Ctrl+1, but not Ctrl+A. With no Latin layout in the list, every US name is used.
- An accent key counts as its character in a shortcut, and in judging US names. There, a key for several characters types something in ASCII if any of them is.
- A shortcut on Space, the keypad or a function key goes by position, with the same Shift. A character's shortcut is never sent on Space or the keypad, even if they type that character, since there it would be another shortcut.
- A shortcut isn't sent to a Windows layout if it would need AltGr there, or if it's a Ctrl+Alt that would type a character under the locks that are on. That includes Space and the keypad. It switches to a layout that can send it, if there is one.

### Keys, locks and modifiers
- If two local keys choose the same remote key, the later press lifts it and takes it over, and the earlier key's release sends nothing.
- A keypad key that types the same at both ends is sent on the keypad.
- A keypad key moves the cursor unless it types, or would without AltGr. One that moves it locally, but wouldn't remotely, is sent as the arrow or other key that moves the same way. If there's none, as for the 5, nothing is sent.
- A lock key is sent with the modifiers that are held, and counts as a toggle. Remote locks that aren't reported are taken to be off at first, and to change only by the translator's events.
- A Caps Lock or Num Lock key that's still down is lifted before a character is typed, and a Num Lock key before any keypad key is sent.
- If any remote layout has AltGr, a right Alt is sent as the left one, whichever layout is on, since Linux may keep that key as AltGr in all of them.
- A held AltGr is passed on only to a remote layout with an AltGr that isn't Windows's. Elsewhere it would arrive as Alt or Ctrl+Alt.
- Gaining the focus lifts every remote key, and of the keys that I hold, presses only the modifiers.
- The local layout can change with or without the focus. Keys that are down stay down, and later presses go by the new layout.
- With `samples.by_position()` at both ends, and repeats forwarded, each press and release is sent as it is, apart from the lifting of a held lock key.

### Taps
- A tap of Ctrl+Shift is a modifier's press that leaves Ctrl and Shift down, without Alt or Meta, and then the lifting of either, with no press between. AltGr doesn't count as Alt, and lifting it isn't such a tap. It's spoiled with the left Alt, and any other tap with the left Ctrl.
- A tap that I've begun is spoiled by a paste, a change of focus, or a press of any key but a modifier. With `:by_remote`, the repeat of a held key such as an arrow doesn't spoil it.
- A change of the local layout that changes no remote modifier sends nothing, and a tap that I've begun goes on. One that does change them spoils it.
- Windows reports the left Ctrl with every AltGr. So with a local Windows layout and Shift down, Alt is tapped before that Ctrl is lifted, and after it's pressed again because AltGr went up first.

### Several remote layouts
- What the remote can type means all its layouts together. Whether a held AltGr is passed on, and whether a keypad key moves the cursor there, go by the one that's on. With a list of one, the switch's keys are like any others.
- Text stays in the layout that's on until it reaches a character that this can't type. A character that no layout can type causes no switch, and no switch comes between an accent and its letter.
- A character that the layout that's on can make with an accent key takes no switch, even if another layout has a key for it. So beside German, French types ³ with ^ and 3.
- Where keys type several characters, losing few comes first. Among the ways that lose fewest, the layout that's on is kept for as long as it can be, and then the nearest one ahead that can go on takes over.
- My own tap of the switch is spoiled as its first key goes up, so a shortcut with the same modifiers gains nothing. Either Shift, Ctrl or Alt counts, but AltGr doesn't. Alt+Shift is spoiled even with Meta down, in case the remote takes that for its switch.
- If the switch is Meta+Space, my own Space isn't sent while Meta is held, and nothing is reported. A remote Space that's still down is lifted before that switch, and its local key's release then sends nothing.
- With `:by_remote`, a switch first lifts every key that's down, lock keys included, and the modifiers last. Letting go of an arrow that it lifted sends nothing. If that arrow goes on repeating locally, that's a new press, and its release lifts it. Where repeats are forwarded, the arrow stays down.
- `gain_focus` takes the remote layout to be as it was left. If I say which one is on while keys are still down there, they're lifted as if the old one were on. A `gain_focus_in` that's refused changes nothing.

### A left Cmd that stands for Ctrl
- The remote machine holds the left Ctrl for as long as I hold that Cmd, even one that was down before `gain_focus`, so a tap of it alone arrives as a tap of Ctrl. While I hold the left Ctrl too, the remote one stays down until I've let go of both.
- It counts as my Ctrl in every other rule, and a shortcut with it has Meta only if I hold the right Cmd. But a switch by Meta+Space is still pressed with Meta, and my own Space is then held back under either Cmd.
- A tap of Ctrl+Shift is spoiled if that Cmd is part of it, with any switch or none, since a Mac keeps the 4 of Cmd+Shift+4 to itself. It's part of one if it has been down since the last modifier was pressed on the remote machine. So with the left Ctrl held, a tap of Cmd and then one of Shift is my own tap, and a modifier's repeat changes nothing.
- With a local Windows layout, that Cmd is never part of AltGr. It counts while AltGr is down, and Cmd+Alt is a shortcut even on a key where Ctrl+Alt would type.

### Layouts
- Without a `locked` line, Caps Lock exchanges a key's several small letters with what Shift gives only if that's all capitals. It never affects the keypad.
- A keypad key that types something, or is an accent key, with no modifier or lock does the same things under Num Lock, unless a `locked` line or `set_locked` says otherwise, before or after. Any other keeps its usual digit or point there.
- The German and French samples make whatever Linux makes of one of their accent keys and then a character that their keys type.
