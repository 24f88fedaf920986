# Notes

## Rules that must always hold
1. What I type or paste arrives as the same characters if any remote layout can produce them, whichever was on. A pasted letter that the remote can type in its composed form arrives with its accent, however it was written. If no remote layout can produce a character, I'm told, and nothing arrives in its place.
2. My shortcut arrives as the same shortcut, or not at all. If I ask for my left Cmd to stand for Ctrl, a shortcut with it is the Ctrl shortcut. A shortcut never turns into text, and my text never turns into a shortcut.
3. The remote machine holds the modifiers that I hold, or what stands for them, and its locks are as mine are. That's so after every key, whatever was borrowed on the way, after a change of layout at either end, and when I come back to the window, whatever I pressed or toggled while I was away.
4. Letting go of a key lifts the remote key that its press chose, if that's still down, and no other. Nothing that changes in between leaves a key stuck, not even the layout at either end.
5. When I leave the window, no key stays down on the remote machine.
6. The remote machine never sees a tap of Alt, Meta, Alt+Shift or Ctrl+Shift that I didn't make with those keys, except to switch its layout.
7. The remote switches only when my text or shortcut needs it, and the translator always knows which layout is on.
8. Where the remote repeats keys by itself, no other key is down there during a switch.

## Other rules
- An accent that doesn't combine with the next key is typed alone, and then that key is handled as usual. That includes Enter, an arrow, another accent and `type_text`.
- Backspace or Escape after an accent only takes the accent back. A shortcut, my own Meta+Space, or a change of focus or of the local layout drops it. Modifiers, locks and keys that type nothing leave it waiting.
- If a remote key types several characters, text is split so that as few characters as possible are missing. A character that only comes as part of such a key is missing when it's typed alone. Rule 1 comes first, so such a key never takes part of a pasted letter whose composed form can be typed and leaves the rest, even if more is then missing beside it.
- A combining mark is any character of Unicode's category M. Whether a letter can be typed, in either form, is judged without its neighbors.
- An accent that was waiting is no part of a pasted letter. A paste counts as one that can be typed whole if that's so with the accent or without it.
- A shortcut goes by its character even if it gains or loses a Shift on the way. A German Ctrl+Shift+7 arrives on a US keyboard as Ctrl+/, and a US Ctrl+1 on a French one with Shift.
- If two local keys choose the same remote key, the later press lifts it and takes it over, and the earlier key's release sends nothing.
- A layout has a Latin letter, and so names its own shortcuts, if some key types one of a to z or A to Z with no modifier or lock. A shortcut on a key that has no name sends nothing, and nothing is reported.
- In judging which US names a remote layout may use, an accent key counts as typing its character, as it does in any shortcut. A key for several characters types something in ASCII if any of them is.
- Without a `locked` line, Caps Lock exchanges a key's several small letters with what Shift gives only if that's all capitals.
- A keypad key that's an accent key with no modifier or lock stays one under Num Lock, as one that types a character does.
- A writing key that types nothing in the local layout sends nothing.
- A keypad key moves the cursor unless it types, or would without AltGr. One that moves it locally, but wouldn't remotely, is sent as the arrow or other key that moves the same way. If there's none, as for the 5, nothing is sent.
- A character's shortcut is never sent on Space or the keypad, even if they type that character, since there it would be another shortcut.
- A Caps Lock or Num Lock key that's still down is lifted before a character is typed, and a Num Lock key before any keypad key is sent.
- A held AltGr is passed on only to a remote layout with an AltGr that isn't Windows's. Elsewhere it would arrive as Alt or Ctrl+Alt.
- With a Windows layout, the left Ctrl doesn't count while AltGr is down, since Windows reports it with every AltGr. If Shift is down, Alt is tapped before that Ctrl is lifted, and after it's pressed again because AltGr went up first.
- A tap of Ctrl+Shift is a modifier's press that leaves Ctrl and Shift down, without Alt or Meta, and then the lifting of either, with no press between. AltGr doesn't count as Alt, and lifting it isn't such a tap.
- A shortcut isn't sent to a Windows layout if it would need AltGr there, or if it's a Ctrl+Alt that would type a character under the locks that are on. That includes Space and the keypad. Its character is reported, if it has one.
- With several remote layouts, what the remote can type means all of them together. Whether a held AltGr is passed on, and whether a keypad key moves the cursor there, go by the one that's on.
- A character that the layout that's on can make with an accent key takes no switch, even if another layout has a key for it. So beside German, French types ³ with ^ and 3.
- Where keys type several characters, losing few comes first. Among the ways that lose fewest, the layout that's on is kept for as long as it can be, and then the nearest one ahead that can go on takes over.
- A shortcut on Space or the keypad switches too, if it would type in the Windows layout that's on.
- A remote Space that's still down is lifted before a switch by Meta+Space, and its local key's release then sends nothing.
- With `:by_remote`, a switch lifts held lock keys too. If an arrow that it lifted goes on repeating locally, that's a new press, and its release lifts it.
- My own tap of the switch is spoiled as its first key goes up, so a shortcut with the same modifiers gains nothing. Either Shift, Ctrl or Alt counts, but AltGr doesn't. Alt+Shift is spoiled even with Meta down, in case the remote takes that for its switch.
- A change of the local layout that changes no remote modifier sends nothing, and a tap that I've begun goes on. One that does change them spoils it.
- If I say which remote layout is on while keys are still down there, they're lifted as if the old one were on.
- While I hold both the left Ctrl and a Cmd that stands for it, the remote left Ctrl stays down until I've let go of both.
- That Cmd is part of a tap of Ctrl+Shift if it has been down since the last modifier was pressed on the remote machine. So with the left Ctrl held, a tap of Cmd and then one of Shift is my own tap, and a modifier's repeat changes nothing.
- With a local Windows layout, that Cmd is never part of AltGr. It counts while AltGr is down, and Cmd+Alt is a shortcut even on a key where Ctrl+Alt would type.
