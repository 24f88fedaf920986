# French AZERTY, as on Linux, with the symbols that are printed on the keys.
altgr

Backquote     ² ~
Digit1        & 1
Digit2        é 2 ~
Digit3        " 3 #
Digit4        ' 4 {
Digit5        ( 5 [
Digit6        - 6 |
Digit7        è 7 `
Digit8        _ 8 \
Digit9        ç 9 ^
Digit0        à 0 @
Minus         ) ° ]
Equal         = + }
KeyQ          a A
KeyW          z Z
KeyE          e E €
KeyR          r R
KeyT          t T
KeyY          y Y
KeyU          u U
KeyI          i I
KeyO          o O
KeyP          p P
BracketLeft   dead:^ dead:¨
BracketRight  $ £ ¤
KeyA          q Q
KeyS          s S
KeyD          d D
KeyF          f F
KeyG          g G
KeyH          h H
KeyJ          j J
KeyK          k K
KeyL          l L
Semicolon     m M
Quote         ù %
Backslash     * µ
IntlBackslash < >
KeyZ          w W
KeyX          x X
KeyC          c C
KeyV          v V
KeyB          b B
KeyN          n N
KeyM          , ?
Comma         ; .
Period        : /
Slash         ! §

# Caps Lock is the only way to these capitals.
locked Digit2 É 2 ~
locked Digit7 È 7 `
locked Digit9 Ç 9 ^
locked Digit0 À 0 @
locked Quote Ù %
locked Backslash *

accent ^  a â  e ê  i î  o ô  u û
accent ^  A Â  E Ê  I Î  O Ô  U Û
accent ^  dead:^ ^
accent ¨  a ä  e ë  i ï  o ö  u ü  y ÿ
accent ¨  A Ä  E Ë  I Ï  O Ö  U Ü  Y Ÿ
accent ¨  dead:¨ ¨  space "
