# French AZERTY, as on Linux, with the symbols that are printed on the keys.
altgr

Backquote     ² ~
Digit1        & 1
Digit2        é 2 ~
Digit3        " 3 #
Digit4        ' 4 {
Digit5        ( 5 [
Digit6        - 6 |
Digit7        è 7 `
Digit8        _ 8 \
Digit9        ç 9 ^
Digit0        à 0 @
Minus         ) ° ]
Equal         = + }
KeyQ          a A
KeyW          z Z
KeyE          e E €
KeyR          r R
KeyT          t T
KeyY          y Y
KeyU          u U
KeyI          i I
KeyO          o O
KeyP          p P
BracketLeft   dead:^ dead:¨
BracketRight  $ £ ¤
KeyA          q Q
KeyS          s S
KeyD          d D
KeyF          f F
KeyG          g G
KeyH          h H
KeyJ          j J
KeyK          k K
KeyL          l L
Semicolon     m M
Quote         ù %
Backslash     * µ
IntlBackslash < >
KeyZ          w W
KeyX          x X
KeyC          c C
KeyV          v V
KeyB          b B
KeyN          n N
KeyM          , ?
Comma         ; .
Period        : /
Slash         ! §

# Caps Lock is the only way to these capitals.
locked Digit2 É 2 ~
locked Digit7 È 7 `
locked Digit9 Ç 9 ^
locked Digit0 À 0 @
locked Quote Ù %
locked Backslash *

accent ^  a â  e ê  i î  o ô  u û
accent ^  A Â  E Ê  I Î  O Ô  U Û
accent ^  c ĉ  g ĝ  h ĥ  j ĵ  s ŝ  w ŵ  y ŷ  z ẑ
accent ^  C Ĉ  G Ĝ  H Ĥ  J Ĵ  S Ŝ  W Ŵ  Y Ŷ  Z Ẑ
accent ^  à ầ  é ế  è ề
accent ^  À Ầ  É Ế  È Ề
accent ^  0 ⁰  1 ¹  2 ²  3 ³  4 ⁴  5 ⁵  6 ⁶  7 ⁷  8 ⁸  9 ⁹
accent ^  + ⁺  - ⁻  = ⁼  ( ⁽  ) ⁾  . ·
accent ^  dead:^ ^
accent ¨  a ä  e ë  i ï  o ö  u ü  y ÿ
accent ¨  A Ä  E Ë  I Ï  O Ö  U Ü  Y Ÿ
accent ¨  h ḧ  w ẅ  x ẍ  ù ǜ  t ẗ
accent ¨  H Ḧ  W Ẅ  X Ẍ  Ù Ǜ
accent ¨  dead:¨ ¨  space "  ' U+0344
