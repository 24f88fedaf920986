# German, as on Linux, with the symbols that are printed on the keys.
altgr

Backquote     dead:^ °
Digit1        1 !
Digit2        2 " ²
Digit3        3 § ³
Digit4        4 $
Digit5        5 %
Digit6        6 &
Digit7        7 / {
Digit8        8 ( [
Digit9        9 ) ]
Digit0        0 = }
Minus         ß ? \
Equal         dead:´ dead:`
KeyQ          q Q @
KeyW          w W
KeyE          e E €
KeyR          r R
KeyT          t T
KeyY          z Z
KeyU          u U
KeyI          i I
KeyO          o O
KeyP          p P
BracketLeft   ü Ü
BracketRight  + * ~
KeyA          a A
KeyS          s S
KeyD          d D
KeyF          f F
KeyG          g G
KeyH          h H
KeyJ          j J
KeyK          k K
KeyL          l L
Semicolon     ö Ö
Quote         ä Ä
Backslash     # '
IntlBackslash < > |
KeyZ          y Y
KeyX          x X
KeyC          c C
KeyV          v V
KeyB          b B
KeyN          n N
KeyM          m M µ
Comma         , ;
Period        . :
Slash         - _

locked Minus ẞ ? \
locked KeyM M m
locked NumpadDecimal , none ,

accent ^  a â  e ê  i î  o ô  u û
accent ^  A Â  E Ê  I Î  O Ô  U Û
accent ^  c ĉ  g ĝ  h ĥ  j ĵ  s ŝ  w ŵ  y ŷ  z ẑ
accent ^  C Ĉ  G Ĝ  H Ĥ  J Ĵ  S Ŝ  W Ŵ  Y Ŷ  Z Ẑ
accent ^  0 ⁰  1 ¹  2 ²  3 ³  4 ⁴  5 ⁵  6 ⁶  7 ⁷  8 ⁸  9 ⁹
accent ^  + ⁺  - ⁻  = ⁼  ( ⁽  ) ⁾  . ·
accent ^  dead:^ ^
accent ´  a á  e é  i í  o ó  u ú  y ý
accent ´  A Á  E É  I Í  O Ó  U Ú  Y Ý
accent ´  c ć  g ǵ  k ḱ  l ĺ  m ḿ  n ń  p ṕ  r ŕ  s ś  w ẃ  z ź
accent ´  C Ć  G Ǵ  K Ḱ  L Ĺ  M Ḿ  N Ń  P Ṕ  R Ŕ  S Ś  W Ẃ  Z Ź
accent ´  ü ǘ  v ǘ  j text:j́
accent ´  Ü Ǘ  V Ǘ  J text:J́
accent ´  dead:´ ´  space '
accent `  a à  e è  i ì  o ò  u ù
accent `  A À  E È  I Ì  O Ò  U Ù
accent `  n ǹ  w ẁ  y ỳ  ü ǜ  v ǜ  m text:m̀
accent `  N Ǹ  W Ẁ  Y Ỳ  Ü Ǜ  V Ǜ  M text:M̀
accent `  dead:` `
