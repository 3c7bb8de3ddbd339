// The Turkish Q arrangement.
layout turkish-q extends turkish

pair é É
pair æ Æ

key E00 " é <
key E01 same ! >
key E02 same ' £
key E03 same dead:^ #
key E04 same + $
key E05 same % ½
key E06 same &
key E07 same / {
key E08 same ( [
key E09 same ) ]
key E10 same = }
key E11 * ? \
key E12 - _ |

key D01 q Q @
key D02 w W
key D03 e E €
key D04 r R
key D05 t T ₺
key D06 y Y
key D07 u U
key D08 ı I
key D09 o O
key D10 p P
key D11 ğ Ğ dead:¨
key D12 ü Ü dead:~

key C01 a A æ
key C02 s S ß
key C03 d D
key C04 f F
key C05 g G
key C06 h H
key C07 j J
key C08 k K
key C09 l L
key C10 ş Ş dead:´
key C11 i İ
key C12 , ; dead:`

key B00 < > |
key B01 z Z
key B02 x X
key B03 c C
key B04 v V
key B05 b B
key B06 n N
key B07 m M
key B08 ö Ö
key B09 ç Ç
key B10 . :
