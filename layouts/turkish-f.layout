// The Turkish F arrangement.
layout turkish-f extends turkish

key E00 + * ¬
key E01 same ! ¹
key E02 same " ²
key E03 same dead:^ #
key E04 same $ ¼
key E05 same % ½
key E06 same & ¾
key E07 same ' {
key E08 same ( [
key E09 same ) ]
key E10 same = }
key E11 / ? \
key E12 - _ |

key D01 f F @
key D02 g G
key D03 ğ Ğ
key D04 ı I
key D05 o O
key D06 d D ¥
key D07 r R ®
key D08 n N
key D09 h H
key D10 p P £
key D11 q Q dead:¨
key D12 w W dead:~

key C01 u U
key C02 i İ
key C03 e E €
key C04 a A
key C05 ü Ü
key C06 t T ₺
key C07 k K
key C08 m M
key C09 l L
key C10 y Y dead:´
key C11 ş Ş
key C12 x X dead:`

key B00 < > |
key B01 j J «
key B02 ö Ö »
key B03 v V
key B04 c C
key B05 ç Ç
key B06 z Z
key B07 s S §
key B08 b B ×
key B09 . : ÷
key B10 , ; ·
