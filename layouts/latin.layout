// What Latin layouts share. It has no letter keys, so it's only for others to extend.
layout latin

key space U+0020 U+0020
key E01 1
key E02 2
key E03 3
key E04 4
key E05 5
key E06 6
key E07 7
key E08 8
key E09 9
key E10 0

require 0 1 2 3 4 5 6 7 8 9 U+0020 . ,

pair a A
pair b B
pair c C
pair d D
pair e E
pair f F
pair g G
pair h H
pair i I
pair j J
pair k K
pair l L
pair m M
pair n N
pair o O
pair p P
pair q Q
pair r R
pair s S
pair t T
pair u U
pair v V
pair w W
pair x X
pair y Y
pair z Z

// An accent and then a space types the accent alone.
sequence dead:^ U+0020 -> ^
sequence dead:¨ U+0020 -> ¨
sequence dead:´ U+0020 -> ´
sequence dead:` U+0020 -> `
sequence dead:~ U+0020 -> ~

sequence dead:^ a -> â
sequence dead:^ e -> ê
sequence dead:^ i -> î
sequence dead:^ o -> ô
sequence dead:^ u -> û
sequence dead:^ A -> Â
sequence dead:^ E -> Ê
sequence dead:^ I -> Î
sequence dead:^ O -> Ô
sequence dead:^ U -> Û

sequence dead:¨ a -> ä
sequence dead:¨ e -> ë
sequence dead:¨ i -> ï
sequence dead:¨ o -> ö
sequence dead:¨ u -> ü
sequence dead:¨ A -> Ä
sequence dead:¨ E -> Ë
sequence dead:¨ I -> Ï
sequence dead:¨ O -> Ö
sequence dead:¨ U -> Ü

sequence dead:´ a -> á
sequence dead:´ e -> é
sequence dead:´ i -> í
sequence dead:´ o -> ó
sequence dead:´ u -> ú
sequence dead:´ A -> Á
sequence dead:´ E -> É
sequence dead:´ I -> Í
sequence dead:´ O -> Ó
sequence dead:´ U -> Ú

sequence dead:` a -> à
sequence dead:` e -> è
sequence dead:` i -> ì
sequence dead:` o -> ò
sequence dead:` u -> ù
sequence dead:` A -> À
sequence dead:` E -> È
sequence dead:` I -> Ì
sequence dead:` O -> Ò
sequence dead:` U -> Ù

sequence dead:~ a -> ã
sequence dead:~ n -> ñ
sequence dead:~ o -> õ
sequence dead:~ A -> Ã
sequence dead:~ N -> Ñ
sequence dead:~ O -> Õ
