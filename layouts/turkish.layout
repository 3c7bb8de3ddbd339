// The Turkish alphabet, which both arrangements have to type.
layout turkish extends latin

require a b c ç d e f g ğ h ı i j k l m n o ö p r s ş t u ü v y z
require A B C Ç D E F G Ğ H I İ J K L M N O Ö P R S Ş T U Ü V Y Z
require â î û Â Î Û // as in kâğıt, millî and sükût

// These two replace latin's pair of i with I.
pair i İ
pair ı I

pair ç Ç
pair ğ Ğ
pair ö Ö
pair ş Ş
pair ü Ü

// Q and F type these by sequences, but a school may put them on keys.
pair â Â
pair î Î
pair û Û

// The capital of i is İ, so that is what an accent meets under caps lock.
sequence dead:^ İ -> Î
sequence dead:¨ İ -> Ï
sequence dead:´ İ -> Í
sequence dead:` İ -> Ì

// I is the capital of ı, which takes no accent, so these remove latin's sequences for it.
sequence dead:^ I -> none
sequence dead:¨ I -> none
sequence dead:´ I -> none
sequence dead:` I -> none
