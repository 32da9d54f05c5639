# These leave out overlong forms, surrogates and whatever is above U+10FFFF.
C2-DF        80-BF
E0           A0-BF  80-BF
E1-EC,EE-EF  80-BF  80-BF
ED           80-9F  80-BF
F0           90-BF  80-BF  80-BF
F1-F3        80-BF  80-BF  80-BF
F4           80-8F  80-BF  80-BF
