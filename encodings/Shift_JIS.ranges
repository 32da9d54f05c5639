# Shift_JIS, with the first bytes F0-FC that Windows (CP932) adds.
A1-DF                      # half-width katakana
81-9F,E0-FC  40-7E,80-FC   # kanji, kana and symbols
