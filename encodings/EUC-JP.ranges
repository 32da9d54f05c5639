A1-FE  A1-FE          # kanji, kana and symbols
8E     A1-DF          # half-width katakana
8F     A1-FE  A1-FE   # supplementary kanji
