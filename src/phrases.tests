// Some Japanese for the tests, in the encodings that can't be written here as text.

// This is 表, whose second byte is 5C.
pub const table_char: List<u8> = [0x95, '\\']

pub const sjis_table: List<u8> = table_char + [0x8e, 0xa6]    // 表示
pub const sjis_possible: List<u8> = [0x89, 0xc2, 0x94, '\\']  // 可能
pub const sjis_kana: List<u8> = [0xb6, 0xc5]                  // ｶﾅ
pub const sjis_data: List<u8> = [0xc3, 0xde, 0xb0, 0xc0]      // ﾃﾞｰﾀ

pub const euc_table: List<u8> = [0xc9, 0xbd, 0xbc, 0xa8]  // 表示
pub const euc_verb: List<u8> = [0xa4, 0xb9, 0xa4, 0xeb]   // する
pub const euc_tokyo: List<u8> = [0xc5, 0xec, 0xb5, 0xfe]  // 東京

// This is 設定を読み込む.
pub const euc_words: List<u8> = [
  0xc0, 0xdf, 0xc4, 0xea, 0xa4, 0xf2, 0xc6, 0xc9, 0xa4, 0xdf, 0xb9, 0xfe, 0xa4, 0xe0,
]
