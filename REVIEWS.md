# Reviews
Nothing below is still open. The ticket "Stop damaging text without a word" mended the bug and
questions 5, 6 and 7, and settled the other questions as built.

## 2027-01-07, at 69bb0fa
One bug. Below, `convert` stands for `tmp/main -e encodings --convert`.

### Bug: good UTF-8 is turned into kanji, with no warning
A file that's all UTF-8 is damaged if it has characters such as ©, °, é or α and no Japanese on the
same lines. Each of these printed nothing on standard error, and exited with 0.

| Input, in UTF-8 | What `convert -` printed |
|-|-|
| `/* Copyright © 2003 */` | `/* Copyright 息 2003 */` |
| `// 作者の一覧です`, then the lines `// José`, `// Müller`, `// Renée` and `// André` | The first line, then `// Jos辿`, `// M端ller`, `// Ren辿e` and `// Andr辿` |
| A byte-order mark and `int x;`, then the lines `// José Müller`, `// Renée`, `// café` and `// André` | The first line, then `// Jos辿 M端ller` and so on |

It does that to its own output too:

    $ printf '// 温度の範囲\n// 0°C\n// 25°C\n// 40°C\n// 60°C\n' | iconv -t CP932 > t.c
    $ convert t.c                # right
    $ convert t.c | convert -    # 0属C, 25属C, 40属C and 60属C

The survey calls those lines EUC-JP and doubtful, and exits with 0 as well.

The right answer is the input unchanged, or at least a warning at each line that was changed. SPEC.md
does allow a guess, and no rule in NOTES.md is broken. I count it as a bug because these files aren't
mixed, every line is well-formed in a supplied encoding that's also the target, and README.md's
warnings are meant to "say where to check the result". Someone who converts a whole tree with `-o`
has no reason to look at these files, or to use `--assume`.

With only one or two `// © 2003` lines after a line of Japanese, the text is right but gets the warning
"alone this line looks like EUC-JP". With three, the text is wrong and the warning is gone.

### For the owner to decide
These follow README.md or NOTES.md, but could hurt a user.

1. **Should a conversion say when it has guessed?** It only warns if a line's neighbors changed the
   guess, so other wrong guesses exit with 0. Shift_JIS `1,ｻｲﾄｳ`, `2,ｲﾉｳｴ` and `3,ｲｼｶﾜ`, as a file of three
   lines, give `1,参蝶`, `2,寡慨` and `3,下芹`. A file of just `// ｱ饅` gives `// 演\`, with a real backslash
   at the end of the line, and the survey doesn't warn of its 5C either.
2. **Should `--unescape` list the backslashes that it drops?** In Shift_JIS, `puts("一覧表\n");` becomes
   `puts("一覧表n");`, and `C:\一覧表\a.txt` becomes `C:\一覧表a.txt`, with exit code 0.
3. **Should an assumption that can't be followed change the exit code?** This is NOTES.md's open
   question. For `// 値を読む` and `// 値を書く` in EUC-JP, `--assume 1-2=Shift_JIS` gets a note for line 1,
   garbles line 2, and exits with 0. That note was the only sign that the range was wrong.
4. **Should text that only looks like ASCII get a warning?** ISO-2022-JP is copied unconverted, with
   exit code 0. So is UTF-16 with no byte-order mark and no byte above 7F, such as `int x; // あい`.
5. **Should a copy keep its file's permissions?** With `-o` and a umask of 022, a private file (600)
   gets a copy that anyone can read, and a script (755) gets one that can't be run.

### What I tried, and found right
- 4,000 generated files with random `--assume` ranges, in the supplied encodings and in up to seven
  made-up ones, with ties, all three line endings and sizes up to 2.5 MB. Reports, notes, conversions,
  errors, backslash warnings and exit codes matched a model in Python. It took its guesses from a run
  without `--assume`, so this tried rules 9 and 10, but not the guesses themselves.
- Malformed, huge and backward values of `--assume`, and encodings with `=` or Shift_JIS in their names.
- Names that are long, in Shift_JIS or have line breaks; links into and out of the `-o` folder; named
  pipes; and full or closed outputs.
- Three runs writing one copy, runs killed partway, and a file cut short while it's surveyed. With
  `--assume`, that last is refused with the rather unhelpful "it's busy".
- Twelve awkward files of 10 to 40 MB, such as one long line, only doubtful lines, or a warning on
  every line. No run took over 5 s. 40,000 ranges took 2 s, and 4,000 copies took 7 s.

## 2027-01-07, at b0d27a4
No new bug. The code hasn't changed since the review above, so its bug and its questions are still
open. This review looked at the guesses, at damaged and changing files, and at the folder of encodings.

### For the owner to decide
These follow README.md or NOTES.md too, but could hurt a user. The worst is first.

6. **Should a damaged line get a warning when it happens to be valid in another encoding?** A line
   that's cut inside a character is often valid in Shift_JIS alone, so rules 1 and 3 give it that. The
   whole line is then garbled, with no warning and exit code 0:

       $ printf '// 値を読む\n// 設定を保存する\n' | iconv -t EUC-JP | head -c -2 | convert -
       // 値を読む
       // ﾀﾟﾄ熙ﾝﾂｸ､ｹ､
       $ printf '// ファイルを開く\n' | head -c -2 | convert -
       // 繝輔ぃ繧､繝ｫ繧帝幕縺

   Of 1,000 files in each encoding that were cut inside a character, that happened to 536 in EUC-JP,
   244 in UTF-8 and none in Shift_JIS. The survey doesn't call such a line doubtful, so a warning about
   guesses (question 1) would miss it, and `--assume` can't overrule it.
7. **Should a conversion warn when it makes a private-use character?** EUC-JP from Windows (CP51932)
   has 髙 at FCE2 and 﨑 at F9F5, which eucJP-ms leaves to the user to define. So `// 髙橋と山﨑`
   comes out with U+E2D3 and U+E1CC in their places, which have no standard glyphs, and exit code 0.
   The same names in Shift_JIS come out right.
8. **Should README.md say that a line in an encoding that wasn't supplied may not be `unknown`?** The
   Latin-1 lines `// Renée` and `puts("café\n");` become `// Ren馥` and `puts("caf饅n");`, with exit
   code 0. The first loses a letter, and the second a real backslash.
9. **Should a survey notice a write to a file that it's reading in one piece?** NOTES.md names this
   gap. While a 1.2 MB file was rewritten in place over and over, from Shift_JIS to EUC-JP and back,
   45 of 100 reports were of a mixture that was neither version, with no error. Conversions never were.
10. **Should hidden files in the folder of encodings be ignored?** Emacs's lock `.#Shift_JIS.ranges` or
    macOS's `._EUC-JP.ranges` is taken for an encoding, and stops every run. The error does name it.

### What I tried, and found right
- 36,000 generated files, some 850 of them of 2 to 4.5 MB, on one to four cores, in the supplied
  encodings and in up to 20 made-up ones. Reports and exit codes matched a model in Python that learns
  the frequencies and makes the guesses by itself.
- Real Japanese, from programs' translated messages. Of 60,000 files that were each in one encoding,
  two got a wrong guess, and both had only one line of Japanese. Of 2,000 mixed files, 1,978 were
  converted right, 20 were wrong with a warning, one was refused, and one was wrong with no warning
  (a lone 化学, as in question 1).
- A file of 4.4 billion lines and a line of 4.4 GB, surveyed, piped and converted. Lines, columns and
  offsets were right, and nothing took over a minute.
- 30,000 files in a run, by links, by absolute paths or missing, and 16,000 copies. Time grew in step.
- Files that were replaced by renaming, or appended to, while they were read.
- Odd spellings of paths and options, a closed or non-blocking standard input, a pipe that stalls for a
  minute, a slow reader of the warnings, limits on open files and on a file's size, and signals.
- Malformed ranges, samples and maps, twin encodings, 300 encodings, and a character of 401 bytes.
