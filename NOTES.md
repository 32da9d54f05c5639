# Notes

## Open questions about the spec
None.

## Rules that must always hold
1. A line is never assigned an encoding in which it's invalid.
2. A line is valid in an encoding exactly when a plain decoder reads it to its end.
3. A line that's valid in some encoding is always given one.
4. Lines of plain ASCII never cause a change of encoding.
5. The reported stretches cover the file exactly once.
6. A survey warns of every backslash that's really part of a character, in the encoding that its line
   was given, and of no other. So a line that's valid in no encoding gets no such warning.
7. A conversion is valid UTF-8, with one character for each of the input's, in order. No real
   backslash or line end is made or lost, except what `--unescape` drops.
8. A file is converted whole or not at all, and no existing file is ever changed.
9. `--assume` changes the encoding of no non-ASCII line outside its ranges. With the same
   assumptions, a survey and a conversion give each line the same encoding.
10. A line that's valid in the encoding named UTF-8, and takes no assumed one, is converted as UTF-8 or
    else warned of. If the whole file is valid in it, every such line is given it. So without
    `--assume`, and with the supplied encodings, valid UTF-8 is converted to the very same bytes.
11. A regular file's copy has just that file's nine read, write and execute bits, and nobody else can
    read a private file's draft.

## Other rules
### Reading
- A line ends at LF, CR LF or a lone CR, in a ranges file or a map too.
- Bytes 00 to 7F stand for themselves in every encoding, unless they follow a first byte. A byte-order
  mark in a surveyed file is a character like any other.
- Each file is surveyed by itself, and afresh each time that it's named. If it can't be read to its
  end, it gets an error and no report.
- A large file that changes between its parts is read again from its start. A write goes unnoticed if
  it keeps the file's size and time, or comes while the file is being read in one piece.

### Choosing an encoding
- ASCII lines belong to the stretch before them, even if that's "unknown" or they're in a range of
  `--assume`. Those at the top of a file belong to the first stretch.
- Neither ASCII lines nor unknown lines separate neighbors, however many there are.
- If two encodings fit equally well, the one whose name sorts first is chosen. If changing encoding
  and staying fit equally well, a line takes the encoding of the line after it.
- A line that's invalid in its assumed encoding keeps its guess, even if an earlier range names an
  encoding that fits.
- In `--assume`, a line number is only digits, may have leading zeros and may be of any size. NAME is
  spelled as its files are, and not with a report's escapes.

### Maps
- Every encoding's map is read and checked, even if no line needs it. A map with no encoding of its
  name is ignored.
- A code point may have any number of digits, and several characters may have the same one.
- If UTF-8 has a map, even an empty one, only what's in that map is converted. If it has none, a
  character of its ranges is unmapped unless it's exactly one well-formed UTF-8 character.

### Warnings
- A false backslash joins the next line if the rest of its own is only what GCC skips there: spaces,
  tabs, vertical tabs, form feeds and NULs.
- A line gets one "alone" warning at most, so UTF-8 takes the place of any other encoding that it looks
  like. In a file that isn't all UTF-8, a line that's converted as UTF-8 can still look like another.
- Whether a line was cut short is judged by the other encoding's ranges, and not by its map. If both
  neighbors qualify, the earlier is named. A neighbor counts even if its encoding was assumed.
- A private-use character is warned of even on an assumed line, and in UTF-8 if that has a map.

### The order of what's printed
- Files take their turns in the order of the command line. A survey may read a file early, but
  standard input, pipes and files to convert are only read in their turn.
- A file's notes on `--assume` come first. A conversion's warnings come after its text has been
  written, and if that fails it gets an error instead.
- A line's "alone" warning comes first, then its "cut short" one, and then the others by column.

### Copies
- A FILE that's refused for its name, or because its copy exists, gets that one error and isn't read.
  Anything with the copy's name counts, even a broken link or a copy from the same run.
- Folders are only made for a file that has been converted.
- A copy has the owner and the time of any new file. If FILE is a link, its copy has the mode of the
  file that it leads to. A pipe's copy and the folders that are made have the usual mode.
