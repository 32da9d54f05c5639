#!/usr/bin/env python3
"""Compares the built program, $PROGRAM, with Python's codecs. It runs in an empty folder."""
import itertools
import os
import random
import re
import shutil
import subprocess
import unicodedata
from pathlib import Path

SUPPLIED = Path(__file__).resolve().parent.parent / "encodings"
CODECS = {"Shift_JIS": "cp932", "EUC-JP": "euc_jp", "UTF-8": "utf-8"}

# None of these is in the samples.
KATAKANA = "ｿﾌﾄｳｪｱｦｻｲｷﾄﾞｳｼﾏｽ"
PHRASES = [
    "ソースコードを表に貼り付ける", "十分な予算があれば可能", "申し込みの期限は金曜日です",
    "暴走したら電源を切ること", "ここから先は圭さんの担当", KATAKANA, "噂どおりの性能",
]


def survey(folder, lines, options=()):
    """Returns each line's label, and the line and column of each backslash warning."""
    run = subprocess.run(
        [os.environ["PROGRAM"], "-e", folder, *options, "-"],
        input=b"".join(lines), capture_output=True,
    )
    output = run.stdout.decode()
    assert (run.returncode, run.stderr) == (int("warning" in output), b"")

    labels, offset = [], 0
    for first, last, label, start, end in re.findall(
        r"^-:(\d+)-(\d+): (\S+), bytes (\d+)-(\d+)", output, re.M
    ):
        assert (int(first), int(start)) == (len(labels) + 1, offset)
        offset += sum(map(len, lines[len(labels):int(last)]))
        assert int(end) == offset - 1
        labels += [label] * (int(last) - len(labels))

    assert len(labels) == len(lines)
    return labels, [(int(a), int(b)) for a, b in re.findall(r"^-:(\d+):(\d+): ", output, re.M)]


def decodes(line, codec):
    try:
        line.decode(codec)
    except UnicodeDecodeError:
        return False
    return True


def check_validity(name):
    os.mkdir(name)
    for suffix in (".ranges", ".sample"):
        shutil.copy(SUPPLIED / (name + suffix), name)

    tails = [b"", b"\x7f", b"\x80", b"\xa1", b"\xbf", b"\xc0", b"\x80\xbf", b"\x80\xc0"]
    seconds = [byte for byte in range(256) if byte not in b"\r\n"]
    lines = [
        bytes([first, second]) + tail + b"\n"
        for first, second, tail in itertools.product(range(128, 256), seconds, tails)
    ]

    # The older codecs also refuse unassigned characters, which ranges don't.
    codec = "shift_jis" if name == "Shift_JIS" else CODECS[name]
    for line, label in zip(lines, survey(name, lines)[0]):
        if decodes(line, codec):
            assert label == name, (name, line)
        elif name == "UTF-8":
            assert label == "unknown", line


def convert(folder, lines, options=()):
    return subprocess.run(
        [os.environ["PROGRAM"], "-e", folder, "--convert", *options, "-"],
        input=b"".join(lines), capture_output=True,
    )


def check_map(name, candidates, expected):
    """Converts each character that the ranges permit. `expected` has those that should be mapped."""
    shutil.copy(SUPPLIED / (name + ".map"), name)
    run = convert(name, [char + b"\n" for char in candidates])
    assert (run.returncode, run.stdout) == (2, b"")
    assert run.stderr.decode().splitlines() == [
        f"-:{number}:1: error: {name} character {char.hex().upper()} has no mapping"
        for number, char in enumerate(candidates, 1) if char not in expected
    ]

    run = convert(name, [char + b";\n" for char in expected])
    assert run.returncode == 1
    assert run.stderr.decode().splitlines() == [
        f"-:{number}:1: warning: {name} character {char.hex().upper()}"
        f" becomes the private-use character U+{ord(text):04X}"
        for number, (char, text) in enumerate(expected.items(), 1) if unicodedata.category(text) == "Co"
    ]
    assert run.stdout.decode() == "".join(text + ";\n" for text in expected.values())


def chars(*sets):
    return [bytes(char) for char in itertools.product(*sets)]


def check_shift_jis_map():
    firsts = [*range(0x81, 0xA0), *range(0xE0, 0xFD)]
    candidates = chars(range(0xA1, 0xE0)) + chars(firsts, [*range(0x40, 0x7F), *range(0x80, 0xFD)])
    expected = {char: char.decode("cp932") for char in candidates if decodes(char, "cp932")}
    check_map("Shift_JIS", candidates, expected)


def check_euc_jp_map():
    """Python has no eucJP-ms, so this builds it from EUC-JP and CP932, as its definition does."""
    cells = range(0xA1, 0xFF)
    candidates = chars(cells, cells) + chars([0x8E], range(0xA1, 0xE0)) + chars([0x8F], cells, cells)
    expected = {char: char.decode("euc_jp") for char in candidates if decodes(char, "euc_jp")}
    expected.update({b"\x8f\xa2\xb7": "\uff5e", b"\x8f\xa2\xc3": "\uffe4"})

    # The symbols of rows 1, 2 and 13 are CP932's.
    trails = [*range(0x40, 0x7F), *range(0x80, 0xFD)]
    for row, first, seconds in [(0xA1, 0x81, trails), (0xA2, 0x81, trails[94:]), (0xAD, 0x87, trails)]:
        for char, sjis in zip(chars([row], cells), chars([first], seconds)):
            if decodes(sjis, "cp932"):
                expected[char] = sjis.decode("cp932")

    user_defined = chars(range(0xF5, 0xFF), cells) + chars([0x8F], range(0xF5, 0xFF), cells)
    expected.update({char: chr(0xE000 + i) for i, char in enumerate(user_defined)})

    # Rows 83 and 84 of JIS X 0212 have IBM's additions, but for those that have another place.
    elsewhere = set(expected.values())
    ibm = [c.decode("cp932") for c in chars(range(0xFA, 0xFD), trails) if decodes(c, "cp932")]
    added = [text for text in ibm if text not in elsewhere or text in "ⅠⅡⅢⅣⅤⅥⅦⅧⅨⅩ㈱№℡"]
    places = chars([0x8F], [0xF3, 0xF4], cells)[-len(added):]
    expected.update(zip(places, added))
    check_map("EUC-JP", candidates, expected)


def check_utf8_is_kept():
    """Each character of Unicode gets a line, so that many lines in a row pass for another encoding."""
    lines = [chr(n).encode() + b"\n" for n in range(0x80, 0x110000) if not 0xD800 <= n <= 0xDFFF]
    run = convert(SUPPLIED, lines)
    assert (run.returncode, run.stderr) == (0, b"") and run.stdout == b"".join(lines)

    # This file is read in parts. One line at its end is enough to bring back the guesses.
    for last, is_utf8 in [(b"", True), (b"\xff", False)]:
        Path("unicode").write_bytes(b"".join(lines) + last)
        run = subprocess.run([os.environ["PROGRAM"], "-e", SUPPLIED, "unicode"], capture_output=True)
        assert run.stdout.startswith(b"unicode:1-%d: UTF-8, " % len(lines)) == is_utf8
        assert (b"EUC-JP" in run.stdout) != is_utf8


def check_mixed_file():
    rng = random.Random(1)
    lines, stretches, warnings = [], [], []
    for _ in range(2000):
        name = rng.choice(list(CODECS))
        ending = rng.choice(["\n", "\r\n", "\r"])
        phrases = []
        for row in range(rng.randint(1, 6)):
            phrase = rng.choice(PHRASES) if row == 0 or rng.random() < 0.5 else "plain"
            line = b""
            for char in " " * rng.randrange(70) + f'puts("{phrase}\\n");{ending}':
                encoded = char.encode(CODECS[name])
                if encoded[1:] == b"\\":
                    warnings.append((len(lines) + 1, len(line) + 2))
                line += encoded
            lines.append(line)
            phrases.append(phrase)
        stretches.append((name, phrases))

    # The katakana is valid EUC-JP too, and one line of it doesn't outweigh two such neighbors.
    labels = []
    for i, (name, phrases) in enumerate(stretches):
        is_lone_katakana = name == "Shift_JIS" and [p for p in phrases if p != "plain"] == [KATAKANA]
        around = [stretches[j][0] for j in (i - 1, i + 1) if 0 <= j < len(stretches)]
        labels += ["EUC-JP" if is_lone_katakana and around == ["EUC-JP"] * 2 else name] * len(phrases)

    assert len(warnings) > 1000
    assert survey(SUPPLIED, lines) == (labels, warnings)

    # Read as EUC-JP, the katakana has two unassigned characters, so each wrong guess is an error.
    truth = [name for name, phrases in stretches for _ in phrases]
    misread = [i for i, line in enumerate(lines) if labels[i] != truth[i] and not line.isascii()]
    run = convert(SUPPLIED, lines)
    assert (run.returncode, run.stdout) == (2, b"")
    assert re.findall(rb"^-:(\d+):\d+: (.*)", run.stderr, re.M) == [
        (b"%d" % (i + 1), b"error: EUC-JP character %s has no mapping" % char)
        for i in misread for char in (b"AAB1", b"A6BB")
    ]

    # Overruling those guesses gives the true text.
    options = [f"--assume={i + 1}={truth[i]}" for i in misread]
    assert options and survey(SUPPLIED, lines, options) == (truth, warnings)
    run = convert(SUPPLIED, lines, options)
    assert run.returncode == 1
    assert run.stdout.decode() == "".join(line.decode(CODECS[t]) for line, t in zip(lines, truth))

    rest = [i for i in range(len(lines)) if i not in misread]
    run = convert(SUPPLIED, [lines[i] for i in rest])
    assert run.returncode == 1
    assert run.stdout.decode() == "".join(lines[i].decode(CODECS[truth[i]]) for i in rest)

    # Two of the phrases end in 能, just before the real \n.
    escape = "warning: the backslash after Shift_JIS character 945C may be an old escape"
    assert run.stderr.decode().splitlines() == [
        f"-:{number}:{found.start() + 2}: {escape}"
        for number, i in enumerate(rest, 1) for found in re.finditer(rb"\x94\\\\n", lines[i])
        if truth[i] == "Shift_JIS"
    ]


for each in CODECS:
    check_validity(each)
check_shift_jis_map()
check_euc_jp_map()
check_utf8_is_kept()
check_mixed_file()
