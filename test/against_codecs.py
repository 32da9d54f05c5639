#!/usr/bin/env python3
"""Compares the built program, $PROGRAM, with Python's codecs. It runs in an empty folder."""
import itertools
import os
import random
import re
import shutil
import subprocess
from pathlib import Path

SUPPLIED = Path(__file__).resolve().parent.parent / "encodings"
CODECS = {"Shift_JIS": "cp932", "EUC-JP": "euc_jp", "UTF-8": "utf-8"}

# None of these is in the samples.
KATAKANA = "ｿﾌﾄｳｪｱｦｻｲｷﾄﾞｳｼﾏｽ"
PHRASES = [
    "ソースコードを表に貼り付ける", "十分な予算があれば可能", "申し込みの期限は金曜日です",
    "暴走したら電源を切ること", "ここから先は圭さんの担当", KATAKANA, "噂どおりの性能",
]


def survey(folder, lines):
    """Returns each line's label, and the line and column of each backslash warning."""
    run = subprocess.run(
        [os.environ["PROGRAM"], "-e", folder, "-"], input=b"".join(lines), capture_output=True
    )
    output = run.stdout.decode()
    assert (run.returncode, run.stderr) == (int("warning" in output), b"")

    labels, offset = [], 0
    for first, last, label, start, end in re.findall(
        r"^-:(\d+)-(\d+): (\S+), bytes (\d+)-(\d+)", output, re.M
    ):
        assert (int(first), int(start)) == (len(labels) + 1, offset)
        offset += sum(map(len, lines[len(labels):int(last)]))
        assert int(end) == offset - 1
        labels += [label] * (int(last) - len(labels))

    assert len(labels) == len(lines)
    return labels, [(int(a), int(b)) for a, b in re.findall(r"^-:(\d+):(\d+): ", output, re.M)]


def decodes(line, codec):
    try:
        line.decode(codec)
    except UnicodeDecodeError:
        return False
    return True


def check_validity(name):
    os.mkdir(name)
    for suffix in (".ranges", ".sample"):
        shutil.copy(SUPPLIED / (name + suffix), name)

    tails = [b"", b"\x7f", b"\x80", b"\xa1", b"\xbf", b"\xc0", b"\x80\xbf", b"\x80\xc0"]
    seconds = [byte for byte in range(256) if byte not in b"\r\n"]
    lines = [
        bytes([first, second]) + tail + b"\n"
        for first, second, tail in itertools.product(range(128, 256), seconds, tails)
    ]

    # The older codecs also refuse unassigned characters, which ranges don't.
    codec = "shift_jis" if name == "Shift_JIS" else CODECS[name]
    for line, label in zip(lines, survey(name, lines)[0]):
        if decodes(line, codec):
            assert label == name, (name, line)
        elif name == "UTF-8":
            assert label == "unknown", line


def check_mixed_file():
    rng = random.Random(1)
    lines, stretches, warnings = [], [], []
    for _ in range(2000):
        name = rng.choice(list(CODECS))
        ending = rng.choice(["\n", "\r\n", "\r"])
        phrases = []
        for row in range(rng.randint(1, 6)):
            phrase = rng.choice(PHRASES) if row == 0 or rng.random() < 0.5 else "plain"
            line = b""
            for char in " " * rng.randrange(70) + f'puts("{phrase}\\n");{ending}':
                encoded = char.encode(CODECS[name])
                if encoded[1:] == b"\\":
                    warnings.append((len(lines) + 1, len(line) + 2))
                line += encoded
            lines.append(line)
            phrases.append(phrase)
        stretches.append((name, phrases))

    # The katakana is valid EUC-JP too, and one line of it doesn't outweigh two such neighbors.
    labels = []
    for i, (name, phrases) in enumerate(stretches):
        is_lone_katakana = name == "Shift_JIS" and [p for p in phrases if p != "plain"] == [KATAKANA]
        around = [stretches[j][0] for j in (i - 1, i + 1) if 0 <= j < len(stretches)]
        labels += ["EUC-JP" if is_lone_katakana and around == ["EUC-JP"] * 2 else name] * len(phrases)

    assert len(warnings) > 1000
    assert survey(SUPPLIED, lines) == (labels, warnings)


for each in CODECS:
    check_validity(each)
check_mixed_file()
