#!/usr/bin/env python3
"""Gives the built program, $PROGRAM, folders with all kinds of links. It runs in an empty folder.

A link that stays in its folder is followed. One that leaves it gets one line, which names the path.
"""
import os
import random
import shutil
import subprocess
from pathlib import Path

HERE = Path.cwd()
ENCODING = {"x.ranges": b"A1", "x.sample": b"\xa1", "x.map": b"A1 3042"}


def run(*args):
    done = subprocess.run([os.environ["PROGRAM"], *args], capture_output=True, text=True)
    return done.returncode, done.stderr.replace("top//", "top/")


def denied(path):
    return 2, 'encsurvey: "%s": access is denied\n' % path.replace("top//", "top/")


def start_afresh(rng):
    """Returns a way to name the folder top."""
    for name in ("top", "topmost", "source", "e"):
        shutil.rmtree(name, ignore_errors=True)
    for name in ("top/sub/deep", "top/end", "topmost/end", "source", "e"):
        os.makedirs(name)
    for name, contents in ENCODING.items():
        Path("e", name).write_bytes(contents)
    return rng.choice(["top", "./top/", "alias", f"{HERE}/top", f"{HERE}/alias", "e/../top"])


def link(rng, top, at, end):
    """Leads `at` to `end` by up to three links. Returns whether they all stay in top."""
    stays = end.startswith("top/")
    for hop in reversed(range(rng.randint(1, 3))):
        to = f"{rng.choice(['top', 'top/sub', 'top/sub/deep'])}/hop{hop}" if hop else end
        relative = os.path.relpath(to, os.path.dirname(at))
        up = os.path.relpath(".", os.path.dirname(at))
        spellings = [relative, f".//{relative}", f"{HERE}/{to}"]
        if to.startswith("top/"):
            spellings.append(f"{HERE}/top/sub/../{to[4:]}")
            spellings.append(os.path.abspath(f"{top}/{to[4:]}"))
        if rng.randrange(10) == 0:
            spellings, stays = [f"{up}/{to}", f"{HERE}/source/../{to}"], False
        os.symlink(rng.choice(spellings), at)
        at = to
    return stays


def check_copy(rng):
    top = start_afresh(rng)
    file = rng.choice(["source/f", "source/new/f"])
    os.makedirs(os.path.dirname(file), exist_ok=True)
    Path(file).write_text("a")
    stays = link(rng, top, "top/source", rng.choice(["top/end", "top/end", "topmost/end", "gone"]))
    result = run("-e", "e", "--convert", "-o", top, file)
    assert result == ((0, "") if stays else denied(f"{top}/{file}")), (top, stays, result)
    assert Path("top/end", file[7:]).exists() == stays
    assert not os.listdir("topmost/end") and not os.path.lexists("gone")


def check_encoding(rng):
    top = start_afresh(rng)
    name, end = rng.choice(list(ENCODING)), rng.choice(["top/end/kept", "topmost/kept"])
    for each, contents in ENCODING.items():
        Path(end if each == name else f"top/{each}").write_bytes(contents)
    stays = link(rng, top, f"top/{name}", end)
    options = ["--convert"] if name == "x.map" or rng.randrange(2) else []
    result = run("-e", top, *options, "/dev/null")
    assert result == ((0, "") if stays else denied(f"{top}/{name}")), (top, stays, result)


def check_inputs_in_the_output_folder():
    os.makedirs("out")
    Path("plain").write_text("a")
    os.symlink("../e", "out/e")
    assert run("-e", "e", "--convert", "-o", "out", "out/e/x.ranges") == denied("out/e/x.ranges")
    assert run("-e", "out/e", "--convert", "-o", "out", "plain") == denied("out/e")
    assert run("-e", "out/../e", "--convert", "-o", "out", "plain") == (0, "")


def check_a_loop():
    os.symlink("loop", "out/loop")
    assert run("-e", "e", "--convert", "-o", "out", "loop/f") == (
        2, 'encsurvey: "out/loop/f": the path or the operation is invalid\n'
    )


os.symlink("top", "alias")
for seed in range(300):
    check_copy(random.Random(seed))
    check_encoding(random.Random(seed))
check_inputs_in_the_output_folder()
check_a_loop()
