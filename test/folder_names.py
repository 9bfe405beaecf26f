#!/usr/bin/env python3
"""Checks that playlists lead to the recordings through real folders with awkward names, and that
an --out that can't be used is explained."""
import os
import subprocess

EXAMPLE = os.path.join(os.path.dirname(os.path.abspath(__file__)), "..", "example")


def run(recordings, out, current_folder="."):
    inputs = ["--words", f"{EXAMPLE}/words.csv", "--sounds", f"{EXAMPLE}/sounds.csv"]
    folders = ["--recordings", recordings, "--out", out]
    return subprocess.run(
        [os.environ["PROGRAM"], *inputs, *folders, "--lists", "1", "--size", "2"],
        capture_output=True, cwd=current_folder)


def check_leads_to(recordings, out):
    assert run(recordings, out).returncode == 0
    with open(f"{out}/list-1.m3u8", encoding="utf-8") as file:
        paths = [line.rstrip("\n") for line in file if not line.startswith("#")]
    assert len(paths) == 2
    assert all(os.path.samefile(os.path.dirname(f"{out}/{path}"), recordings) for path in paths)


os.makedirs("#1 från Örebro")
check_leads_to("#1 från Örebro", "lists")

# From a folder that's reached through a link, .. leads somewhere else than it seems to.
os.makedirs("disk/studies")
os.symlink("disk/studies", "shortcut")
check_leads_to("#1 från Örebro", "shortcut/lists")

# An older system may have written å as this one byte, which a playlist in UTF-8 can't hold.
os.mkdir(b"fr\xe5n")
refused = run(b"fr\xe5n", "refused")
assert refused.returncode == 1 and b"a playlist can't lead to the recordings" in refused.stderr
assert not os.path.exists("refused/list-1.m3u8")

# The finished folder can't take the place of the current one, or of a link.
os.mkdir("empty")
os.symlink("empty", "link")
for out, what in (".", "the current folder"), ("../link", "a link"), ("../link/", "a link"):
    refused = run(EXAMPLE, out, current_folder="empty")
    assert refused.stderr.decode() == f"wordlists: --out can't be {what}, so name a new folder\n"
    assert refused.returncode == 1 and os.listdir("empty") == [] and os.path.islink("link")
