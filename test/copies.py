#!/usr/bin/env python3
"""Has the built program copy an hour's recording and the largest RIFF file, and reads each copy."""
import os
import shutil
import struct
import subprocess
import sys

LIMIT = 2**32 + 6
ROOM = 4096
BLOCK = 1 << 20


def retag(*arguments):
    return subprocess.check_output([os.environ["PROGRAM"], *arguments], text=True)


def header(name, payload_size):
    return name + struct.pack("<I", payload_size)


FORMAT = header(b"fmt ", 16) + struct.pack("<HHIIHH", 1, 2, 48000, 192000, 4, 16)
TITLE = header(b"LIST", 18) + b"INFO" + header(b"INAM", 6) + b"Tides\0"


def blocks(sound_size):
    """The sound is a hole, but for a stamp at each end of each block that says where it belongs."""
    for start in range(0, sound_size, BLOCK):
        end = min(start + BLOCK, sound_size)
        yield struct.pack("<q", ~start), end - start - 16, struct.pack("<q", ~end)


def check_copy(sound_size):
    with open("news.wav", "wb") as out:
        out.write(header(b"RIFF", 36 + sound_size) + b"WAVE" + FORMAT + header(b"data", sound_size))
        for first, hole, last in blocks(sound_size):
            out.write(first)
            out.seek(hole, os.SEEK_CUR)
            out.write(last)

    size = 44 + len(TITLE) + ROOM + sound_size
    retag("set", "news.wav", "title=Tides")
    assert f"wrote {size:,} bytes, as a new copy" in retag("set", "news.wav", "--labels-first")
    assert retag("show", "news.wav") == "title=Tides\n"

    with open("news.wav", "rb") as copy:
        start = header(b"RIFF", size - 8) + b"WAVE" + FORMAT + TITLE + header(b"JUNK", ROOM - 8)
        assert copy.read(len(start)) == start
        copy.seek(ROOM - 8, os.SEEK_CUR)
        assert copy.read(8) == header(b"data", sound_size)
        for first, hole, last in blocks(sound_size):
            assert copy.read(hole + 16) == first + bytes(hole) + last, f"before byte {copy.tell()}"
        assert copy.read() == b""

    os.remove("news.wav")


for sound_size in 691_200_000, LIMIT - 44 - len(TITLE) - ROOM:
    if shutil.disk_usage(".").free < sound_size + (500 << 20):
        with open(os.environ["SKIP_FILE"], "w") as reason:
            reason.write(f"the disk has no room to copy {sound_size:,} bytes of sound\n")
        sys.exit(0)

    check_copy(sound_size)
