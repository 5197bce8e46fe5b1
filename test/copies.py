#!/usr/bin/env python3
"""Has the built program copy an hour's recording and the largest RIFF file, and reads each copy."""
import os
import shutil
import struct
import sys

from waves import FORMAT, HOUR, RIFF_LIMIT, ROOM, header, retag, riff_start, title, write_riff

BLOCK = 1 << 20
TITLE = title(b"Tides")


def blocks(sound_size):
    """The sound is a hole, but for a stamp at each end of each block that says where it belongs."""
    for start in range(0, sound_size, BLOCK):
        end = min(start + BLOCK, sound_size)
        yield struct.pack("<q", ~start), end - start - 16, struct.pack("<q", ~end)


def check_copy(sound_size):
    sound = [part for block in blocks(sound_size) for part in block]
    write_riff("news.wav", FORMAT, header(b"data", sound_size), *sound)

    size = 44 + len(TITLE) + ROOM + sound_size
    retag("set", "news.wav", "title=Tides")
    assert f"wrote {size:,} bytes, as a new copy" in retag("set", "news.wav", "--labels-first")
    assert retag("show", "news.wav") == "title=Tides\n"

    with open("news.wav", "rb") as copy:
        start = riff_start(size) + FORMAT + TITLE + header(b"JUNK", ROOM - 8)
        assert copy.read(len(start)) == start
        copy.seek(ROOM - 8, os.SEEK_CUR)
        assert copy.read(8) == header(b"data", sound_size)
        for first, hole, last in blocks(sound_size):
            assert copy.read(hole + 16) == first + bytes(hole) + last, f"before byte {copy.tell()}"
        assert copy.read() == b""

    os.remove("news.wav")


for sound_size in HOUR, RIFF_LIMIT - 44 - len(TITLE) - ROOM:
    if shutil.disk_usage(".").free < sound_size + (500 << 20):
        with open(os.environ["SKIP_FILE"], "w") as reason:
            reason.write(f"the disk has no room to copy {sound_size:,} bytes of sound\n")
        sys.exit(0)

    check_copy(sound_size)
