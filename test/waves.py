"""What the scripts share: the built program, and the parts of a WAVE file."""
import os
import struct
import subprocess

RIFF_LIMIT = 2**32 + 6
ROOM = 4096  # the filler that a copy has before its sound
HOUR = 691_200_000  # the bytes in an hour of sound in FORMAT
IN_DS64 = 0xFFFFFFFF


def run(*arguments, batch=None):
    command = [os.environ["PROGRAM"], *arguments]
    return subprocess.run(command, input=batch, capture_output=True, text=True)


def retag(*arguments, batch=None):
    """Returns what a command prints, which has to succeed."""
    result = run(*arguments, batch=batch)
    assert result.returncode == 0, result.stderr
    return result.stdout


def header(name, payload_size):
    return name + struct.pack("<I", payload_size)


def chunk(name, payload):
    return header(name, len(payload)) + payload + bytes(len(payload) % 2)


def title(text):
    return chunk(b"LIST", b"INFO" + chunk(b"INAM", text + b"\0"))


def riff_start(file_size):
    return header(b"RIFF", file_size - 8) + b"WAVE"


FORMAT = chunk(b"fmt ", struct.pack("<HHIIHH", 1, 2, 48000, 192000, 4, 16))


def write_riff(name, *parts):
    """Each part is some bytes, or the size of a hole. Returns the file's size."""
    size = 12 + _size_of(parts)
    _write(name, [riff_start(size), *parts])
    return size


def write_rf64(name, *parts, sound_size):
    """The same as write_riff, with a ds64 before the parts."""
    size = 48 + _size_of(parts)
    ds64 = chunk(b"ds64", struct.pack("<QQQI", size - 8, sound_size, sound_size // 4, 0))
    _write(name, [header(b"RF64", IN_DS64) + b"WAVE" + ds64, *parts])
    return size


def _size_of(parts):
    return sum(part if isinstance(part, int) else len(part) for part in parts)


def _write(name, parts):
    with open(name, "wb") as out:
        for part in parts:
            if isinstance(part, int):
                out.seek(part, os.SEEK_CUR)
            else:
                out.write(part)
        out.truncate()
