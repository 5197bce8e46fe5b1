#!/usr/bin/env python3
"""Runs the built program on the largest files, whose sounds are holes, and on a long cue list."""
import os

from waves import (
    FORMAT, HOUR, IN_DS64, RIFF_LIMIT, ROOM, chunk, header, retag, run, title, write_rf64, write_riff,
)

FILE = "news.wav"
DAY = 24 * HOUR
TITLE = title(b"Tides")
SURF = chunk(b"data", b"surf")


def write_untitled(size):
    write_riff(FILE, FORMAT, header(b"data", size - 44), size - 44)


def read_file():
    with open(FILE, "rb") as recording:
        return recording.read()


def chunk_rows():
    return [line.split() for line in retag("chunks", FILE).splitlines()[1:]]


def check_day_of_cues():
    """A day's broadcast, of 16 GB, takes a few bytes to label."""
    write_rf64(FILE, FORMAT, header(b"data", IN_DS64), DAY, sound_size=DAY)
    assert "Moved 0 bytes and wrote 34 bytes" in retag("set", FILE, "title=Tides")
    assert retag("show", FILE) == "title=Tides\n"

    # It gets a cue for each second, and correcting one of them writes only that one.
    batch = "".join(f"cue.{n}={n}\ncue.{n}.label=Second {n}\n" for n in range(86400))
    retag("set", FILE, "--from", "-", batch=batch)
    assert "Moved 0 bytes and wrote 18 bytes" in retag("set", FILE, "cue.0=0.5")
    assert retag("show", FILE).count("\n") == 1 + 2 * 86400


def check_huge_filler(edit):
    """Beside more filler than one chunk can hold, a title still grows or goes, and the sound stays."""
    filler = header(b"JUNK", 3 << 30), 3 << 30
    size = write_rf64(FILE, FORMAT, TITLE, *filler, *filler, SURF, sound_size=4)
    assert "Moved 0 bytes" in retag("set", FILE, edit, "--labels-first")
    assert chunk_rows()[-1] == [f"{size - 12}", "12", "data", "sound"]


def check_zeros(count):
    """Zeros behind the sound are one chunk, even if they're more than one chunk could hold."""
    size = write_rf64(FILE, FORMAT, TITLE, SURF, count, sound_size=4)
    report = retag("set", FILE, "title=Tydes").split()
    assert report[-9:-5] == ["wrote", "1", "byte,", "plus"] and int(report[-5]) < 200
    assert chunk_rows()[-1] == ["110", f"{count}", "zeros", "fixed"]
    assert os.path.getsize(FILE) == size


def check_largest_riff():
    """The largest RIFF file has room for exactly this title, and then for nothing more."""
    write_untitled(RIFF_LIMIT - len(TITLE))
    retag("set", FILE, "title=Tides")
    assert "no plan fits" in run("set", FILE, "title=Ferries").stderr
    assert retag("show", FILE) == "title=Tides\n"
    assert os.path.getsize(FILE) == RIFF_LIMIT


def check_copy_in_blocks():
    """A sound that's copied in several blocks arrives whole."""
    sound = chunk(b"data", os.urandom(20_000_004))
    write_riff(FILE, FORMAT, sound)
    assert "'data' moves" in retag("set", FILE, "title=Tides", "--labels-first")
    assert read_file().endswith(sound)


def check_padding():
    """An hour's title that gets four bytes shorter is padded."""
    size = write_riff(FILE, FORMAT, title(b"Morning newscast"), header(b"data", HOUR), HOUR)
    assert "wrote 4 bytes" in retag("set", FILE, "--labels-first", "title=Morning news")
    assert retag("show", FILE) == "title=Morning news\n"
    assert os.path.getsize(FILE) == size


def check_size_of_copy(size):
    """A recording grows by just the room when its title goes first."""
    write_untitled(size)
    retag("set", FILE, "title=Tides")
    report = retag("set", FILE, "--labels-first", "--dry-run")
    assert f"and write {size + len(TITLE) + ROOM:,} bytes" in report


def seven_bits(size):
    return bytes(size >> shift & 127 for shift in (21, 14, 7, 0))


def check_largest_id3():
    """An hour's ID3 tag, whose picture is a hole, can grow to the largest size and no further."""
    tag_size = 2**28 - 1 - 4
    title_frame = b"TIT2" + seven_bits(6) + b"\0\0\3Tydes"
    picture = tag_size - len(title_frame) - 10
    size = write_riff(
        FILE, FORMAT, chunk(b"bext", b"Tydes".ljust(602, b"\0")), title(b"Tydes"),
        chunk(b"JUNK", bytes(20)), header(b"data", HOUR), HOUR,
        header(b"id3 ", 10 + tag_size), b"ID3\4\0\0" + seven_bits(tag_size),
        b"APIC" + seven_bits(picture) + b"\0\0", picture, title_frame, bytes(tag_size % 2),
    )
    assert retag("set", FILE, "id3.title=Tides").count("wrote 1 byte,") == 1
    assert retag("set", FILE, "bext.description=Tides").count("wrote 1 byte,") == 1
    assert "Moved 0 bytes" in retag("set", FILE, "--everywhere", "title=Low tides")
    refused = run("set", FILE, "--everywhere", "title=High tides")
    assert refused.returncode == 1 and "id3 labels are too large" in refused.stderr
    listing = retag("show", FILE, "--everywhere")
    assert listing == "bext.description=Low tides\nid3.title=Low tides\ntitle=Low tides\n"
    assert os.path.getsize(FILE) == size + 4


def check_largest_drop():
    """The largest chunk is dropped unread, and its room spares a day's sound from being copied."""
    drawing = 2**32 - 2
    levl = header(b"levl", drawing), drawing
    write_rf64(FILE, FORMAT, *levl, header(b"data", IN_DS64), DAY, TITLE, sound_size=DAY)
    assert "move the sound" in retag("set", FILE, "--labels-first", "--dry-run")
    report = retag("set", FILE, "--labels-first", "drop=levl")
    assert "'levl' is dropped from byte 72 (4,294,967,302 bytes)." in report
    assert f"Moved {len(TITLE)} bytes and wrote {len(TITLE) + 16} bytes" in report
    rows = chunk_rows()
    assert [row[2] for row in rows] == ["ds64", "fmt", "LIST/INFO", "JUNK", "data", "JUNK"]
    assert rows[4][0] == f"{80 + drawing}"


def check_many_drops():
    """Each of 100,000 dropped chunks gets a filler's header and a line of the report."""
    clutter = chunk(b"DISP", b"Tydes\0") + chunk(b"iXML", b"<BWFXML></BWFXML>\n")
    write_riff(FILE, FORMAT, clutter * 100_000, SURF)
    original = read_file()
    assert retag("set", FILE, "drop=DISP").count("is dropped") == 100_000
    assert read_file() == original.replace(b"DISP", b"JUNK")


check_day_of_cues()
check_huge_filler("title=Ferries")
check_huge_filler("title=")
check_zeros(32_000_000)
check_zeros(5 << 30)
check_largest_riff()
check_copy_in_blocks()
check_padding()
check_size_of_copy(44 + HOUR)
check_size_of_copy(RIFF_LIMIT - len(TITLE) - ROOM)  # the largest that can have the room
check_largest_id3()
check_largest_drop()
check_many_drops()
