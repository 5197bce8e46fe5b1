#!/usr/bin/env python3
"""Runs the built program on the largest files, whose sounds are holes, and on a long cue list."""
import os
import struct
import subprocess


def retag(*arguments, batch=None):
    command = [os.environ["PROGRAM"], *arguments]
    return subprocess.run(command, input=batch, capture_output=True, text=True)


def chunk(name, payload):
    return name + struct.pack("<I", len(payload)) + payload


def create(name, start, size):
    with open(name, "wb") as out:
        out.write(start)
        out.truncate(size)


FORMAT = chunk(b"fmt ", struct.pack("<HHIIHH", 1, 2, 48000, 192000, 4, 16))

# A day's broadcast, of 16 GB, takes a few bytes to label.
frames = 48000 * 86400
size = 80 + 4 * frames
sizes = chunk(b"ds64", struct.pack("<QQQI", size - 8, 4 * frames, frames, 0))
create("day.wav", b"RF64\xff\xff\xff\xffWAVE" + sizes + FORMAT + b"data\xff\xff\xff\xff", size)
assert "Moved 0 bytes and wrote 34 bytes" in retag("set", "day.wav", "title=Tides").stdout
assert retag("show", "day.wav").stdout == "title=Tides\n"

# It gets a cue for each second, and correcting one of them writes only that one.
batch = "".join(f"cue.{n}={n}\ncue.{n}.label=Second {n}\n" for n in range(86400))
assert retag("set", "day.wav", "--from", "-", batch=batch).returncode == 0
assert "Moved 0 bytes and wrote 18 bytes" in retag("set", "day.wav", "cue.0=0.5").stdout
assert retag("show", "day.wav").stdout.count("\n") == 1 + 2 * 86400
os.remove("day.wav")

# Beside more filler than one chunk can hold, a title still grows or goes, and the sound stays.
spare = 3 << 30
title = chunk(b"LIST", b"INFO" + chunk(b"INAM", b"Tides\0"))
for edit in "title=Ferries", "title=":
    size = 126 + 2 * spare
    with open("roomy.wav", "wb") as out:
        sizes = chunk(b"ds64", struct.pack("<QQQI", size - 8, 4, 1, 0))
        out.write(b"RF64\xff\xff\xff\xffWAVE" + sizes + FORMAT + title)
        for _ in range(2):
            out.write(b"JUNK" + struct.pack("<I", spare))
            out.seek(spare, os.SEEK_CUR)
        out.write(chunk(b"data", b"surf"))
    assert "Moved 0 bytes" in retag("set", "roomy.wav", edit, "--labels-first").stdout
    assert retag("chunks", "roomy.wav").stdout.split()[-4:] == [f"{size - 12}", "12", "data", "sound"]
os.remove("roomy.wav")

# Zeros behind the sound are one chunk, even if they're more than one chunk could hold.
for zeros in 32_000_000, 5 << 30:
    size = 110 + zeros
    sizes = chunk(b"ds64", struct.pack("<QQQI", size - 8, 4, 1, 0))
    start = b"RF64\xff\xff\xff\xffWAVE" + sizes + FORMAT + title + chunk(b"data", b"surf")
    create("quiet.wav", start, size)
    report = retag("set", "quiet.wav", "title=Tydes").stdout.split()
    assert report[-9:-5] == ["wrote", "1", "byte,", "plus"] and int(report[-5]) < 200
    assert retag("chunks", "quiet.wav").stdout.split()[-4:] == ["110", f"{zeros}", "zeros", "fixed"]
    assert os.path.getsize("quiet.wav") == size
os.remove("quiet.wav")

# The largest RIFF file has room for exactly this title, and then for nothing more.
limit = 2**32 + 6
size = limit - 26
header = b"RIFF" + struct.pack("<I", size - 8) + b"WAVE"
create("full.wav", header + FORMAT + b"data" + struct.pack("<I", size - 44), size)
assert retag("set", "full.wav", "title=Tides").returncode == 0
assert "no plan fits" in retag("set", "full.wav", "title=Ferries").stderr
assert retag("show", "full.wav").stdout == "title=Tides\n"
assert os.path.getsize("full.wav") == limit
os.remove("full.wav")

# A sound that's copied in several blocks arrives whole.
sound = chunk(b"data", os.urandom(20_000_004))
with open("copied.wav", "wb") as out:
    out.write(chunk(b"RIFF", b"WAVE" + FORMAT + sound))
assert "'data' moves" in retag("set", "copied.wav", "title=Tides", "--labels-first").stdout
with open("copied.wav", "rb") as copied:
    assert copied.read().endswith(sound)

# An hour's title that gets four bytes shorter is padded.
title = chunk(b"LIST", b"INFO" + chunk(b"INAM", b"Morning newscast\0") + b"\0")
size = 44 + len(title) + 691_200_000
header = b"RIFF" + struct.pack("<I", size - 8) + b"WAVE"
create("news.wav", header + FORMAT + title + b"data" + struct.pack("<I", 691_200_000), size)
assert "wrote 4 bytes" in retag("set", "news.wav", "--labels-first", "title=Morning news").stdout
assert retag("show", "news.wav").stdout == "title=Morning news\n"
assert os.path.getsize("news.wav") == size

# An hour's recording, or the largest that can, grows by just the room when its title goes first.
for size in 691_200_044, limit - 26 - 4096:
    header = b"RIFF" + struct.pack("<I", size - 8) + b"WAVE"
    create("news.wav", header + FORMAT + b"data" + struct.pack("<I", size - 44), size)
    assert retag("set", "news.wav", "title=Tides").returncode == 0
    report = retag("set", "news.wav", "--labels-first", "--dry-run").stdout
    assert f"and write {size + 26 + 4096:,} bytes" in report
os.remove("news.wav")


def seven_bits(size):
    return bytes(size >> shift & 127 for shift in (21, 14, 7, 0))


def title_frame(text):
    return b"TIT2" + seven_bits(1 + len(text)) + b"\0\0\3" + text


# An hour's ID3 tag, whose picture is a hole, can grow to the largest size and no further.
tag_size = 2**28 - 1 - 4
picture = tag_size - len(title_frame(b"Tydes")) - 10
front = FORMAT + chunk(b"bext", b"Tydes".ljust(602, b"\0"))
front += chunk(b"LIST", b"INFO" + chunk(b"INAM", b"Tydes\0")) + chunk(b"JUNK", bytes(20))
id3_offset = 20 + len(front) + 691_200_000
size = id3_offset + 18 + tag_size + 1
header = b"RIFF" + struct.pack("<I", size - 8) + b"WAVE"
create("news.wav", header + front + b"data" + struct.pack("<I", 691_200_000), size)
with open("news.wav", "r+b") as out:
    out.seek(id3_offset)
    out.write(b"id3 " + struct.pack("<I", 10 + tag_size) + b"ID3\4\0\0" + seven_bits(tag_size))
    out.write(b"APIC" + seven_bits(picture) + b"\0\0")
    out.seek(picture, os.SEEK_CUR)
    out.write(title_frame(b"Tydes"))
assert retag("set", "news.wav", "id3.title=Tides").stdout.count("wrote 1 byte,") == 1
assert retag("set", "news.wav", "bext.description=Tides").stdout.count("wrote 1 byte,") == 1
assert "Moved 0 bytes" in retag("set", "news.wav", "--everywhere", "title=Low tides").stdout
refused = retag("set", "news.wav", "--everywhere", "title=High tides")
assert refused.returncode == 1 and "id3 labels are too large" in refused.stderr
listing = retag("show", "news.wav", "--everywhere").stdout
assert listing == "bext.description=Low tides\nid3.title=Low tides\ntitle=Low tides\n"
assert os.path.getsize("news.wav") == size + 4
os.remove("news.wav")

# The largest chunk is dropped unread, and its room spares a day's sound from being copied.
drawing = 2**32 - 2
sound_offset = 80 + drawing
size = sound_offset + 8 + 4 * frames + len(title)
sizes = chunk(b"ds64", struct.pack("<QQQI", size - 8, 4 * frames, frames, 0))
with open("day.wav", "wb") as out:
    out.write(b"RF64\xff\xff\xff\xffWAVE" + sizes + FORMAT + b"levl" + struct.pack("<I", drawing))
    out.seek(drawing, os.SEEK_CUR)
    out.write(b"data\xff\xff\xff\xff")
    out.seek(4 * frames, os.SEEK_CUR)
    out.write(title)
assert "move the sound" in retag("set", "day.wav", "--labels-first", "--dry-run").stdout
report = retag("set", "day.wav", "--labels-first", "drop=levl").stdout
assert "'levl' is dropped from byte 72 (4,294,967,302 bytes)." in report
assert f"Moved {len(title)} bytes and wrote {len(title) + 16} bytes" in report
rows = [line.split() for line in retag("chunks", "day.wav").stdout.splitlines()[1:]]
assert [row[2] for row in rows] == ["ds64", "fmt", "LIST/INFO", "JUNK", "data", "JUNK"]
assert rows[4][0] == f"{sound_offset}"
os.remove("day.wav")

# Each of 100,000 dropped chunks gets a filler's header and a line of the report.
clutter = chunk(b"DISP", b"Tydes\0") + chunk(b"iXML", b"<BWFXML></BWFXML>\n")
original = chunk(b"RIFF", b"WAVE" + FORMAT + clutter * 100_000 + chunk(b"data", b"surf"))
with open("cluttered.wav", "wb") as out:
    out.write(original)
assert retag("set", "cluttered.wav", "drop=DISP").stdout.count("is dropped") == 100_000
with open("cluttered.wav", "rb") as cleared:
    assert cleared.read() == original.replace(b"DISP", b"JUNK")
