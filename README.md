# retag

Edits the titles and cue lists of WAVE recordings (RIFF, RF64 and BW64) in place. It spends and moves filler chunks, so that the sound rarely has to be copied.

Build it with `stet build -o tmp/retag`. Then, on a recording that has a title, a `bext` and some filler before its sound:

    $ retag set news.wav 'title=Morning news and tides' cue.1=1:30 cue.1.label=Weather
    edit in place    doesn't fit
    shift neighbors  726 bytes
    relocate labels  128 bytes (chosen)

    'LIST/INFO' moves from byte 36 to byte 672 (44 bytes).
    'cue ' is added at byte 716 (36 bytes).
    'LIST/adtl' is added at byte 752 (32 bytes).
    Moved 44 bytes and wrote 128 bytes, plus 356 in an undo record.

    $ retag show news.wav
    title=Morning news and tides
    cue.1=0:01:30.000
    cue.1.label=Weather

    $ retag chunks news.wav
    offset       size  chunk      role
        12         24  fmt        fixed
        36         26  JUNK       filler
        62        610  bext       movable
       672         44  LIST/INFO  label
       716         36  cue        label
       752         32  LIST/adtl  label
       784        912  JUNK       filler
      1696  115200008  data       sound

## Edits
A batch is applied in order, and completely or not at all. An empty value removes the label.

| Edit | What it sets |
|-|-|
| `title=TEXT` | A tag. The others are `artist`, `album`, `date`, `genre`, `subject`, `keywords`, `comment`, `engineer`, `copyright`, and any id such as `ISFT` |
| `cue.3=TIME` | The time of cue 3, as `90`, `1:30` or `0:01:30.250` |
| `cue.3.label=TEXT` | Its label |
| `cues=` | Removes every cue |

| Option of `set` | What it does |
|-|-|
| `--from BATCH` | Reads edits from a file, or `-` for standard input: one on each line, as `show` prints them. A line that begins with `#` is a comment |
| `-n`, `--dry-run` | Compares the plans, and changes nothing |
| `--labels-first` | Puts all labels before the sound, for players that stop reading there |

The exit code is 1 if the recording is damaged or can't take the edits, 2 for a mistake in the command or the batch, and 3 if a file can't be read or written. 4 means that the work was done but its output was lost.

## Plans
1. **Edit in place.** A label grows into the filler beside it, or with the file if it's last. Only the stretches that change are written.
2. **Shift neighbors.** Movable chunks also slide over, to bring filler from further away.
3. **Relocate labels.** A label may also go to the end of the file, or to any other filler.

The one that writes the least is applied. If none fits, which takes `--labels-first` or a RIFF file at its 4 GiB limit, the sound moves. That makes a new copy of the file, so it needs as much free space.

The copy has 4,096 bytes of filler, counting its header, right before the sound, as room for later edits. It goes without if a fixed chunk or RIFF's size limit rules that out. Given that, it's the smallest that the fixed chunks and the order of chunks allow, and of two the same size, the one that moves fewer bytes. A file is never copied just to shrink it.

The labels and these chunks are movable: `bext cart mext levl fact plst smpl inst acid DISP iXML axml _PMX id3 ID3`. Filler is `JUNK`, `junk`, `PAD` or `FLLR`. `fmt`, `ds64` and all unknown chunks are fixed.

During an edit, `FILE.retag-undo` holds the bytes that are overwritten. After a crash or a power cut, `show` sees the file as it was, and the next `retag set FILE`, even with no edits, puts it back. Until then, other programs may find it damaged.

A title on a 4 GB recording took 0.01 s, and 86,400 labeled cues 0.1 s. Moving its sound took 6 s and under 20 MB of memory, where `dd` took 5 s.

## What's proved
- A file is accepted only if the chunks that were found in it cover every byte exactly once.
- If the search finds an arrangement for any of the three plans, the last resort isn't used, and the arrangement that's chosen is the cheapest of those found. That the search finds the cheapest, and counts it right, is only tested.
- An arrangement that passes the check below has no chunks that overlap, and no gap too small for a filler header.
- No write that's planned for a chunk or a filler lands on a chunk that's neither edited nor moved. Writing the file's size, and carrying out the writes, are only tested.
- An edit in place saves its undo record before it overwrites anything.
- `show`, `chunks` and a dry run never change a file.
- No bytes can crash the code that finds the chunks, or the entries of a list.

**Checked on every run,** before anything is written: the arrangement has each chunk once, at its full size and at an even offset, with fixed chunks where they were, gaps that filler can cover, and the sound where it was unless it's the last resort. A copy has no filler behind its last fixed chunk, apart from the room.

**Only tested:** that the search finds the cheapest plan and the smallest copy, against one that tries every order and offset on tiny files; that a copy gets its room when it can; that moved chunks arrive unchanged, labels read back as asked, and the report's numbers are true, on generated files; all or nothing, under simulated kills, power cuts and disk failures; and two runs at once.
