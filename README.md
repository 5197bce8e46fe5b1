# retag

`retag` corrects the titles and cue lists of long WAVE recordings (RIFF, RF64 and BW64) without rewriting them. A recording is a series of chunks, which hold its sound, its labels, other programs' data and filler. `retag` finds room for an edit by spending filler and moving small chunks, so the sound rarely has to be copied. It compares the ways to do that, applies the one that writes the least, and reports what it moved.

## Try it
From the top of this project, build the program, and have Python make a recording with two minutes of silence:

    $ stet build -o tmp/retag
    $ cd tmp && PATH="$PWD:$PATH"
    $ python3 -c "import wave; w = wave.open('news.wav', 'wb'); w.setparams((1, 2, 8000, 0, 'NONE', '')); w.writeframes(bytes(1920000)); w.close()"

Give it a title and a labeled cue. `set` prints what each plan would write, and then what it did:

    $ retag set news.wav 'title=Mornign news' cue.1=1:30 cue.1.label=Weather
    edit in place    doesn't fit
    shift neighbors  doesn't fit
    relocate labels  110 bytes (chosen)

    'LIST/INFO' is added at the end (34 bytes).
    'cue ' is added at the end (36 bytes).
    'LIST/adtl' is added at the end (32 bytes).
    Moved 0 bytes and wrote 110 bytes, plus 127 in an undo record.

The title has a slip in it. Correcting that writes two bytes, however long the recording is:

    $ retag set news.wav 'title=Morning news'
    edit in place    2 bytes (chosen)
    shift neighbors  saves nothing
    relocate labels  saves nothing

    Moved 0 bytes and wrote 2 bytes, plus 144 in an undo record.

`show` prints the labels, and `chunks` prints how the file is laid out:

    $ retag show news.wav
    title=Morning news
    cue.1=0:01:30.000
    cue.1.label=Weather

    $ retag chunks news.wav
     offset     size  chunk      role
         12       24  fmt        fixed
         36  1920008  data       sound
    1920044       34  LIST/INFO  label
    1920078       36  cue        label
    1920114       32  LIST/adtl  label

Before you edit an archive, read "Other programs" and "Limits that could cost you something" below.

## Edits
A batch is applied in order, and completely or not at all. An empty value removes the label, so `show` prints no line for a label whose text is empty.

| Edit | What it sets |
|-|-|
| `title=TEXT` | A tag. The others are `artist`, `album`, `date`, `genre`, `subject`, `keywords`, `comment`, `engineer`, `copyright`, and any id such as `ISFT` |
| `cue.3=TIME` | The time of cue 3, as `90`, `1:30` or `0:01:30.250` |
| `cue.3.label=TEXT` | Its label |
| `cues=` | Removes every cue |
| `cart.title=TEXT` | One of the six labels in `bext`, `cart` and ID3, which are listed below |
| `drop=levl` | Removes every movable chunk of that name, as described below |

A text can't hold U+FFFD, which `show` prints in place of a line break or any other control character. Such an edit is refused with exit code 1, and so is the rest of its batch, unless it's just what `show` would print for that label at that point, which leaves the label alone. A line break can be given in an argument, as in bash's `retag set news.wav $'comment=Gale warning\r\nFerry off'`.

**Cues that share a number can't be corrected one at a time,** since nothing says which is meant. Setting that number's time or label exits with 1, names it, and applies none of the batch, unless the value is one that `show` prints for it, which changes nothing. An empty value removes all of them, or all of their labels, and other edits keep them. To tell them apart, remove them and give each its own number, as in `cue.0= cue.1=1 cue.2=2.5`. One number that's set twice in a batch is one cue, so their listing can't recreate them in another file.

| Option of `set` | What it does |
|-|-|
| `--from BATCH` | Reads edits from a file, or `-` for standard input: one on each line, as `show` prints them. A line that begins with `#` is a comment |
| `-n`, `--dry-run` | Compares the plans, and changes nothing |
| `--labels-first` | Puts all labels before the sound, for players that stop reading there |
| `--everywhere` | Has each `title=`, `artist=` and `album=` set its namesakes in `bext`, `cart` and ID3 too |

An option that takes no value may be given twice, but `--from` may not.

The exit code is 1 if the recording is damaged or can't take the edits, 2 for a mistake in the command or the batch, and 3 if a file can't be read or written. 4 means that the work was done but its output was lost. `show` and `set` always read the format, the tags, the cues and their texts, so damage to any of those stops them. A damaged `cue ` chunk stops even an edit of the title.

## Titles in bext, cart and ID3
| Label | Namesake of | Where it is in the chunk's contents |
|-|-|-|
| `bext.description` | `title` | The first 256 bytes of `bext` |
| `cart.title`, `cart.artist` | `title`, `artist` | 64 bytes each, from bytes 4 and 68 of `cart` |
| `id3.title`, `id3.artist`, `id3.album` | `title`, `artist`, `album` | Frames TIT2, TPE1 and TALB of `id3 ` or `ID3 ` |

`set` edits these like any other text, and `show --everywhere` prints those that aren't empty, before its usual lines. A text is read up to its first zero.

    $ retag set news.wav --everywhere 'title=Morning news'

That also sets the title's namesakes, at that point in the batch, in whichever of these chunks the file has. It does so even if the tag is already right, or is being removed. A description often holds other notes, so it follows the title only if, before that edit, it isn't empty and is shown just like `title`, `cart.title` or `id3.title`.

**Removing a title first loses the description.** After `--everywhere title= title=Tides`, a description that matched is empty, and stays so, since an empty one follows no title. To keep it, add `bext.description=Tides` to the batch.

A text in `bext` or `cart` is written as UTF-8, with zeros to its field's end. It may fill the field, and is never cut.

ID3 2.3 and 2.4 are read, in all their encodings. 2.4 is written as UTF-8, and 2.3 as Latin-1 if possible, or else as little-endian UTF-16 with a byte order mark. A written frame has no flags and no closing zero. A frame keeps its place, a new one goes last, and an empty value removes it. Of repeats, the first is shown, and an edit leaves one. The tag keeps its size while its frames fit, with zeros behind them, and otherwise grows by just what's needed. Any bytes behind it in its chunk stay behind it.

These chunks are never added or removed. Each of the following exits with 1, names the label or the chunk, and applies none of the batch:
- A text that takes more than 256 bytes in `bext` or 64 in `cart`, or an ID3 tag that would reach 256 MiB, which its header can't say.
- Naming a label whose chunk is missing, except with an empty value, which does nothing.
- Reading or editing one of these chunks that appears twice, or is too short for its fields. A `bext` needs 256 bytes, and a `cart` 132.
- Reading or editing an ID3 tag that has another version or any header flag, or isn't whole frames and then zeros, or in which a TIT2, TPE1 or TALB has format flags or can't be decoded.

Of these three chunks, a command reads only those that it needs, so a flaw in the others doesn't stop it. `show --everywhere` needs all three. `set` needs those whose labels it names, and with `--everywhere` all three for a title, `cart` and ID3 for an artist, and ID3 for an album. Such a chunk is read whole.

## Dropping a chunk
    $ retag set news.wav --labels-first drop=DISP drop=_PMX drop=levl

`drop=NAME` removes every chunk of that name. NAME is written as `chunks` prints it, capitals included, and spaces at its end don't count. If the file has no such chunk, the edit does nothing, so one batch can serve many recordings. `drop=` with no name exits with 2.

The chunk's bytes become filler, and aren't wiped. The rest of the batch may use that room, wherever the `drop` comes in it, and a copy leaves the chunk out. The report lists the dropped chunks first, in the file's order, and doesn't count them as moved:

    'levl' is dropped from byte 36 (108 bytes).

A chunk can be dropped only if `chunks` gives its role as `movable`, and **it isn't a `bext`, `cart` or ID3 chunk,** since those are never removed. If the file has any other chunk of that name, `set` exits with 1, names it, and applies none of the batch. Nothing checks whether a player needs the chunk, as one may need the `fact` of a compressed sound.

## Plans
1. **Edit in place.** A label grows into the filler beside it, or with the file if it's last. Only the stretches that change are written.
2. **Shift neighbors.** Movable chunks also slide over, to bring filler from further away.
3. **Relocate labels.** A label may also go to the end of the file, or to any other filler.

A `bext`, `cart` or ID3 chunk that's edited where it is costs only its changed stretches. An ID3 chunk that grows is placed like a label, so it may leave its order and go to the end. But it's never padded, and `--labels-first` keeps it before the sound only if it was there.

All three plans may pad a list. If a `LIST/INFO` or `LIST/adtl` that the batch changes would end 2, 4 or 6 bytes short of the next chunk that isn't filler, which is too little for a filler's header, and both stay where they are, those bytes become zeros at the end of its last new or changed text. The text keeps them until it's next edited, and `show` never prints them. A copy adds none.

The plan that writes the least is applied.

### When the sound is copied
If no plan fits, which takes `--labels-first` or a RIFF file at its 4 GiB limit, the sound moves. That makes a new copy of the file, so it needs as much free space. If it's interrupted, the recording is as it was, and a hidden `.FILE.*.saving~` stays beside it until you delete that or make the copy again.

The copy has 4,096 bytes of filler, counting its header, right before the sound, as room for later edits. It goes without if a fixed chunk or RIFF's size limit rules that out. Given that, it's the smallest that the fixed chunks and the order of chunks allow, and of two the same size, the one that moves fewer bytes. A file is never copied just to shrink it.

### Which chunks may move
Labels may move, and these chunks are movable: `bext cart mext levl fact plst smpl inst acid DISP iXML axml _PMX id3 ID3`. Filler is `JUNK`, `junk`, `PAD` or `FLLR`. `fmt`, `ds64` and all unknown chunks are fixed. Where a chunk would begin with eight zeros, the whole run of them, in eights, is one fixed chunk, which `chunks` calls `zeros`.

## Crashes and undo records
During an edit, `FILE.retag-undo` holds the bytes that are overwritten. After a crash or a power cut, `show` sees the file as it was, and the next `retag set FILE`, even with no edits, puts it back. Until then, other programs may find it damaged. Others may be able to read the labels in an undo record, even if they can't read the recording.

A record stops every command with exit code 1 until it's deleted, and neither file changes, if it doesn't match the recording or someone else could have written it:
- It belongs to neither the recording's owner, the user who runs the command, nor root. So if a colleague's edit of your recording crashed, have them run `retag set FILE`.
- Its group or everyone may write it, and the recording doesn't give that same group, or everyone, the same right. `set` makes records that only their owner may write.
- It isn't a plain file with one name, since anyone may have made a link.

That can't stop someone who may rename your files, as in a shared folder that isn't sticky.

## Other programs
Runs of `retag` take turns, but other programs don't wait for it. So `set` takes a last look at the recording just before its first write into it, or just before a finished copy takes its name. If the file has changed since it was read, or the name no longer leads to it, `set` exits with 3. It leaves the file and the name as the other program left them, with no undo record or hidden copy. An edit that keeps the file's size never cuts it, so sound that's appended at any moment stays.

**No check can stop a program that writes after the last look,** so it's best to let a recorder finish first. These are still at risk:
- An edit that changes the file's size, if only by a missing pad byte, can overwrite or cut off sound that's appended after the look. If that edit fails or crashes, undoing it can cut off what's been appended since.
- If a program rewrites the file after the look, the edit's bytes may land in what it wrote.
- A file that's replaced, deleted or renamed in the instant between the look and a copy's rename is replaced by the copy, or comes back.
- After a copy, a program that still has the recording open, such as a paused recorder, writes to the old file, and that's lost.
- The look goes by the file's identity, size and times. It misses a change that keeps the size and moves no time, as one may that's made through a memory mapping, or within a tick of the change before it. A tick is up to 2 s on FAT.

## Limits that could cost you something
An edit can delete what `show` never printed, with no warning:
- Of a tag or a cue's label that the file has twice, `show` prints only the first, and changing it deletes the second. The same goes for the later names in an ID3 2.4 frame that lists several artists.
- Removing a cue deletes its notes and the length of its region, so `cues=` followed by the file's own listing loses those. A `plst` or `smpl` chunk is left naming cues that are gone.

A batch may not do what it seems to say:
- Its lines have to end in LF or CR LF. With lone CRs, as in old Mac text, it's read as one line, so it all goes into the first label, or is skipped if it begins with a comment.
- If you give the listing of `show --everywhere` to `set --everywhere`, its `title=` line overwrites a correction of the `cart.title` or `id3.title` line above it.
- A label whose cue doesn't exist is kept unseen, even by `cues=`, and a new cue with its number gets it.
- A Windows apostrophe in an old text, or a right-to-left mark, is shown as U+FFFD. You have to retype it before you can correct that line.
- In a compressed sound, a cue that counts from its block is shown at the wrong time, and a new cue may be put past the end.

`--labels-first` may refuse an edit, or copy more than you expect:
- It's refused with "no plan fits" if the labels don't fit before the sound, and a fixed chunk behind the sound leaves it no room to move. If the labels are behind the sound already, making the edit first and then running `--labels-first` by itself may succeed.
- A list that moves is never padded, so the sound is copied if the only room before it is 2, 4 or 6 bytes too large.
- After a copy, other hard links keep the old file, and the report doesn't say so.

After a failure:
- The undo record goes by the file's name. After a crash, run `retag set FILE` before you rename the file, or edit it with another program or through a hard link. A renamed file may seem damaged or lack a label, and an edit through a hard link may later be undone.
- Exit code 3 doesn't always mean that nothing changed. If the last sync of the folder fails, the whole batch has been applied, so look with `show`.

Filler is never wiped, even in a copy, so a removed title or a dropped chunk can still be found in the file.

## Speed and memory
- Setting a title on a 4 GB recording took 0.01 s, and setting 86,400 labeled cues took 0.1 s.
- Moving that recording's sound took 6 s and under 20 MB of memory, where `dd` took 5 s.
- With a 5 MB picture in an ID3 tag, an edit of the tag took under 0.1 s and 50 MB of memory. With the largest tag, it took up to 2.5 s and 2.3 GB.
- Every command reads through a run of zeros, which took 3 to 7 s for 4 GB, but needs no more memory for a long one.
- Planning is slow if a file has both large labels and thousands of movable chunks: 100 KB and 2,000 took 7 s and 2.4 GB.
- It's also slow if thousands of empty movable chunks lie between dropped ones: 3,000 took 2.5 s and 0.8 GB. Otherwise, dropping 100,000 chunks took 1 to 2 s, though after a crash in that edit, `show` took 43 s.

## What's checked, proved and tested
In short, it's proved that the planned writes keep your sound and the chunks that you didn't touch, leave no byte outside a chunk, and cost what the plan says. It's only tested that your labels end up as you asked, that no cheaper plan exists, and that a batch is all or nothing after a crash.

A search proposes where each chunk goes, a check accepts that arrangement, and the writes are worked out from it and then carried out. The search isn't proved, so the proofs about a plan rest on the check.

### Checked on every run
If one of these fails, the command panics before it writes any of the edit.
- The arrangement has each chunk once, at its full size and at an even offset, with gaps that filler can cover. Fixed chunks are where they were, and so is the sound unless it's the last resort. An RF64 file still begins with its `ds64`.
- A list is padded by under 8 bytes, only between two chunks that stay where they were, and never in a copy.
- Chunks that aren't labels keep their order, apart from an ID3 chunk that grows. It and the labels keep the rules of order that were listed for the file, including `--labels-first`.
- A copy has no filler behind its last fixed chunk, apart from the room.
- A second opinion, worked out from sizes alone, finds no way to spare a sound that's copied, no way to give room to a copy that has none, no smaller copy, and no plan for an edit that's refused for lack of one.

### Proved
The proofs are about the writes that are planned, and the order in which the files are touched. **They assume that no other program writes or replaces the recording during `set`.** "Other programs" above says what happens if one does. They also rely on the jobs that are listed under "Only tested".

Reading a file:
- A file is accepted only if the chunks that were found in it cover every byte exactly once. No bytes can crash the code that finds the chunks, the entries of a list or the frames of an ID3 tag.
- `show`, `chunks` and a dry run never change a file.

What's kept, and what's dropped:
- The sound, and every chunk that's neither a label, filler nor dropped, comes through byte for byte, apart from the file's size in a `ds64`. A `bext`, `cart` or ID3 chunk may be edited, but only if the batch names one of its labels, or with `--everywhere` a tag that has a namesake there.
- No `bext`, `cart` or ID3 chunk is added or removed.
- A plan leaves out all of the file's chunks whose name the batch drops, and counts no others as dropped. A drop is refused just when the file has a chunk of that name that isn't movable, or is a `bext`, `cart` or ID3 chunk.

Editing a text:
- Setting a text in `bext` or `cart` puts all of it in its field, with zeros behind it, and changes no other byte of their contents.
- Setting an ID3 frame leaves the other frames as they were, in their order. The tag is written at its old size or that of its frames, whichever is more, with the same bytes behind it.
- Padding adds nothing but zeros, at the end of an entry that was found to have changed.
- An edit whose text holds U+FFFD doesn't change the label that it names.
- An edit lowers the count of cues that have a number only if it's `cue.N=` or `cues=`. Setting the time or label of a number that cues share changes nothing.
- Comparing two versions of a chunk finds every byte that differs, and a chunk that's edited where it is gets every change that was found.

The plan:
- No chunks overlap, and no gap is too small for a filler header.
- With `--labels-first`, no label is behind the sound, nor is an ID3 chunk that was before it and was found to have grown.
- If the search finds a way to carry out any of the three plans, the sound isn't copied. You get the cheapest that it found, with ties broken as NOTES.md says.
- A plan's cost is the sum of its writes, or for a copy its size. Its bytes moved are the sizes of the chunks that change place.

The writes:
- Each chunk that's moved or added is written whole, each new gap gets `JUNK` headers that cover just it, and a new file size is recorded. A gap that was found to be old filler gets no write.
- No two writes overlap, and none is past the end. None lands on a chunk that's neither filler, edited, moved nor dropped, apart from the file's size in a `ds64`.
- The code that patches or copies the file is given just the planned writes, and only the last resort copies it. An edit that has writes doesn't succeed unless that code does.
- An edit in place saves its undo record before it overwrites or cuts off anything, in the folder and under the name where the next run will look. Once it has touched the file, it removes the record only when the file is written and synced, and it doesn't succeed until then.
- The file is written, or a copy takes its name, only after a look that found no change, and that came after the record was saved or the copy synced. An edit that keeps the file's size doesn't resize it.

### Only tested
The proofs rely on these jobs, and don't show that they're done right:
- Reading your batch, knowing which id has which role, spelling a chunk's name as `chunks` does, and knowing where the fields of `bext` and `cart` are.
- Reading a chunk's old version, splitting it into entries, cues or frames, and joining those into the new one.
- Finding the entry that has changed, and finding the old filler without mistaking a dropped chunk for it.
- Noticing that an ID3 chunk has grown, that an RF64 file has a second size, or at the last look that the file has changed.
- Filling the undo record with the right bytes, putting the planned writes in the right places on the disk, and printing the report.

Tests are also all that show the following:
- Your tags and cues end up as you asked, and the others stay as they were.
- An edit that holds U+FFFD spares the namesakes too, and is refused unless it's what `show` prints. So is an edit of a number that cues share. A refusal stops the whole batch.
- The search finds the cheapest plan, and of the smallest copies the one that moves least, and the second opinion is right. Both are compared with a search of every order and offset, on tiny files.
- The whole command works on generated RIFF, RF64 and BW64 files with every kind of chunk, which a separate parser reads back. Dropped chunks are gone, labels stay behind `fmt ` with cues before their texts, and the report's numbers match what the disk was sent.
- `--everywhere` leaves a tag showing the same text as its namesakes, a description follows when it should, ID3's encodings are right, and flawed chunks are refused. Generated recordings and batches are compared with a plain model of `bext`, `cart` and ID3, to the byte.
- A list is offered padding whenever the rule allows, and the zeros go in its last new or changed text.
- A run of zeros is found as one chunk, and neither the size of a read nor the undo record grows with it.
- A batch is all or nothing. That's tried under simulated kills, power cuts and disk failures on two recordings, and under power cuts on generated ones, with and without `--everywhere` or drops.
- Two runs at once take turns, and an undo record isn't applied to a recording with another sound.
- What another program does before the last look survives, whether it appends to the file, rewrites, replaces, deletes or renames it, before any of `set`'s file operations. An edit of a generated file that keeps its size loses nothing that's appended.
- Only the right undo records are trusted, for each kind of owner, group, mode and link, and one that's planted during a run is left alone.
- Giving a file what `show` printed of it changes no label, and no line of that has an empty value. With `--everywhere` it removes none, though a tag's line still sets namesakes that differ.
- Real copies of an hour's recording and of the largest RIFF file have the right sound. test/copies.py needs 5 GB of free space for that, and says that it's skipped if there's less.

## Working on the program
`stet prove` checks the proofs, and `stet test --scripts` runs the tests. NOTES.md has the rules that must always hold.

| In src/ | What's there |
|-|-|
| `main`, `edits`, `names`, `report` | These read the command line and the batch, and word what's printed. |
| `retag` | This works out all that a batch has to write, and has the main claims. |
| `riff`, `labels`, `entries`, `timeline`, `timecode`, `fields`, `id3`, `drops` | These find the chunks, and read and edit their labels. |
| `jobs`, `search`, `arrangements`, `fit`, `costs`, `plans`, `writes` | These decide where each chunk goes, check that, and list the writes. |
| `recording`, `undo`, `undo_files` | These lock, read, patch and copy the file. Only `recording` and its parts change a file. |
| `scenes/` | These tests run whole commands on a simulated machine, with a file for each topic. |

`fit.stet`, the spec functions, and the tests' own parser and models look like copies of the code that they check. Keep them apart from it, or one slip would change both.
