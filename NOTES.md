# Notes

## Rules that always hold
1. My sound, and every chunk that I didn't edit or drop, comes through byte for byte. A fixed chunk stays where it was, and every unknown chunk and run of zeros is fixed, since something may refer to it by its offset.
2. Every byte of my file belongs to exactly one chunk, and no gap is too small for a filler header.
3. Of the plans that fit, I get the one that writes the least, and the report gives its true cost.
4. My sound is copied only when no other plan fits, with or without padding, however short it is. The copy is then no larger than it has to be, apart from the 4,096 bytes of room.
5. The labels say what I asked for, and those that I didn't name, directly or through `--everywhere`, are as they were, byte for byte. So is every other field and frame in `bext`, `cart` and ID3, and correcting a cue never deletes another.
6. When `--everywhere` succeeds, each tag that I named shows the same text as all its namesakes, unless a later edit named one of those. A description is a namesake only if it wasn't empty, and was shown just like one of the three titles.
7. When `set` succeeds, no chunk that I asked to drop is left. A `bext`, `cart` or ID3 chunk is never added or removed.
8. A batch, with its drops, happens in all chunks or in none, even if the power fails.
9. Looking at a file, or a dry run, never changes it.
10. `set` never undoes what another program did to my recording before `set`'s last look at it. An edit that keeps the file's size never loses sound that's appended even after that, whether it's made or refused.
11. Nobody who can't write my recording can have it changed through an undo record.
12. `show` never prints an empty value.

## Other rules
### Reading a file
- A file is refused if it has bytes outside its chunks (such as an ID3v1 tag at the end, or under eight zeros that are left over from a run), or two formats, sounds, or label chunks of one kind.
- A last pad byte that's missing is accepted, and `set` mends it when it next writes, or at once if the header doesn't count it.
- A 28-byte `JUNK` that comes first is room for a `ds64`, and is fixed, even if a drop or an edit left it there. A RIFF file is never turned into RF64, though.
- An RF64 file's size is read from `ds64`. An edit that resizes it also puts the usual 0xFFFFFFFF in bytes 4 to 7, if they hold anything else. The table in `ds64` isn't read, so only the sound can be over 4 GiB.

### Tags and cues
- Text is written as UTF-8, and `show` reads other text as Latin-1.
- Setting a label to what `show` prints for it leaves it as it is, with its encoding, line breaks and repeats. To write it afresh, remove it first, as in `title= title=Tides`.
- `show` prints a tag whose id isn't capitals and digits, but `set` can't name it, and takes the line of one whose id is `drop` for a drop.
- A cue goes to the nearest frame, which has to fit in 32 bits, and can't be past the end of an uncompressed sound. Its time is read from its sample offset alone, and removing it removes its label.
- An edit of a list drops any zeros behind its last entry, writes each pad byte as a zero, and puts the repeats of an entry next to each other.
- A chunk that loses its last label becomes filler.

### bext, cart and ID3
- With `--everywhere`, `INAM=`, `IART=` and `IPRD=` do just what `title=`, `artist=` and `album=` do. Each namesake is edited as if it were named, so one that already shows the text is left alone, and any other refuses a U+FFFD.
- An empty value zeroes all of a field in `bext` or `cart`, even bytes behind its first zero.
- An ID3 frame that's removed and set again in one batch keeps its place. Of repeats, an edit leaves the first one's place.
- Any revision of ID3 2.3 or 2.4 is read, and so is a 2.3 frame in one of 2.4's encodings. UTF-16 can't be decoded if it has half a character, or lacks the byte order mark that its encoding calls for, unless it's empty. A frame's id has to be capitals and digits.
- An `id3 ` and an `ID3 ` in one file count as the same chunk twice.
- An ID3 chunk grows if it takes more of the file once the whole batch is done, and not if it only takes up its own pad byte. It may then go to filler before the sound, like any label. Any other `bext`, `cart` or ID3 chunk that's edited is just a neighbor, which "edit in place" never moves.

### Plans
- A plan's cost is the bytes that it writes into the recording. The undo record, which is about twice what's overwritten, is reported but not compared.
- Of plans that write the same, the one that changes the file's size least wins, then the one that moves least, then the simpler.
- Fillers that touch count as one gap, which gets a new header whenever its ends move. "Writes the least" is judged that way.
- An edit in place never cuts off what could stay as filler, such as a dropped chunk that ends the file, even to save a header. The undo record would have to hold it all.
- A neighbor that's pushed back goes to the far side of the filler, which leaves the room beside the label.
- Labels, and an ID3 chunk that grows, stay behind `fmt `, and cues before their texts, unless the file had them the other way round.
- `drop` looks at the file as it was before the batch, so it doesn't touch a list or a filler that the batch adds.
- Padding goes in the changed text that's last in its list, whatever the order of the batch. A text counts as changed if its bytes differ from those in the file.
- A list isn't padded up to a filler or the end of the file. One that gets 2, 4 or 6 bytes shorter gives them to that filler, even if padding would write less, or the file shrinks.
- A copy's room is one `JUNK`, unless old fillers lie exactly there. A fixed chunk rules the room out if the gap that it would leave before that chunk is under 8 bytes.

### On the disk
- An edit needs to write in the recording's folder, and a name that's 11 bytes short of the disk's limit.
- An undo record knows its file by its size, its chunks' headers, the bytes that were being overwritten and four samples of its sound.
- The last look also checks that a link which `set` was given still leads to the file. Whatever moves the file's time of status change counts as a change, so a `chmod` or a new hard link makes `set` exit with 3 too. If it was about to undo an unfinished edit, that edit's record stays.
