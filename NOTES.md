# Notes

## Rules that always hold
1. My sound, and every chunk that I didn't edit or drop, comes through byte for byte. A fixed chunk stays where it was, and every unknown chunk and run of zeros is fixed, since something may refer to it by its offset.
2. Every byte of my file belongs to exactly one chunk, and no gap is too small for a filler header.
3. Of the plans that fit, I get the one that writes the least, and the report gives its true cost.
4. My sound is copied only when no other plan fits, with or without padding, however short it is.
5. The labels say what I asked for, and those that I didn't name, directly or through `--everywhere`, are as they were, byte for byte. So is every other field and frame in `bext`, `cart` and ID3.
6. A batch, with its drops, happens in all chunks or in none, even if the power fails.
7. Looking at a file, or a dry run, never changes it.
8. When my sound is copied, the copy is no larger than it has to be, apart from the 4,096 bytes of room.
9. When `--everywhere` succeeds, each tag that I named shows the same text as all its namesakes, unless a later edit named one of those. A description is a namesake only if it wasn't empty, and was shown just like one of the three titles.
10. A `bext`, `cart` or ID3 chunk is never added or removed.
11. When `set` succeeds, no chunk that I asked to drop is left.
12. `set` never undoes what another program did to my recording before `set`'s last look at it.
13. An edit that keeps the file's size never loses sound that's appended meanwhile, whether it's made or refused.
14. Nobody who can't write my recording can have it changed through an undo record.
15. Correcting a cue never deletes another.
16. `show` never prints an empty value.

## Other rules
- The format is WAVE: RIFF, and RF64 or BW64 for recordings over 4 GiB.
- A plan's cost is the bytes that it writes into the recording. The undo record, which is about twice what's overwritten, is reported but not compared. Its offsets take a byte or two more in a longer file.
- Fillers that touch count as one gap, which gets a new header whenever its ends move. "Writes the least" is judged that way.
- An edit in place never cuts off what could stay as filler, even to save a header, since the undo record would have to hold it all.
- Of plans that write the same, the one that changes the file's size least wins, then the one that moves least, then the simpler.
- A 28-byte `JUNK` that comes first is room for a `ds64`, and is fixed, even if a drop or an edit left it there. In `ds64`, only the file's size is ever rewritten.
- An RF64 file's size is read from `ds64`. An edit that resizes it also puts the usual 0xFFFFFFFF in bytes 4 to 7, if they hold anything else. The table in `ds64` isn't read, so only the sound can be over 4 GiB.
- A RIFF file isn't turned into RF64, so it can't grow past 4 GiB.
- Chunks that aren't labels keep their order, even in a copy that could otherwise be smaller, apart from an ID3 chunk that grows. Labels and that chunk stay behind `fmt `, and cues before their texts, unless the file had them the other way round.
- An ID3 chunk grows if it takes more of the file once the whole batch is done. One that only takes up its own pad byte doesn't. One that grows behind the sound may go to filler before it, like any label.
- A `bext`, a `cart` or an ID3 chunk that's edited and doesn't grow is a neighbor like any other, so "edit in place" never moves it.
- A chunk that loses its last label becomes filler. Filler isn't wiped, so a removed title may still be found in it.
- `drop` goes by the role that `chunks` prints, so it refuses a label chunk or a filler, as it does a fixed chunk or the sound. It looks at the file as it was before the batch, so it doesn't touch a list or a filler that the batch adds.
- Dropping a `bext`, `cart` or ID3 chunk is refused although `chunks` calls them movable. The owner has decided that rule 10 stands.
- A dropped chunk that ends the file becomes filler too, so the file doesn't shrink. A copy doesn't wipe its filler either, so its room may still hold a dropped chunk's bytes.
- Padding goes in the text that's last in its list, whatever the order of the batch. A text counts as changed if its bytes differ from those in the file.
- A list isn't padded up to a filler. One that gets 2, 4 or 6 bytes shorter gives them to the filler behind it, even if padding would write less.
- A list that ends the file isn't padded, since no chunk follows it. The file shrinks instead.
- An edit of a list drops any zeros behind its last entry, writes each pad byte as a zero, and puts the repeats of an entry next to each other.
- A neighbor that's pushed back goes to the far side of the filler, which leaves the room beside the label.
- A file is refused if it has bytes outside its chunks (such as an ID3v1 tag at the end, or under eight zeros that are left over from a run), or two formats, sounds, or label chunks of one kind. A last pad byte that's missing is accepted, and `set` mends it when it next writes, or at once if the header doesn't count it.
- Text is written as UTF-8. `show` reads other text as Latin-1, and prints control characters as U+FFFD.
- Setting a label to what `show` prints for it leaves it as it is, with its encoding, line breaks and repeats. To write it afresh, remove it first, as in `title= title=Tides`. A line that's changed, given to another file or put after `cues=` is written as it reads, or refused if it holds U+FFFD.
- A cue goes to the nearest frame, which has to fit in 32 bits. It can't be past the end of the sound, though that isn't checked for a compressed one.
- A cue's time is read from its sample offset alone, even in a compressed sound whose cues count from a block.
- `show` prints a tag whose id isn't capitals and digits, but `set` can't name it.
- A label whose cue doesn't exist is kept, and `show` leaves it out.
- Removing a cue removes its label and notes. Cue numbers in `plst` or `smpl` are never edited.
- With `--everywhere`, `INAM=`, `IART=` and `IPRD=` do just what `title=`, `artist=` and `album=` do. Each namesake is edited as if it were named, so one that already shows the text is left alone, and any other refuses a U+FFFD.
- After `--everywhere title= title=Tides`, a description that matched the title stays empty, since an empty one follows no title.
- An empty value zeroes all of a field in `bext` or `cart`, even bytes behind its first zero.
- An ID3 frame that's removed and set again in one batch keeps its place. Of repeats, an edit leaves the first one's place.
- Any revision of ID3 2.3 or 2.4 is read, and so is a 2.3 frame in one of 2.4's encodings. UTF-16 can't be decoded if it has half a character, or lacks the byte order mark that its encoding calls for, unless it's empty. A frame's id has to be capitals and digits.
- An `id3 ` and an `ID3 ` in one file count as the same chunk twice.
- The undo record goes by the file's name. After a crash, run `retag set FILE` before you rename the file or edit it with another program or through a hard link. A record that doesn't match its file stops every command until it's deleted. It knows the file by its size, its chunks' headers, the bytes that were being overwritten and four samples of its sound.
- An edit needs to write in the recording's folder, and a name that's 11 bytes short of the disk's limit.
- A copy's room is exactly 4,096 bytes, in one `JUNK` unless old fillers lie exactly there. A fixed chunk also rules it out if the gap that it would leave before that chunk is under 8 bytes.
- An interrupted copy stays until it's deleted or that file is next copied. No other edit clears it away.
- When the sound moves, other hard links keep the old file.
- A flag that takes no value may be given twice. `--from` is refused if it is.
- Runs on the same file wait their turn.
- The name has to lead to the file that was read for an edit in place too, and so does a link that `set` was given.
- Whatever moves a file's time of status change counts as another program's change, so a `chmod` or a new hard link during `set` makes it exit with 3 too. If it was about to undo an unfinished edit, that edit's record stays.
