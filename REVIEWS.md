# Reviews
Bugs 1 to 4 have since been fixed, and so has the listing that wiped titles. For 6, the note was changed. 5 is the open question in NOTES.md.

## 2027-01-08, at e189078
Three bugs, each of which loses data and exits with 0. None is in the planning or in `drop`.

### Bugs, worst first
**1. A recording that's replaced during a copy is lost.**
- Input: `news.wav` has `fmt `, 691,200,000 bytes of sound, and then the title "Old take". Run `retag set news.wav --labels-first`. While `.news.wav.*.saving~` exists, run `mv new.wav news.wav`, where `new.wav` is another recording. That's how rsync and many editors save, and a copy on a slow disk leaves them plenty of time.
- Right: the new recording survives, and `set` fails. It does just that if `cp` is used in place of `mv` ("it has changed since it was read", exit code 3).
- Seen: `set` exits with 0, `news.wav` is the old take, and the new recording is nowhere. Likewise, a recording that's deleted or renamed during the copy comes back under its old name.

**2. An edit in place destroys sound that another program writes meanwhile.**
- Input: `live.wav` has `fmt `, the title "Mornign news" and then `data`, and is still being recorded. Every 10 ms the recorder appends 1,920 bytes and updates both sizes in the headers, as Python's `wave` does. Run `retag set live.wav 'title=Morning news'`.
- Right: the sound is whole, whether the edit is made or refused. SPEC.md says "The sound bytes … survive unchanged", and this edit doesn't even change the file's size.
- Seen: in 13 of 200 runs, `set` exited with 0 and 1,920 bytes of the sound had become zeros. Three runs were refused, and the rest were right.
- To see it without a recorder: run the same edit on a finished file of 8,078 bytes, under `strace -f -e inject=fsync:delay_exit=50000`, as a slow disk. Once the undo record appears, `cp` an 80,044-byte recording over the file. `set` exits with 0, the new recording is cut to 8,078 bytes, and `show` refuses it.

**3. Correcting one cue deletes the others that have its number.**
- Input: a file with three cues that are all numbered 0. WAVE wants the numbers to differ, but the file is accepted, and `show` prints `cue.0=0:00:01.000`, `cue.0=0:00:02.000` and `cue.0=0:00:03.000`. Change the second line to `02.500`, and give the three lines to `set --from`.
- Right: cues at 1, 2.5 and 3 seconds, or a refusal. NOTES.md says that a label that's set to what `show` prints is left as it is, with its repeats.
- Seen: `set` exits with 0 and gives no warning, and the only cue left is at 3 seconds. The first cue and the corrected one are gone.

### For the owner to decide
I saw each of these. They follow the rules as written, or no rule covers them, but they could hurt.
- `drop=bext` is refused although `chunks` calls it movable, so one batch can't serve files with and without it. This is the open question in NOTES.md.
- A drop can free enough room and still copy the sound. With `fmt `, `DISP`, the sound and a 26-byte list, `--labels-first drop=DISP` writes 34 bytes if `DISP` takes 26, and 42 if it takes 34. If it takes 28, the whole file is copied, since a list that moves is never padded.
- A copy can still hold a dropped chunk's bytes. After `--labels-first drop=_PMX` with a longer title, on a very short recording, the old XMP text was in the copy's room. A program that searches a file for XMP would find it.
- If a recording is renamed after a crash, it's parted from its undo record. Depending on where the kill came, `show` then called it damaged, or printed no title and exited with 0.
- Of two `IKEY` entries, `show` prints only the first, and `keywords=ferries` deletes the unseen second. README.md says this of ID3 frames alone.
- `cues=` keeps a label whose cue doesn't exist, so after `cues= cue.2=1` the new cue had an old label that `show` had never printed.
- A Windows apostrophe (byte 0x92, as in "Skipper’s log") and a right-to-left mark are shown as U+FFFD, so a corrected line of the listing is refused until they're retyped.
- A tag whose id is `drop` and whose text is `levl` is shown as `drop=levl`. Giving that listing back dropped the chunk. No real file is likely to have one.
- If the last sync of the folder fails, `set` exits with 3 although the whole batch has been applied.
- After a copy, another hard link keeps the old labels, and the report doesn't say so.

### What I tried, and found right
- About 35,000 random RIFF and RF64 files, with batches that mix drops, tags, cues, ID3 titles and `--labels-first`, some with a missing pad byte. A separate parser and search agreed on the chunks' bytes, the least cost, when to copy or refuse, and the lines for drops. They didn't check that a copy is the smallest.
- A kill, a full disk and an I/O error at each write, resize, sync, rename and removal, in an edit in place and in a copy. The file was always the old one or the new one, to the byte. I didn't cut the power.
- Forty runs at once, `show` piped into `set`, symbolic links, odd and long file names, a file cut short, and a recording inside another's `DISP` and sound.
- A file at RIFF's size limit, 100,000 labeled cues, and a 5 MB picture among 30 small chunks. Only the 4 GiB copy took over a second.

## 2027-01-08, second review, at 0d02b63
Three more bugs. The first two matter only where several users share a folder, and the third is harmless. The code is as the review above found it, so its three bugs are still open, and they're likelier to be met than these.

### Bugs, worst first
**4. Someone who can't read or write a recording can have `set` destroy its sound.**
- Input: a shared folder with mode 1777, where nobody can delete another's files. `news.wav` has 80,068 bytes and mode 600. Beside it is `news.wav.retag-undo`, which belongs to another user, and holds the 24 bytes `51f57a4084e02fa4a83cd79de0182c60601d000000000001`, in hex. That's a record with an old size of 44, a new size of 2^40, and no patches or landmarks, so making it takes no knowledge of the recording. The recording's owner runs `retag set news.wav title=New`. (I ran it as root, who owned the recording, and gave the record away with `chown`.)
- Right: the recording is left whole. Nobody should be able to change what isn't theirs, and NOTES.md says that a record that doesn't match its file stops every command.
- Seen: `news.wav` is cut to 44 bytes, and the record is deleted. `set` then exits with 1 and says "its size isn't the one that its header gives", as if it had found the file damaged. `retag set news.wav` with no edits does the same.

**5. The undo record shows a private recording's labels to everyone.**
- Input: `x.wav` has mode 600, the title "Old", the comment "Caller is Ann Rae, 555 0101", and filler behind its list. With the umask 022, run `retag set x.wav 'title=A longer title'`, and kill it at its second `pwrite64`.
- Right: nobody can read the record who can't read the recording. A copy does keep the recording's mode and owner.
- Seen: `x.wav.retag-undo` has mode 644, and `strings` finds the new title and the whole comment in it. Without a kill, it's there only while the edit lasts. After one, it stays until the next `set`.

**6. A flag that's given twice is accepted.**
- Input: `retag set y.wav --labels-first --labels-first`, or the same with `-n` or `--everywhere`.
- Right: exit code 2, since NOTES.md says "An option that's given twice is refused". It may be the note that should change.
- Seen: `set` runs as if the flag were given once, and exits with 0.

### For the owner to decide
I saw each of these. They follow the rules as written, or no rule covers them, but they could hurt. All but the two refusals exit with 0 and give no warning.
- Giving the listing of `show --everywhere` back to `set --everywhere` can wipe titles. If the file's `INAM` is empty, the listing has `title=`, so even an unchanged listing emptied `cart.title` and `id3.title`, and left no title at all. If it isn't empty, a correction of the `cart.title` line is overwritten by the `title` line below it.
- A batch whose lines end in a lone CR, as old Mac text does, is read as one line. `title=Tides`, CR, `artist=Ann`, CR all went into the title. If it begins with a comment, `set` says "Nothing to change."
- `cues=` followed by the file's own listing deletes each cue's note and region length, which `show` never prints. `cues=` also leaves a `plst` that names cues that are gone.
- An ID3 2.4 frame may list several artists. Of "Ann" and "Bob", `show` prints only Ann, and `id3.artist=Anne` deletes Bob.
- In a 10-second MPEG recording, a cue at 5 seconds that counts from its block is shown as `0:00:00.008`. `cue.2=90` is accepted there, although `fact` gives the length.
- After a crash while adding a title, an edit through another hard link succeeded. The next `set` by the first name, which only added a cue, then removed that title. NOTES.md warns of this, but README.md doesn't.
- With `fmt `, the sound, the title "Morning news!!" and then an unknown chunk, `--labels-first 'title=Morning news'` is refused with "no plan fits". The same edit and then `--labels-first`, as two commands, succeed. If such a file has no labels and no filler, `--labels-first title=Tides` is always refused.
- A `cue ` chunk whose count is too large stops an edit of the title. README.md's "a flaw in another doesn't stop it" holds only for `bext`, `cart` and ID3.
- After a crash while dropping 100,000 chunks, `show` took 43 s, where it otherwise takes 0.08 s. No real file is likely to have so many.

### What I tried, and found right
- 32,000 batches on 8,000 random RIFF and RF64 files, with `--everywhere`, drops, ID3 in UTF-8 and UTF-16, and chunks about as large as a copy's room. A separate model agreed on the six labels, the tags and the bytes that are kept. All 3,563 copies were the smallest that a search of every order found. It also agreed with 4,450 refusals for lack of a plan, apart from eight that need a padded list, like the one above.
- 11,776 imitated power cuts: files mixed from an edit's old and new blocks, at any size between the two, some without their last pad byte. `show` and `chunks` saw the old file, and `set` put it back. I didn't cut real power.
- Errors at each read, open, lock, stat, write, sync and close, once and from then on, also while recovering from a crash. The file ended as the old one or the new one, with one exception that I don't expect of a real disk: if opening the undo record fails with EINVAL, the record is ignored, and a copy is made of the half-edited file.
- Recovery from undo records of up to 420 MB, and from one for 86,400 corrected labels.
- 20,000 files with damaged bytes in and near their chunks' headers. None caused a panic, and no refusal changed a file.
- Folders and files whose names aren't UTF-8, names at the length limit, clearing away an interrupted copy but not its neighbor's, a copy's owner and attributes, pipes, closed standard streams, and titles with a byte order mark, emoji or joiners.
