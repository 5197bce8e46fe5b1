# Reviews

## 2027-01-08, at e189078
Three bugs, each of which loses data and exits with 0. None is in the planning or in `drop`.

### Bugs, worst first
**1. A recording that's replaced during a copy is lost.**
- Input: `news.wav` has `fmt `, 691,200,000 bytes of sound, and then the title "Old take". Run `retag set news.wav --labels-first`. While `.news.wav.*.saving~` exists, run `mv new.wav news.wav`, where `new.wav` is another recording. That's how rsync and many editors save, and a copy on a slow disk leaves them plenty of time.
- Right: the new recording survives, and `set` fails. It does just that if `cp` is used in place of `mv` ("it has changed since it was read", exit code 3).
- Seen: `set` exits with 0, `news.wav` is the old take, and the new recording is nowhere. Likewise, a recording that's deleted or renamed during the copy comes back under its old name.

**2. An edit in place destroys sound that another program writes meanwhile.**
- Input: `live.wav` has `fmt `, the title "Mornign news" and then `data`, and is still being recorded. Every 10 ms the recorder appends 1,920 bytes and updates both sizes in the headers, as Python's `wave` does. Run `retag set live.wav 'title=Morning news'`.
- Right: the sound is whole, whether the edit is made or refused. SPEC.md says "The sound bytes … survive unchanged", and this edit doesn't even change the file's size.
- Seen: in 13 of 200 runs, `set` exited with 0 and 1,920 bytes of the sound had become zeros. Three runs were refused, and the rest were right.
- To see it without a recorder: run the same edit on a finished file of 8,078 bytes, under `strace -f -e inject=fsync:delay_exit=50000`, as a slow disk. Once the undo record appears, `cp` an 80,044-byte recording over the file. `set` exits with 0, the new recording is cut to 8,078 bytes, and `show` refuses it.

**3. Correcting one cue deletes the others that have its number.**
- Input: a file with three cues that are all numbered 0. WAVE wants the numbers to differ, but the file is accepted, and `show` prints `cue.0=0:00:01.000`, `cue.0=0:00:02.000` and `cue.0=0:00:03.000`. Change the second line to `02.500`, and give the three lines to `set --from`.
- Right: cues at 1, 2.5 and 3 seconds, or a refusal. NOTES.md says that a label that's set to what `show` prints is left as it is, with its repeats.
- Seen: `set` exits with 0 and gives no warning, and the only cue left is at 3 seconds. The first cue and the corrected one are gone.

### For the owner to decide
I saw each of these. They follow the rules as written, or no rule covers them, but they could hurt.
- `drop=bext` is refused although `chunks` calls it movable, so one batch can't serve files with and without it. This is the open question in NOTES.md.
- A drop can free enough room and still copy the sound. With `fmt `, `DISP`, the sound and a 26-byte list, `--labels-first drop=DISP` writes 34 bytes if `DISP` takes 26, and 42 if it takes 34. If it takes 28, the whole file is copied, since a list that moves is never padded.
- A copy can still hold a dropped chunk's bytes. After `--labels-first drop=_PMX` with a longer title, on a very short recording, the old XMP text was in the copy's room. A program that searches a file for XMP would find it.
- If a recording is renamed after a crash, it's parted from its undo record. Depending on where the kill came, `show` then called it damaged, or printed no title and exited with 0.
- Of two `IKEY` entries, `show` prints only the first, and `keywords=ferries` deletes the unseen second. README.md says this of ID3 frames alone.
- `cues=` keeps a label whose cue doesn't exist, so after `cues= cue.2=1` the new cue had an old label that `show` had never printed.
- A Windows apostrophe (byte 0x92, as in "Skipper’s log") and a right-to-left mark are shown as U+FFFD, so a corrected line of the listing is refused until they're retyped.
- A tag whose id is `drop` and whose text is `levl` is shown as `drop=levl`. Giving that listing back dropped the chunk. No real file is likely to have one.
- If the last sync of the folder fails, `set` exits with 3 although the whole batch has been applied.
- After a copy, another hard link keeps the old labels, and the report doesn't say so.

### What I tried, and found right
- About 35,000 random RIFF and RF64 files, with batches that mix drops, tags, cues, ID3 titles and `--labels-first`, some with a missing pad byte. A separate parser and search agreed on the chunks' bytes, the least cost, when to copy or refuse, and the lines for drops. They didn't check that a copy is the smallest.
- A kill, a full disk and an I/O error at each write, resize, sync, rename and removal, in an edit in place and in a copy. The file was always the old one or the new one, to the byte. I didn't cut the power.
- Forty runs at once, `show` piped into `set`, symbolic links, odd and long file names, a file cut short, and a recording inside another's `DISP` and sound.
- A file at RIFF's size limit, 100,000 labeled cues, and a 5 MB picture among 30 small chunks. Only the 4 GiB copy took over a second.
