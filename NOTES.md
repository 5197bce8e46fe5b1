# Notes

## Open questions
- **Which format?** SPEC.md names none. This takes it to be WAVE: RIFF, and RF64 or BW64 for recordings over 4 GiB.
- **Which chunks are fixed?** SPEC.md doesn't say. An unknown chunk is, since something may refer to it by its offset. So a sound that has an unknown chunk right behind it can't move.
- **May a very short sound move when that would write the least?** "The plan that writes the least" says yes, and "only when none of the cheaper plans fits" says no. The second wins here.

## Rules that always hold
1. My sound, and every chunk that I didn't edit, comes through byte for byte. A fixed chunk stays where it was.
2. Every byte of my file belongs to exactly one chunk, and no gap is too small for a filler header.
3. Of the plans that fit, I get the one that writes the least, and the report gives its true cost.
4. My sound is copied only when no other plan fits.
5. The labels say what I asked for, and those that I didn't name are as they were.
6. A batch happens completely or not at all, even if the power fails.
7. Looking at a file, or a dry run, never changes it.
