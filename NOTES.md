# Notes

## Open questions
- Does rule 9 cover panoramas that spell one argument differently in more than its places? One with `006` beside one with `6`, or one with `13.0` beside one with `7.5` and `15`, can take some 30 bytes more than their nests.
- Does it have to hold to the byte for long frames, when a row has only two, or the commands between panoramas repeat the end of one? About one such drawn plan in a hundred takes a byte more.

## Rules that must always hold
1. The rover runs exactly the commands that I wrote, with the same arguments, in the same order, and none of my comment lines.
2. A loop is used only when it and its patches are smaller than the commands that they replace.
3. Loops never nest deeper than the depth that I stated for the expander.
4. The expander works in a small fixed space, and no file can crash it.
5. A file that was damaged on the way is refused before any of its commands is run.
6. I'm never given a file or a part that's too large for the window that I stated.
7. The outline that I sign off says what the rover will do, and hides no character.
8. A plan with a zero byte is refused, and nothing is written.
9. Before any filler, panoramas with no exceptions, put in one plan, pack no larger than one nest for each, apart from the three corners that README.md gives as limits, and frames of over 64 commands.
10. Parts never run with one missing, repeated, out of order or from another split.
11. The parts together give exactly the commands that I wrote, and are cut only where I allowed.
12. Before any filler, a part is what its commands alone would pack into, plus a label of 6 bytes. A plan that fits whole has no label.
13. No two neighboring parts would fit the window as one part.
14. Panoramas with no exceptions take no more parts than filling each part in turn with whole panoramas would, where those cuts are allowed, apart from the rare plans, and those of many tiny panoramas, that README.md gives as limits.
15. A refused split prints no outline, and leaves all files as they were.
16. With `--block`, every file that I'm given is a whole number of blocks, with less than one block of filler.
17. A filled file gives the same commands as it would unfilled.
18. Filler changes no loop and no cut, nor which split a part is from.

## Other rules
- There's no command dictionary, so any line is a command, and no flight expander that FORMAT.md has to match.
- There's no window unless `--window` states one.
- Panoramas may share a loop, or get an `except` line, where that makes the file smaller than one nest for each.
- The window counts the whole file, including the text of the command names, any label, any filler and the checksum.
- If the filler would take a file past the window, `pack` refuses, and doesn't look for other cuts.
- Filler that's changed, lost or added on the way counts as damage.
- A plan that's refused without `--block` gets the same message with it, so a size in that message leaves out the filler.
- Digits in the name that begins a line aren't an argument, so `CAM1` and `CAM2` are different commands.
- Only the first 32 numbers of a line can step, and only those of up to 18 digits. Others are kept exactly, as text.
- A line ends at LF, CR LF or a lone CR, even in a comment. `expand` always ends its lines with LF.
- Only `pack` refuses a zero byte. An older packed file whose commands have one expands and outlines.
- A `#` after the start of a line is part of the command, even if only an invisible character or a no-break space comes before it.
- The outline counts U+2800, the empty Braille cell, as a blank, and so writes it in hex.
- A number that's padded unlike most in the same argument, or has far more places, is stored as a different command, so it takes a patch.
- Panoramas with different decimal places are stored as different commands, unless one spelling for them all makes the file smaller.
- If `pack` can't print the outline, it fails, but the packed file or the parts have been written by then.
- A loop that would only break even isn't used.
- The same input and options always give the same bytes.
- An output that's the same file as the input is refused, even if that file is given on standard input. With `--split` that goes for the parts that are written, so OUT itself may be the input.
- `pack -o /dev/stdout` prints the packed bytes with no outline, and so does any other name for standard output. With `--split`, such a name is refused, for OUT or for a part.
- Only `pack` writes packed files, so an unsplit file has no dry run. A malformed program with a correct checksum is refused when the expander reaches the fault. Earlier commands may have been printed by then, but a file named by `-o` is left as it was.
- Every labeled part that `expand` is given has a dry run, so a malformed one stops them all.
- Two unsplit files belong together only if their checksums would match with no filler, and then they're one part given twice.
- If K is beyond the last part and all the parts are given, the missing one is the one after the last.
- A plan with no commands can't be cut, so it's refused as too large if the window can't hold an empty file.
- If a plan is both stuck and in need of more than 255 parts, the message is for whichever the split meets first.
- A loop that fits a part of its own isn't cut just to fill the part before it.
