# Notes

## Rules that must always hold
1. The rover runs exactly the commands that I wrote, with the same arguments, in the same order, and none of my comment lines. That holds whether they go up whole, in parts or with filler.
2. A loop is used only when it and its patches are smaller than the commands that they replace, so never when it would only break even.
3. Loops never nest deeper than the depth that I stated for the expander.
4. The expander works in a small fixed space, and no file can crash it.
5. A file that was damaged on the way is refused before any of its commands is run. Filler that's changed, lost or added counts as damage.
6. If I state a window, I'm never given a file or a part that's too large for it. It counts the whole file, with the command names, any label, any filler and the checksum. If the filler would take a file past it, `pack` refuses.
7. The outline that I sign off says what the rover will do, and hides no character.
8. `pack` refuses a plan with a zero byte, and writes nothing.
9. Before any filler, panoramas with no exceptions, put in one plan, pack no larger than one nest for each, apart from the cases under Limits in README.md. They may share a loop, or get an `except` line, where that makes the file smaller still.
10. Parts never run with one missing, repeated, out of order or from another split.
11. A plan is cut only where I allowed.
12. Before any filler, a part is what its commands alone would pack into, plus a label of 6 bytes. A plan that fits whole has no label.
13. No two neighboring parts would fit the window as one part.
14. Panoramas with no exceptions take no more parts than filling each part in turn with whole panoramas would, where those cuts are allowed, apart from the cases under Limits in README.md.
15. A refused split prints no outline, and leaves all files as they were.
16. With `--block`, every file that I'm given is a whole number of blocks, with less than one block of filler. Filler changes no loop and no cut, nor which split a part is from.

## Other rules
- There's no list of valid commands, and no flight expander that FORMAT.md has to match.
- The same input and options always give the same bytes.
- A line ends at LF, CR LF or a lone CR, even in a comment. `expand` always ends its lines with LF.
- A `#` after the start of a line is part of the command, even if only an invisible character or a no-break space comes before it.
- Digits in the name that begins a line aren't an argument, so `CAM1` and `CAM2` are different commands.
- A packed file whose commands have a zero byte can be expanded and outlined.
- The outline counts U+2800, the empty Braille cell, as a blank, and so writes it in hex.
- If `pack` can't print the outline, it fails, but the packed file or the parts have been written by then.
- An output that's the same file as the input is refused, even if that file is given on standard input. With `--split` that goes for the parts that are written, so OUT itself may be the input.
- `pack -o /dev/stdout` prints the packed bytes with no outline, and so does any other name for standard output. With `--split`, such a name is refused, for OUT or for a part.
- If a file is too large for the window even without filler, the size in the message leaves the filler out.
- A plan with no commands can't be cut, so it's refused as too large if the window can't hold an empty file.
- If a plan is both stuck and in need of more than 255 parts, the message is for whichever the split meets first.
- `expand` gives every labeled part a dry run, so a malformed one stops them all. An unsplit file has none, so a malformed program with a correct checksum is refused only when the expander reaches the fault. Earlier commands may have been printed by then, but a file named by `-o` is left as it was.
- Two unsplit files belong together only if their checksums would match with no filler, and then they're one part given twice.
- If `--part` is beyond the last part and all the parts are given, the missing one is the one after the last.
