# roverloop

A rover's planners write out every turn, exposure and pause of a panorama, which makes thousands of
nearly identical commands. That list is a *plan*, and it has to reach the rover in a short uplink
*window* of so many bytes.

roverloop packs a plan into nested loops whose arguments step with each turn. An exception becomes a
*patch* that changes, adds or skips a single command. It prints an *outline* of the packed file for the
planner to sign off, and a small expander on the rover turns the file back into exactly the same
commands.

Build it with this command:

    stet build -o roverloop

## Try it

Write a panorama of 12 rows of 60 frames, one of which has a longer exposure:

    for row in $(seq 0 11); do
      echo "TILT $((5 * row - 30))"
      for column in $(seq 0 59); do
        echo "TURN $((6 * column))"
        if [ "$row $column" = "3 17" ]; then echo "EXPOSE 450"; else echo "EXPOSE 120"; fi
        echo "PAUSE 2.5"
      done
    done > panorama.txt

Packing it writes the bytes for the uplink, and prints their outline:

    $ ./roverloop pack panorama.txt -o panorama.bin --depth 2 --window 100
    # 2,172 commands in 72 bytes, with loops 2 deep
    for i = 0 to 11:
      TILT {-30 + 5i}
      for j = 0 to 59:
        TURN {0 + 6j}
        EXPOSE 120
        PAUSE 2.5
    except at i = 3, command 54: use EXPOSE 450

Expanding the file gives the plan back, so this comparison prints nothing:

    $ ./roverloop expand panorama.bin | cmp - panorama.txt

## Commands

| Command | What it does |
|-|-|
| `pack FILE -o OUT [--depth N] [--window BYTES]` | It packs the commands, and prints the outline. If they don't fit the window, it writes nothing. |
| `pack FILE -o OUT --window BYTES --split [--cut-before WORD]...` | It packs them into parts that each fit the window, and prints each one's outline. |
| `pack ... --block BYTES` | It fills the file, or each part, out to whole radio blocks. |
| `expand FILE... [-o OUT] [--depth N] [--part K]` | It prints the commands, using the onboard expander. |
| `outline FILE` | It prints the outline of a packed file or a part. |

`--depth` is how many loops the expander's stack holds, from 0 to 8, and is 4 by default. FILE may
be `-` for standard input. The exit code is 1 if a packed file is damaged, too deep or too large for
the window, if a plan can't be split, or if the parts given are the wrong ones. It's 2 for a bad
command line, a plan with a zero byte, or a file that can't be read or written.

**Input.** Each line is one command, and its decimal numbers are its arguments, as in
`POINT az=12.5 el=-3` or `SAVE img_0042`. Numbers keep their spelling. Blank lines, lines that begin
with `#`, and blanks at either end of a line are dropped. So are byte order marks before or among the
blanks that begin any line, so plans that were saved with them can be joined.

A plan can't have a zero byte, even in a comment, so one that's saved as UTF-16 is refused: save it
as UTF-8. Every other byte is taken as it is, such as a Latin-1 degree sign.

**The outline.** Braces hold a stepping argument. An `except` line belongs to the `for` at the same
indent, and counts the commands that one turn of that loop gives, from 1. A `*` is an argument that
the patch leaves alone. A formula that leaves 64 bits says `wrapping at N`, which means that its
value goes round from N to -N. A formula's values are padded with zeros as its first number is. If
that number is too long to show the padding, the formula ends with an example, as in
`{12 - i, padded like 00}`.

A backslash marks a command's own `{`, `*` or `\`, and a `for` or `except` that begins it. A byte that
can't be shown is written in hex, as in `\xb0`. So are the bytes of each character that Unicode lists
as default ignorable, such as a zero-width space, and of each blank but a space or a tab. A tab is
shown as a space.

## Splitting over several passes

A plan that's too large for one window can go up in *parts*, one for each pass. Write a day's plan of
three small panoramas, each after a drive:

    for site in 1 2 3; do
      echo "DRIVE $((7 * site * site))"
      for row in $(seq 0 "$site"); do
        for column in $(seq 0 $((site + 3))); do
          echo "POINT az=$((40 * site + 5 * column)) el=$((5 * row))"
          echo "EXPOSE $((100 * site))"
        done
      done
    done > day.txt

Split it for a window of 80 bytes, with cuts only before a drive:

    $ ./roverloop pack day.txt -o day.bin --window 80 --split --cut-before DRIVE | grep '^#'
    # part 1 of 3: 21 commands in 72 bytes, with loops 2 deep
    # part 2 of 3: 37 commands in 73 bytes, with loops 2 deep
    # part 3 of 3: 57 commands in 73 bytes, with loops 2 deep

All the parts together give the whole plan, and `--part 2` gives what the rover runs after the second
pass:

    $ ./roverloop expand day.bin.* | cmp - day.txt
    $ ./roverloop expand day.bin.1 day.bin.2 --part 2 | sed -n 1,3p
    DRIVE 28
    POINT az=80 el=0
    EXPOSE 200

The parts are OUT.1, OUT.2 and so on, up to 255 of them. Each is what its commands alone would pack
into, plus a label of 6 bytes. A plan that fits whole goes into OUT.1 with no label, and any unsplit
file counts as part 1 of 1. With `--cut-before`, a later part begins only with a command whose first
word, up to a space or tab, is one of the WORDs. If the commands between two neighboring allowed
cuts don't fit a part, the message gives the line where they begin. Standard output can't be OUT.

Every part is on the disk before any file is replaced, so a refusal leaves all files as they were.

`expand` takes the parts in any order and under any names. Before it prints anything, it refuses a
file that's damaged or too deep, then files that don't belong to one split, then a part that's given
twice, and then one that's missing. `--part K` needs only parts 1 to K.

## Filling out to radio blocks

If a ground station sends only whole blocks, `--block` adds *filler* to the file:

    $ ./roverloop pack panorama.txt -o panorama.bin --block 32 | grep '^#'
    # 2,172 commands in 96 bytes, with loops 2 deep

`--block` is from 1 to 4,096. Each file or part is filled out to the next multiple of it, and one
that's already a multiple is left as it is. Filling comes last, so it changes no loop and no cut, and
the outline differs only in its heading's size. Elsewhere on this page, sizes are before any filler.

`expand` and `outline` need no option to read a filled file. If a pass moves to another station, pack
again with its block size and the other options as they were, and the new part runs with the earlier
ones. The same part in two block sizes counts as given twice.

The window has to hold the filler too. If any file would then be too large, `pack` exits with 1 and
writes nothing. So round the window down to a whole number of blocks, and that can't happen.

## Limits

The search for loops and cuts is a heuristic with a limit on its work, so its result isn't always the
smallest possible. None of the limits on size or time changes which commands the rover runs.

**Fixed limits**
- Loops nest at most 8 deep, a split has at most 255 parts, and a block has at most 4,096 bytes.
- Only the first 32 numbers of a line can step, and only those of up to 18 digits. Others are kept
  exactly, as text.

**Panoramas with no exceptions** pack no larger than one nest for each, even with a few other commands
between them. A *nest* is a loop over rows around a loop over frames. If the rows go back and forth,
it's a loop over pairs of rows, and an odd last row is a loop of its own. These cases can be larger:
- A frame has more than 64 commands, unless all but 32 of them are in one inner loop.
- A row has more than 32 commands besides its frames.
- A panorama is one row of only two frames.
- A single row carries straight on into the next panorama. It's taken as one longer row, which can
  cost a byte or two.
- A command between panoramas has more decimal places than theirs. A lone `POINT az=12.5` between
  panoramas of whole degrees has them all stored in tenths, at about a byte each.
- Two panoramas spell an argument differently in more than its places. One with `006` beside one with
  `6`, or one with `13.0` beside one with `7.5` and `15`, can take some 30 bytes more.
- The frames are long, and either a row has only two, or the commands between panoramas repeat the end
  of a frame. About one such plan in a hundred takes a byte more.

**Other plans**
- Numbers in aligned columns pack poorly, since a line with another number of spaces is another
  command. A panorama that takes 50 bytes with `POINT %.1f %.1f` can take ten times that with
  `POINT %6.1f %6.1f`.
- A number that's padded unlike most in the same argument, or has far more places, is stored as a
  different command, so it takes a patch.
- The search is weakest on nests of two or three turns, and where rows have an extra or missing
  command. With four to eight rows, two of those make the program about 30% larger on average than one
  that's folded by hand, and four make it about twice as large. Even one missing frame can cost 60
  bytes more than its patch.
- A larger `--depth` sometimes gives a larger file.

**Splits** of panoramas with no exceptions take no more parts than filling each part in turn with whole
panoramas, where those cuts are allowed. These cases can take more:
- A rare plan takes one part more. That happened in seven of some 36,000 drawn splits, most of which
  had few bytes to spare. Five were single rows that step evenly, at `--depth 1`, and two had a loop of
  filters in each frame.
- A plan of many tiny panoramas may take a few parts more. A plan that takes more than a byte for each
  command, and over 1,000 bytes, is taken for noise, and gets only one try.

**The files of a split**
- A kill or a failing disk during the final renames can leave old parts among new ones, and so can two
  splits to the same OUT at once. Higher parts from an earlier split aren't removed either. `expand`
  refuses all of these mixes.
- Packing to OUT without `--split` leaves all the parts of an earlier split. They're a whole set, so
  `expand OUT.*` gives the old plan with no warning. Remove them first.
- A split is refused if a part's name is a symbolic link, or if the system won't let it hold about two
  files open for each part.

**Time,** as measured on four cores
- A panorama of thousands of commands packs in a fraction of a second, and one of a million in about
  two seconds. With exceptions, the million took one to two minutes to split.
- A hundred panoramas of up to 8 rows of 40 frames pack in up to about five seconds, or half a minute
  with 64 commands in each frame. They took 2 to 16 seconds to split, and up to 45 seconds of processor
  time. If their rows go back and forth, splitting can take half a minute or more.
- Noise is slower. Of the plans that we tried, 5,000 noisy commands took up to about 10 seconds to
  pack, and a million took up to two minutes and 1.5 GB.
- Noise that's nearly regular is slow to pack even in small pieces, so 20,000 such commands can take
  several minutes to split. So can a large panorama that's aimed by rounded unit vectors.

## What's proved, checked and tested

These are proved:
- The commands that are read from a text are exactly its lines, less what **Input** above says is
  dropped. From a text with no `#` and no byte order mark, nothing but blanks is lost. Two texts
  that are joined by a line end give the commands of the first, and then those of the second.
- A plan with a zero byte is refused, and no packed file is written. Without a window, packing
  refuses no other plan, though it panics if one of the checks below fails.
- No file can make the onboard side panic, use the heap, or use more frames than the stated depth,
  and each of its steps ends. A forged file can still ask for more steps than anyone could wait for.
- No file can cause a panic while its commands or its outline are worked out, unless memory runs
  out, or the stack can't hold an outline's eight levels. That `expand` doesn't panic earlier, while
  it checks its files and puts them in order, is only tested.
- The expander takes no step through a file whose CRC-32 is wrong, or whose header says that it
  needs a deeper stack than the stated one.
- Packing never gives a file that's larger than the window, or larger than `--depth 0` would give.
  The output isn't touched unless packing has succeeded.
- No part is larger than the window, and there are at most 255. A later part begins only with a word
  that was allowed. A plan that fits whole is the file that it would be unsplit, and a split saves no
  file but its parts.
- No two neighboring parts would fit as one, by the splitter's own measure of what fits. That this
  measure doesn't overstate a part's size is only tested.
- With `--block`, each file or part is a whole number of blocks, has less than one block of filler,
  and still fits the window. It has the label and the loops that it would have unfilled, and gives
  the same commands. One that needs no filler keeps its bytes.
- `expand` runs nothing until each file's checksum and depth have been checked. It accepts the
  labels exactly when they're from one split, none is repeated and none that's needed is missing.
  Then it runs the parts in order, each once, or just the one that was asked for. Giving each split
  its own id, and each part its number, is only tested.
- `pack` and `expand` keep to the inputs, the output, the depth, the window, the cuts and the part
  that the command line states. What `pack` saves has passed the checks below, before any filler was
  added. Any outline that it prints is made from the bytes that it saves.

The proofs leave two things to the tests:
- No proof says that the window is used well: that a plan that could fit, whole or in parts, is
  accepted, or that it gets the fewest parts.
- No proof says that the command line is parsed rightly, that every part reaches the disk, or that
  every outline and every command is printed.

Two rules are checked on every `pack`, with a proof that the checks can't be skipped. If either fails,
the program panics and writes nothing:
- The finished file is expanded at the stated depth, and has to give exactly the input's commands,
  in order. So does each part, for its share of them, and the shares are proved to leave nothing
  out. The comparison is proved, and the expansion is by the code that `expand` runs.
- Each loop in the finished file, with its patches, has to be smaller than the commands that it gives
  would be without it. An inner loop is measured once, as part of the body around it. The measuring
  is in src/audit.stet, uses nothing of the search or the encoder, and is only tested.

These are only tested:
- Those checks pass, so any text with no zero byte can be packed, and a sound file is accepted.
- The expander follows FORMAT.md, and loops are measured rightly, by comparison with a separate plain
  reading of random programs. That reading also confirms, for random nests and noise, that the
  commands come back, that each loop saves bytes and that the depth is kept.
- The outline says what the rover will do. A separate reader follows its formulas and `except` lines
  as a planner would, for random programs and panoramas, and has to get the expander's commands and
  the heading's counts. Every byte has to match, except that a tab counts as a space. Each character
  of Unicode is tried, and has to be in hex if it's invisible, and otherwise as it is.
- Dynamic programming finds the cheapest mix of loops at the prices that it's given, by comparison
  with trying every mix.
- A fixed set of panoramas packs as small as when folded by hand, and one exception costs no more than
  its patch. Those with several exceptions, and nine other ordinary plans, may not grow beyond today's
  sizes. Noise around a panorama doesn't stop it from being folded, and one oddly spelled number in it
  costs no more than a patch. These tests are in src/sizes.tests.
- Random plans of several panoramas, and eight plans of a hundred, take no more than one nest for each.
  They include mixed decimal places, frames of 64 commands, rows that go back and forth, and rows whose
  own commands could pass for a frame's. These tests are in src/nest_sizes.tests and test/large.sh.
- A part is what its commands alone would pack into, with a label. A stuck split names the right
  line, a refusal changes no file, and `expand` gives the first of its reasons.
- Filler changes only the size in an outline's heading. A file whose filler was changed, lost or added
  on the way is refused.
- Drawn panoramas, and two plans of a hundred, take no more parts than filling each with whole
  panoramas. These tests are in src/split.tests and test/split.sh.
- On drawn plans with changed or lost commands, or with rounded or wrapped angles, the second pass
  looks at no more commands than the first. Times are only measured by hand.
- The examples on this page print what they show.

To run the proofs, the tests and the scripts in test/, use `stet prove --thorough` and then
`stet test --thorough --scripts`.

## How it works

This section is for whoever changes the code. [FORMAT.md](FORMAT.md) describes the packed bytes, and
[NOTES.md](NOTES.md) has the rules that must always hold.

**Reading.** src/listing.stet splits each line into its numbers and its form, which is everything else.
Whole degrees and tenths can share a form, or be stored as different commands. If a plan mixes them,
src/codec.stet packs both readings, and keeps the smaller file.

**Finding loops.** There are two passes, and src/budget.stet limits the work of each.
1. The first pass, in src/fold.stet, allows exceptions. src/seeds.stet guesses a period,
   src/pattern.stet fits steps to a few turns by majority, and src/walk.stet and src/run.stet follow
   those steps through the plan. Each run's body is folded in the same way, to price it. Then
   src/choose.stet picks the cheapest mix of runs and plain commands by dynamic programming.
2. The second pass, in src/nests.stet, allows none. It goes from the first command to the last, and
   asks src/repeats.stet for a nest just after each one that it has found. It skips the rest of any loop
   where the first pass is far ahead.

src/layout.stet writes the best mix of the two passes, by their real bytes.

**Finding cuts.** src/seams.stet ranks the places between commands by how much a cut there would break,
and src/cuts.stet gives each part as many whole items as trial packs say will fit. It cuts into a loop
only if that wouldn't fit a part of its own. A plan doesn't say where its panoramas begin, so it tries
up to seven rankings, on all cores, and keeps the fewest parts. Last, it joins any neighbors that fit
as one.

**On board.** The rover needs only `packet.open`, src/decoder.stet and src/expander.stet. Their whole
state is eight stack frames and one command.
