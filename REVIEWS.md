# Reviews

## 2027-01-07, at 2f56980

I tried some 12,000 drawn plans with odd spellings and exceptions, at depths 1 to 8, some split and
some filled, and read 2,500 more outlines with a separate reader. I tried cut, flipped, padded and
forged files, every mix of up to three parts from three packs, links, pipes, a full disk, two packs
at once, and 26 awkward plans of up to 200,000 commands. Nothing panicked, no command was lost or
changed, no file overran its window, and every damaged file or wrong mix was refused. I found nothing
wrong in `--block`. Comparing with nests and cuts made by hand found bugs 2 to 4.

### Bugs, worst first

**1. The outline shows a command as if it were a comment.** Join two plans that an editor saved with
byte order marks:

    printf '\357\273\277# sol 1\nTURN 1\n' > a.txt
    printf '\357\273\277# DRIVE 50\nTURN 2\n' > b.txt
    cat a.txt b.txt | ./roverloop pack - -o day.bin

The second mark isn't at the start, so its line is a command. The outline has to show that (NOTES.md,
rule 7), as `\xef\xbb\xbf# DRIVE 50`, since README.md says that a byte that can't be shown is written
in hex. But it prints the mark raw, where it's invisible. The planner signs off what looks like
`# DRIVE 50`, a comment, and `expand` gives that line to the rover. U+200B, U+2060 and U+00AD are
printed raw too, even inside a number, so `DRIVE 1<U+200B>0` reads as `DRIVE 10`.

**2. Plans of many small panoramas often take extra passes.**

    awk 'BEGIN { for (p = 0; p < 100; p++) { print "DRIVE " p*p%47
      for (i = 0; i < 2; i++) for (j = 0; j < 3 + p*p%7%2; j++)
        printf "POINT az=%d el=%d\nEXPOSE %d\nSAVE img_%05d\n",
          p*p*7%300 + (2 + p*p%11)*j, p*p%29 + 5*i, 20 + p*p*p%379, n++ } }' > small.txt
    ./roverloop pack small.txt -o small.bin --window 120 --split --cut-before DRIVE

There are no exceptions, and each pair of panoramas packs alone into at most 112 bytes, or 118 with a
label. So rule 14 allows at most 50 parts. It makes 54, with or without `--cut-before`. Of 114 such
splits, of 50 or 100 panoramas with windows from 112 to 256, 39 took one to four parts too many. None
of 57 with 30 panoramas did. README.md mentions that such a plan "gets only one try", but what the
owner accepted was rare plans that take one part more.

**3. Two panoramas with different decimal places pack to nearly twice their nests.**

    awk 'BEGIN { for (i = 0; i < 8; i++) for (j = 0; j < 60; j++)
        printf "POINT az=%d el=%d\nEXPOSE 120\n", 6*j, 5*i
      for (i = 0; i < 8; i++) for (j = 0; j < 40; j++)
        printf "POINT az=%.1f el=%.1f\nEXPOSE 120\n", 1.3*j, 0.7*i }' > two.txt
    ./roverloop pack two.txt -o two.bin --window 100

Neither has an exception, and each packs alone into 54 bytes. One nest for each takes 89 bytes, in a
file that I made by hand and that expands to the plan, so by rule 9 it should fit. But "it packs into
168 bytes" and is refused. With no window, the second panorama becomes two nests, 3 deep, each with
an `except` line. NOTES.md lets an oddly padded number take a patch, but README.md's limit on rule 9
for shared spellings is "about a byte each".

**4. One panorama with no exceptions packs larger than its nest.**

    awk 'BEGIN { for (i = 0; i < 3; i++) { print "TILT " 5*i - 30; print "EXPOSE 120"
      for (j = 0; j < 30; j++) { print "TURN " 6*j; print "EXPOSE " 120 + 10*i } } }' > one.txt
    ./roverloop pack one.txt -o one.bin --window 64

Its nest takes 59 bytes, in a file that I made by hand and that expands to the plan, and none of
rule 9's three corners applies. But "it packs into 74 bytes" and is refused. With no window, the last
row gets a loop of its own. I saw it only with two or three rows, mostly where the command before the
first frame equals that frame's last. It also happens with `TILT`, `PAUSE 2` before frames that end
in `PAUSE 2` in the first row and `PAUSE 3` in the second.

### For the owner to decide

- A comment goes to the rover as a command if it follows a byte order mark in mid-file, as in bug 1,
  or a no-break space. So does the `# was 6` of `TURN 5 # was 6`. Should `pack` refuse or drop these?
- Two splits to the same OUT at once left parts that `expand` refuses, 43 times in 200. Nothing
  wrong runs, but a pass could be spent on them. README.md only warns of this for a kill or a bad disk.
- A split refuses an OUT.1 that's a symbolic link, with exit code 2, though an unsplit `pack` follows
  a link at OUT. Neither README.md nor NOTES.md says so.
- A larger window can refuse a split that a smaller one allows. With `--block 32`, a plan of three
  panoramas split at `--window 96` and 100, and was refused at 110, 120 and 127. That follows from the
  open question in NOTES.md.
- Only forged files, with a correct checksum, can do these: a part of 29 bytes keeps `expand` busy
  with no output (I stopped it after 10 seconds, and it asks for 2^62 commands), and a malformed
  unsplit file gives its first commands before it's refused.

## 2027-01-07, a second review, at d138d48

I looked where the first didn't: other ways to take a panorama, and the machine around the program.
I compared some 6,000 drawn plans with files made by hand, in 14 styles such as stereo, relative
turns, filter passes and snaking rows, and some with one exception. I tried clock times, aligned
columns and computed angles, some 270 splits, rules 12 and 13 from outside on 373 parts, odd file
names and options, closed streams, signals during a save, and plans of a million commands. Nothing
panicked, and every plan that packed came back exactly. Both bugs are sizes that rule 9 rules out.

### Bugs, worst first

**5. One panorama with 11 filters in each frame packs to nearly twice its nest.**

    awk 'BEGIN { for (i = 0; i < 5; i++) for (j = 0; j < 13; j++) { print "POINT az=" 6*j " el=" 5*i
      for (k = 0; k < 11; k++)
        printf "FILTER %c\nEXPOSE %d\nSAVE img_%05d\n", 65 + k, 20 + k*k*k%97, n++ } }' > filters.txt
    ./roverloop pack filters.txt -o filters.bin --window 300

It has no exceptions, and its nest takes 278 bytes, in a file that I made by hand and that expands to
the plan. So by rule 9 it should fit. But "it packs into 535 bytes" and is refused. With no window,
the outline has three `except` lines, and loops of 12, 15 and 11 turns for rows of 13 frames. Of 105
such grids, of 2 to 8 rows and 6 to 20 frames, 20 were too large, and none was with 10 filters. So
were 19 of 20 drawn plans of eight such panoramas, the worst with 2,236 bytes for 1,225, and 80
`except` lines. README.md does say that a frame of over 32 commands is "left to the first pass", but
that isn't one of the three corners that the owner accepted (NOTES.md at aff8fd7 lists them).

**6. Panoramas whose rows go back and forth fold well alone, and badly in one plan.**

    awk 'BEGIN { for (p = 0; p < 2; p++) { w = p ? 30 : 12
      for (i = 0; i < 6; i++) for (j = 0; j < w; j++)
        printf "POINT az=%d el=%d\nEXPOSE %d\nSAVE img_%05d\n",
          (3 + p) * (i%2 ? w - 1 - j : j), 5*i, 100 + 50*p, n++ } }' > snake.txt
    ./roverloop pack snake.txt -o snake.bin --window 140

Neither has an exception, and alone they pack into 91 and 94 bytes. One nest for each, a loop over
pairs of rows, takes 133 bytes, in a file that I made by hand and that expands to the plan. So by
rule 9 it should fit. But "it packs into 186 bytes" and is refused. With no window, the first panorama
is in pieces that begin in mid-frame. It happened to 13 of 60 drawn plans of three such panoramas, 29
of 60 plans of six, and none of 60 single ones. A hundred took 6,194 bytes for 4,494. Two of 12
splits of ten took a part more than their whole nests would. README.md's "one inner loop" may mean to
leave these out, but they aren't one of the three corners either.

### For the owner to decide

- Leaving out a single frame can cost 60 bytes more than its patch. This packs into 151 bytes, and
  by hand into 91, with one `except` line. Of 300 such plans of 4 to 12 rows, 33 were over by more than
  10 bytes. You wanted no slower search for missing commands, but README.md warns only of several.

      awk 'BEGIN { for (i = 0; i < 8; i++) for (j = 0; j < 28; j++) if (i != 2 || j != 25)
        printf "POINT az=%d el=%d\nEXPOSE 120\nSAVE img_%05d\nPAUSE 2\n", 6*j, 5*i - 30, 28*i + j }' > gap.txt

- After a split to day.bin, packing an edited plan to day.bin without `--split` leaves the old parts,
  and `expand day.bin.*` gives the old plan with exit code 0. Unlike the leftovers that you accepted,
  these are a whole set, so nothing refuses them. Should `pack` warn?
- Splitting can take minutes on an ordinary panorama. One of 40 rows of 120 frames, aimed by unit
  vectors as in `POINT 0.995 0.104 0.025`, packs in 2 seconds, and took over 3 minutes to split at
  `--window 256`. README.md warns of this for "noise". And two drawn plans of a hundred panoramas, one
  with snaking rows and one with a pass for each filter, took 101 and 72 seconds, where you asked for
  a minute.
- Numbers in aligned columns don't step past a change of width or sign. A panorama of 12 rows of 60
  frames takes 509 bytes with `POINT %6.1f %6.1f`, and 50 with `POINT %.1f %.1f`. `%+d` and `%04d`
  cost bytes too, where the angles cross zero. README.md doesn't tell planners to avoid these.
- With `ulimit -n 256`, a split into 125 parts or more fails with "too many files are open", and exit
  code 2. It writes nothing.
- A deeper stack can give a larger file, and so a refusal. A plan that tracks a moving target took
  3,676 bytes at `--depth 2`, and 4,025 at the default of 4.
- `--split -o passes/`, where that's a folder, exits with 0 and writes the hidden files `passes/.1`,
  `passes/.2` and so on.
