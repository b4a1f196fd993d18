# Reviews

## 2027-01-07, at 2f56980

I tried some 12,000 drawn plans with odd spellings and exceptions, at depths 1 to 8, some split and
some filled, and read 2,500 more outlines with a separate reader. I tried cut, flipped, padded and
forged files, every mix of up to three parts from three packs, links, pipes, a full disk, two packs
at once, and 26 awkward plans of up to 200,000 commands. Nothing panicked, no command was lost or
changed, no file overran its window, and every damaged file or wrong mix was refused. I found nothing
wrong in `--block`. Comparing with nests and cuts made by hand found bugs 2 to 4.

### Bugs, worst first

**1. The outline shows a command as if it were a comment.** Join two plans that an editor saved with
byte order marks:

    printf '\357\273\277# sol 1\nTURN 1\n' > a.txt
    printf '\357\273\277# DRIVE 50\nTURN 2\n' > b.txt
    cat a.txt b.txt | ./roverloop pack - -o day.bin

The second mark isn't at the start, so its line is a command. The outline has to show that (NOTES.md,
rule 7), as `\xef\xbb\xbf# DRIVE 50`, since README.md says that a byte that can't be shown is written
in hex. But it prints the mark raw, where it's invisible. The planner signs off what looks like
`# DRIVE 50`, a comment, and `expand` gives that line to the rover. U+200B, U+2060 and U+00AD are
printed raw too, even inside a number, so `DRIVE 1<U+200B>0` reads as `DRIVE 10`.

**2. Plans of many small panoramas often take extra passes.**

    awk 'BEGIN { for (p = 0; p < 100; p++) { print "DRIVE " p*p%47
      for (i = 0; i < 2; i++) for (j = 0; j < 3 + p*p%7%2; j++)
        printf "POINT az=%d el=%d\nEXPOSE %d\nSAVE img_%05d\n",
          p*p*7%300 + (2 + p*p%11)*j, p*p%29 + 5*i, 20 + p*p*p%379, n++ } }' > small.txt
    ./roverloop pack small.txt -o small.bin --window 120 --split --cut-before DRIVE

There are no exceptions, and each pair of panoramas packs alone into at most 112 bytes, or 118 with a
label. So rule 14 allows at most 50 parts. It makes 54, with or without `--cut-before`. Of 114 such
splits, of 50 or 100 panoramas with windows from 112 to 256, 39 took one to four parts too many. None
of 57 with 30 panoramas did. README.md mentions that such a plan "gets only one try", but what the
owner accepted was rare plans that take one part more.

**3. Two panoramas with different decimal places pack to nearly twice their nests.**

    awk 'BEGIN { for (i = 0; i < 8; i++) for (j = 0; j < 60; j++)
        printf "POINT az=%d el=%d\nEXPOSE 120\n", 6*j, 5*i
      for (i = 0; i < 8; i++) for (j = 0; j < 40; j++)
        printf "POINT az=%.1f el=%.1f\nEXPOSE 120\n", 1.3*j, 0.7*i }' > two.txt
    ./roverloop pack two.txt -o two.bin --window 100

Neither has an exception, and each packs alone into 54 bytes. One nest for each takes 89 bytes, in a
file that I made by hand and that expands to the plan, so by rule 9 it should fit. But "it packs into
168 bytes" and is refused. With no window, the second panorama becomes two nests, 3 deep, each with
an `except` line. NOTES.md lets an oddly padded number take a patch, but README.md's limit on rule 9
for shared spellings is "about a byte each".

**4. One panorama with no exceptions packs larger than its nest.**

    awk 'BEGIN { for (i = 0; i < 3; i++) { print "TILT " 5*i - 30; print "EXPOSE 120"
      for (j = 0; j < 30; j++) { print "TURN " 6*j; print "EXPOSE " 120 + 10*i } } }' > one.txt
    ./roverloop pack one.txt -o one.bin --window 64

Its nest takes 59 bytes, in a file that I made by hand and that expands to the plan, and none of
rule 9's three corners applies. But "it packs into 74 bytes" and is refused. With no window, the last
row gets a loop of its own. I saw it only with two or three rows, mostly where the command before the
first frame equals that frame's last. It also happens with `TILT`, `PAUSE 2` before frames that end
in `PAUSE 2` in the first row and `PAUSE 3` in the second.

### For the owner to decide

- A comment goes to the rover as a command if it follows a byte order mark in mid-file, as in bug 1,
  or a no-break space. So does the `# was 6` of `TURN 5 # was 6`. Should `pack` refuse or drop these?
- Two splits to the same OUT at once left parts that `expand` refuses, 43 times in 200. Nothing
  wrong runs, but a pass could be spent on them. README.md only warns of this for a kill or a bad disk.
- A split refuses an OUT.1 that's a symbolic link, with exit code 2, though an unsplit `pack` follows
  a link at OUT. Neither README.md nor NOTES.md says so.
- A larger window can refuse a split that a smaller one allows. With `--block 32`, a plan of three
  panoramas split at `--window 96` and 100, and was refused at 110, 120 and 127. That follows from the
  open question in NOTES.md.
- Only forged files, with a correct checksum, can do these: a part of 29 bytes keeps `expand` busy
  with no output (I stopped it after 10 seconds, and it asks for 2^62 commands), and a malformed
  unsplit file gives its first commands before it's refused.
