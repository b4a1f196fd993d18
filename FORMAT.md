# The packed format

A *varint* is an unsigned LEB128 number of up to 64 bits. A *signed* number is a varint in zigzag
order: 0, -1, 1, -2 and so on.

## The file

| Size | Field |
|-|-|
| any, or none | Filler, each byte of which is `0xB0` |
| 1 | `0xB1`, or `0xB2` for one part of a split |
| 1 | How deep the loops nest, from 0 to 8 |
| 6, only after `0xB2` | The label |
| varint | How many forms there are |
| 1 for each form | How many arguments the form has, from 0 to 32 |
| varint | The size of the spellings |
| that size | The spellings |
| the rest | The program |
| 4 | The CRC-32 (as in gzip) of all the earlier bytes, lowest byte first |

*Filler* brings a file to a whole number of radio blocks. The checksum covers it, and it has no other
effect. It comes first so that it needs no size, and can be as little as one byte.

A *form* is a command without its numbers, such as `TURN az=… el=…`. Its spelling is the text before
its first argument, and then for each argument a style and the text after it. Each piece of text
ends with a newline.

Every argument is a whole number. Its *style* is the varint `places + 32 * optional + 1024 * width`.
The number is printed with `places` digits after the point, of which the last `optional` are dropped
while they're zeros, and its whole part is padded with zeros to `width` digits. None of the three is
above 18.

## The label

| Size | Field |
|-|-|
| 1 | The part's number, from 1 |
| 1 | How many parts there are, from 2 to 255 |
| 4 | The split's id, lowest byte first |

A part has its own forms and program, so it runs with nothing from the others. It may run only after
the part with the number before, the same count and the same id. A file with no label is part 1 of 1,
and its id is the checksum that it would have with no filler.

## The program

A program is a series of items. Each begins with a varint, its *tag*.

| Tag | Item | What follows |
|-|-|-|
| 0 | A loop | Its count of turns, which is at least 2. The size of its body, and the body |
| 1 | A loop with patches | Its count. The size of its patches, and the patches. The size of its body, and the body |
| `2 + 2 * form` | A command | Each of the form's arguments, as a signed number |
| `3 + 2 * form` | A command that steps | For each argument, a signed base, a mask byte, and a signed step for each bit that's set in the mask |

Counts and sizes are varints. A body is a series of one or more items. A loop or a program gives
fewer than 2^63 commands.

Bit 0 of a mask stands for the outermost loop around the command, bit 1 for the next one in, and so
on. Turns count from 0. An argument's value is its base plus each step times that loop's turn, in
64-bit two's complement arithmetic that wraps.

## Patches

A loop's patches edit the commands that its body gives over all of its turns, as any loops inside it
have left them. Each begins with the varint `4 * gap + kind`, where `gap` is how many of those
commands go by untouched since the last patch, or since the start.

| Kind | Effect on the next command | What follows |
|-|-|-|
| 0 | Skip it | Nothing |
| 1 | Insert another before it | A command |
| 2 | Replace it | A command |
| 3 | Amend some of its arguments | A command's tag with the same form, a varint with bit n set if argument n changes, and those arguments |

A patch is outside its own loop, so its arguments can only step with the loops around that one. It's
an error for a patch to be left over when its loop ends.
