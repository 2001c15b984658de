# street-ranges

Condenses address points into a first and last house number for each side of each street segment.
It divides a segment where its houses are unevenly spaced, and keeps an exception wherever a range
would send someone to the wrong place.

    stet release -o out/street-ranges
    out/street-ranges example/streets.csv example/addresses.csv --out /tmp/ranges --max-error 30

That prints:

    addresses                       29
      in ranges                     26
      exceptions                     3
        not_a_plain_number           1
        far_from_street              1
        wrong_side                   1
    segments                         3
      divided                        1
      pieces in all                  4
    ranges                           5
      numbers claimed               28
      nonexistent numbers            1
    position error          mean 13.0 m, 95% within 18.3 m, largest 21.9 m
      along the street      mean 6.0 m, 95% within 12.0 m, largest 20.0 m

`--max-error` is the allowed distance in metres, 50 by default. It's measured from the place on the
street that a range gives to the house itself, so a house that's set back farther is an exception.

The exit code is 1 for bad input, whose rows are listed, 2 for a wrong option or a file that can't
be read, and 3 for output that can't be written. A file's list of bad rows ends at a broken quote.

## Input
Two UTF-8 CSV files with headers. Coordinates are metres on a map grid such as UTM, not degrees,
with x to the east and y to the north. Other columns are ignored.

| File | Columns |
|-|-|
| streets | `id`, `street`, and `geometry` such as `"LINESTRING (0 0, 100 0)"` |
| addresses | `street`, `number`, `x`, `y` |

If a name is used in several towns, give both files a `locality` column too. A segment's `street`
may be blank, as for a ramp. It's then written whole, with no numbers, and no address is attached to
it.

Segments meet only where they share a point, to the millimetre, and ends that are only close aren't
joined. If two miss each other at a turn that's sharper than a right angle, a house beyond the tip
takes its side from the nearer end alone. That can put it on the inside of the turn, which is the
wrong side, and nothing reports it. So snap such ends together first.

## Output
The `--out` folder has to be new or empty. It gets all three files or none. All three write a plain
number without leading zeros, so `007` is `7`, while `007A` stays as it is.

**ranges.csv** is the new street network, with a row for each piece: a whole segment, or a `part`
of one, from `start` to `end` metres along it. Left and right are as seen along its `geometry`. Each
side has a `first` number at the start and a `last` at the end, so numbers that count down have the
larger one first. Its `pattern` is `odd`, `even` or `all`, which also follows from those two
numbers, and `nonexistent` counts the numbers in it that no address has.

**exceptions.csv** has each address that no range serves, with its own position, and its segment
and side where it has them. **Look here first,** since a range may span an exception's number.

| Reason | Meaning |
|-|-|
| `unknown_street` | No segment has the street's name. |
| `not_a_plain_number` | The number is one like 12A or 12-14. |
| `no_side` | The house is on the centre line, or straight ahead of its end. |
| `far_from_street` | The house is farther from its street than the allowed distance. |
| `no_range` | No range has its number, as for a lone house on a long segment. |
| `wrong_side` | The range with its number is across the street. |
| `wrong_place` | The range with its number is on another segment, or puts it too far away. |

A range can span up to three misplaced numbers in a row, such as 21, 23 and 25, which become
exceptions. A run keeps a range of its own if that takes fewer rows, as two houses up a spur do.
**Three is the limit:** a run of four or more odd numbers, or even ones, that's across the street or
on another segment isn't spanned. The range is divided around it, and flats at one point, which no
cut can part, may then all be exceptions. Their positions are still right, but it takes more rows.

**errors.csv** has every other address, with the `x` and `y` that its range gives, and how far that
is from the house in a straight line (`error`) and along the street (`error_along`). The first
number is placed at the piece's start, the last at its end, the others evenly between, and a lone
number halfway.

## What's proved, and what's tested
The proofs cover runs that finish. They don't show that the program never stops with a panic.

**From rows to streets.** Proved: if the input is accepted, every row of both files was read, and
was filed under the one street with its name and locality. No street has an address that no row gave
it, so a corner house can't move to a nearer street. No address is filed twice, and a row is left
out only if the same address is there at the same position. No address is filed with the unnamed
segments. Turning a row's cells into a name, a number and coordinates is only tested, and so are
which spellings count as the same, and that good input is accepted.

**A house's segment and side.** Proved: a house is attached to a segment of its own street, and no
place on that street is nearer. Its side is that of a nearest straight stretch, with left a quarter
turn anticlockwise. If the nearest place is a bend, or a junction of that street's segments, the
house is on the outside of it, however sharp it is. All of that is exact, with no rounding. Only
tested: how far along its segment a house is, which of two equally good segments it gets, and its
side where a segment ends partway along a straight stretch of another.

**Looking up a number.** Proved: each address has one outcome. It's in a range exactly when its
number leads to the house's own segment and side, and to a point within the allowed distance, both
in a straight line and along the street. That point is as far along its piece's line as the number
is through its range, to a millimetre each way, and the distance along the segment is the same share
of the way from the piece's `start` to its `end`. The piece's line begins and ends at those two
places on the segment, and the pieces cover each segment with no gap or overlap. Only tested: that a
piece has the segment's bends in between, and the house's own distance along the segment, from which
the distance along the street is measured.

**From streets to files.** Proved: each street is written once. Each of its pieces gets one row,
with its segment and the first and last numbers of each side. Each of its addresses gets one row,
under its own street and locality, in errors.csv if a range serves it and otherwise in
exceptions.csv. A plain number is spelled the same way in all three. The order of the rows, the
headers and the other cells are only tested, including the geometry, an exception's position,
segment, side and reason, the errors and the nonexistent numbers.

**Checked on every run:** no two ranges on a street claim the same number. The check is proved to
refuse every overlap and nothing else, and the program would stop without writing if it found one.

**Also only tested:** the options; the summary; saving the files, also through a kill, a power cut
or a second run; and choosing ranges and cuts. The proofs would allow a search that made every
address an exception, and it isn't promised to find the fewest rows possible. src/plan.tests checks
that generated streets take one row for each evenly spaced block, and few more for a misplaced
house, and that generated flats keep one range around their misplaced runs.

Three sets of tests use geometry of their own:
- src/frontage.tests and src/tangles.tests check that a visitor can walk from the given side to the
  house without crossing the street, at every corner of a small grid and in generated tangles.
- src/audit.tests checks every cell and figure of the command's output, for generated towns with
  crossing streets, unnamed segments, localities, respelled names and repeated rows.
- test/region.py audits the built program's files for a region of 146,000 addresses.

Two million addresses take 25 to 45 seconds and 500 MB. Time grows with the square of the houses on
one street: 20,000 on a single segment take up to 25 seconds, or 35 if they're flats with 2,000
misplaced runs. Each run takes a few milliseconds to decide, so a street whose numbers change sides
at random takes about half a second for each thousand houses. Half a million unnamed segments take
about a second.
