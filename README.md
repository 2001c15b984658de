# street-ranges

Condenses address points into a first and last house number for each side of each street segment.
It divides a segment where its houses are unevenly spaced, and keeps an exception wherever a range
would send someone to the wrong place.

    stet release -o out/street-ranges
    out/street-ranges example/streets.csv example/addresses.csv --out /tmp/ranges --max-error 30

That prints:

    addresses                       29
      in ranges                     26
      exceptions                     3
        not_a_plain_number           1
        far_from_street              1
        wrong_side                   1
    segments                         3
      divided                        1
      pieces in all                  4
    ranges                           5
      numbers claimed               28
      nonexistent numbers            1
    position error          mean 13.0 m, 95% within 18.3 m, largest 21.9 m
      along the street      mean 6.0 m, 95% within 12.0 m, largest 20.0 m

`--max-error` is the allowed distance in metres, 50 by default. It's measured from the place on the
street that a range gives to the house itself, so a house that's set back farther is an exception.

The exit code is 1 for bad input, whose rows are listed, 2 for a wrong option or a file that can't
be read, and 3 for output that can't be written.

## Input
Two UTF-8 CSV files with headers. Coordinates are metres on a map grid such as UTM, not degrees,
with x to the east and y to the north. Other columns are ignored.

| File | Columns |
|-|-|
| streets | `id`, `street`, and `geometry` such as `"LINESTRING (0 0, 100 0)"` |
| addresses | `street`, `number`, `x`, `y` |

If a name is used in several towns, give both files a `locality` column too.

## Output
The `--out` folder has to be new or empty. It gets all three files or none.

**ranges.csv** is the new street network, with a row for each piece: a whole segment, or a `part`
of one, from `start` to `end` metres along it. Left and right are as seen along its `geometry`. Each
side has a `first` number at the start and a `last` at the end, so numbers that count down have the
larger one first. Its `pattern` is `odd`, `even` or `all`, which also follows from those two
numbers, and `nonexistent` counts the numbers in it that no address has.

**exceptions.csv** has each address that no range serves, with its own position, and its segment
and side where it has them. **Look here first,** since a range may span an exception's number.

| Reason | Meaning |
|-|-|
| `unknown_street` | No segment has the street's name. |
| `not_a_plain_number` | The number is one like 12A or 12-14. |
| `no_side` | The house is on the centre line, or straight ahead of its end. |
| `far_from_street` | The house is farther from its street than the allowed distance. |
| `no_range` | No range has its number, as for a lone house on a long segment. |
| `wrong_side` | The range with its number is across the street. |
| `wrong_place` | The range with its number is on another segment, or puts it too far away. |

**errors.csv** has every other address, with the `x` and `y` that its range gives, and how far that
is from the house in a straight line (`error`) and along the street (`error_along`). The first
number is placed at the piece's start, the last at its end, the others evenly between, and a lone
number halfway.

## What's proved, and what's tested
Proved, for each street that's condensed:
- Each of its addresses comes out exactly once, in a range or as an exception.
- If an address isn't an exception, looking up its number gives the segment and side that it was
  attached to, and a point within the allowed distance of the house.
- An address is attached to the nearest of that street's own segments, by the program's measure of
  distance. That measure, telling left from right, and placing a number on a line are only tested.

Checked on every run: no two ranges on a street claim the same number. The check is proved to let
no overlap through, and the program would stop without writing if it found one.

Only tested: reading the files and matching street names, which is what keeps a corner house with
its street; choosing ranges and cuts; the reported errors and counts; and writing the files, also
through a kill, a power cut or a second run. test/region.py audits the files for a region of 140,000
addresses with geometry of its own. The search isn't promised to find the fewest rows possible.

Two million addresses take about 25 seconds and 500 MB. Time grows with the square of the houses on
one street: 20,000 on a single segment take up to 20 seconds.
