# street-ranges

Condenses address points into a first and last house number for each side of each street segment.
It divides a segment where its houses are unevenly spaced, and keeps an exception wherever a range
would send someone to the wrong place.

    stet release -o out/street-ranges
    out/street-ranges example/streets.csv example/addresses.csv --out /tmp/ranges --max-error 30

That prints:

    addresses                       29
      in ranges                     26
      exceptions                     3
        not_a_plain_number           1
        far_from_street              1
        wrong_side                   1
    segments                         3
      divided                        1
      pieces in all                  4
    ranges                           5
      numbers claimed               28
      nonexistent numbers            1
    position error          mean 13.0 m, 95% within 18.3 m, largest 21.9 m
      along the street      mean 6.0 m, 95% within 12.0 m, largest 20.0 m

`--max-error` is the allowed distance in metres, 50 by default. It's measured from the place on the
street that a range gives to the house itself, so a house that's set back farther is an exception.

`--max-setback` splits that distance in two. A range then has to lead to the house's own segment and
side, within `--max-error` along the street, and the house has to be within `--max-setback` of its
street. Exactly at a limit is within it, and either may be the larger. The straight line to the
house is no longer limited, but is still reported.

The exit code is 1 for bad input, whose rows are listed, 2 for a wrong option or a file that can't
be read, and 3 for output that can't be written. A file's list of bad rows ends at a broken quote.

## Town and country
`--limits` gives each locality its own limits. Here the town's houses have to be within 20 m of
where they're placed. The farms may stand 150 m back, and keep the default of 50 m along the road.
Two that are farther back have gates. example/valley/limits.csv has:

    locality,max_error,max_setback
    Ashby,20,
    Long Vale,,150

Run it in that folder:

    ../../out/street-ranges streets.csv addresses.csv --out /tmp/valley --limits limits.csv

That prints:

    addresses                       15
      in ranges                     14
      exceptions                     1
        far_from_street              1
    segments                         2
      divided                        0
      pieces in all                  2
    ranges                           4
      numbers claimed               15
      nonexistent numbers            0
    position error          mean 39.6 m, 95% within 143.2 m, largest 143.2 m
      along the street      mean 13.6 m, 95% within 30.0 m, largest 30.0 m

Every farm is in a range. The exception is a town house that's 45 m from its street.

## Numbers with a letter
A number such as 12A is normally an exception. Use `--drop-letters` if your routing system, when it
finds no exception for 12A, drops the letter and looks for 12 in the ranges alone. A lettered number
is a plain number, perhaps one space, and one letter from A to Z in either case. So 12A, 12a, 12 A
and 012A are lettered, but 12AB, A12 and 12-14 aren't.

12A then goes with the range that claims 12, and counts under `in ranges`. Its row in errors.csv
keeps the letter, has the place that the range gives for 12, and measures both errors to 12A's own
house or gate. There needn't be a plain 12, and if there isn't, 12 still counts as nonexistent.

**A range still never leads to the wrong place.** 12A stays an exception, with the same row and
reason as without the option, if no range claims 12, or if the place for 12 is across the street
from it, on another segment or beyond the limits. Lettered addresses have no say in choosing ranges
and cuts, so ranges.csv and the rows of all other addresses don't change.

In the first example, the option puts 6A in the range from 2 to 10, which leaves two exceptions.

## Input
Two or three UTF-8 CSV files with headers. Coordinates are metres on a map grid such as UTM, not
degrees, with x to the east and y to the north. Other columns are ignored.

| File | Columns |
|-|-|
| streets | `id`, `street`, and `geometry` such as `"LINESTRING (0 0, 100 0)"` |
| addresses | `street`, `number`, `x`, `y`, and perhaps `gate_x` and `gate_y` |
| limits | `locality`, `max_error`, `max_setback` |

If a name is used in several towns, give the streets and the addresses a `locality` column too. A
segment's `street` may be blank, as for a ramp. It's then written whole, with no numbers, and no
address is attached to it.

**Names** of streets and localities match in all three files whatever their case, and however many
spaces are between their words. I, İ, ı and i count as one letter, accents on Greek letters are
ignored, the diaeresis too, and ’ counts as '. **Any other accent, other punctuation or a missing
space makes a different name,** so Rue Emile isn't Rue Émile, and St John's Road and St.John's Road
aren't St. John's Road. An address under such a name is an `unknown_street` exception, and a range
on the street that was meant may still claim its number.

**A gate** is where a house's drive meets the road, and two blank cells mean that there's none. It
stands for its house: the segment, the side, the distance along, the setback, both limits and both
errors are the gate's. But a gate that's 1 m or less from its street takes the side that the house
alone would have, if the house alone would be attached to the same segment, and otherwise has no
side. A gate exactly at a junction gets its segment without regard to its house, so move it a little
way along the right one. Rows that repeat an address have to agree on its gate.

**A row of the limits file** holds for every street in its locality, and a blank locality means the
streets that have none. A blank limit, or a locality that isn't listed, takes the command line's
value or its default. If neither gives a setback limit, the single allowed distance applies. A row
is bad if it has a value that the option would refuse, repeats a locality, or names one that's in
neither of the other files.

Segments meet only where they share a point, to the millimetre, and ends that are only close aren't
joined. If two miss each other at a turn that's sharper than a right angle, a house beyond the tip
takes its side from the nearer end alone. That can put it on the inside of the turn, which is the
wrong side, and nothing reports it. So snap such ends together first.

## Output
The `--out` folder has to be new or empty. It gets all three files or none. All three write a plain
number without leading zeros, so `007` is `7`, while `007A` stays as it is.

**ranges.csv** is the new street network, with a row for each piece: a whole segment, or a `part`
of one, from `start` to `end` metres along it. Left and right are as seen along its `geometry`. Each
side has a `first` number at the start and a `last` at the end, so numbers that count down have the
larger one first. Its `pattern` is `odd`, `even` or `all`, which also follows from those two
numbers, and `nonexistent` counts the numbers in it that no address has.

A range claims at most 1,000 nonexistent numbers in a row, counted in its own pattern, even if that
takes more rows. So 1 to 2003 may have just two houses, but 1 to 2005 may not, and a 90210 that was
typed for 5 gets a row of its own.

**exceptions.csv** has each address that no range serves, with its own position, and its segment and
side where it has them. **Look here first,** since a range may span an exception's number. If the
input has the gate columns, this file ends with them too, and its `x` and `y` are still the house's.

| Reason | Meaning |
|-|-|
| `unknown_street` | No segment has the street's name. |
| `not_a_plain_number` | The number is one like 12-14, or one like 12A that isn't in a range. |
| `no_side` | The house is on the centre line, or straight ahead of its end, or its gate has no side. |
| `far_from_street` | The house or gate is beyond the setback limit, or the single allowed distance. |
| `no_range` | No range has its number, as for a lone house on a long segment. |
| `wrong_side` | The range with its number is across the street. |
| `wrong_place` | The range with its number is on another segment, or puts it too far away. |

A range can span up to three misplaced numbers in a row, such as 21, 23 and 25, which become
exceptions. A run keeps a range of its own if that takes fewer rows, as two houses up a spur do.
**Three is the limit:** a run of four or more odd numbers, or even ones, that's across the street or
on another segment isn't spanned. The range is divided around it, and flats at one point, which no
cut can part, may then all be exceptions. Their positions are still right, but it takes more rows.

**A building** that one range would serve keeps it, whether its flats are at one point or each have
their own. If it has both odd and even flats, but two odd ends or two even ones, that takes one more
row. Up to three misplaced numbers in a row take at most two more rows each, whichever flats they
are, however near or far they're misplaced, and however far back the building stands. Besides the
limit of three, these remain:
- If the range only just serves the building, or its piece is shared with neighbours, a misplaced
  run can take a row or two more than that. About one in 3,000 made-up buildings did.
- A cut goes through both sides, so two buildings that face each other may not both get the piece
  that they need. That can cost one of them many flats, with or without a misplaced run.
- A building may lose its range if several runs make up over a quarter of its flats, or if its
  flats are in no order over more than 100 m of the street.
- Flats that no cut can part have one range. If their numbers have a gap of over 1,000, those on one
  side of it are exceptions.

**errors.csv** has every other address, with the `x` and `y` that its range gives, and how far that
is from the house or gate in a straight line (`error`) and along the street (`error_along`). The
first number is placed at the piece's start, the last at its end, the others evenly between, and a
lone number halfway.

## What's proved, and what's tested
The proofs cover runs that finish. They don't show that the program never stops with a panic.

**Every rule below relies on these steps, which are only tested:**
- Reading the options and the cells, and handing them on to the run. That includes names, numbers,
  positions, gates, limits, and each segment's line with its bends.
- Deciding which spellings are the same street, locality or address. Two spellings that aren't
  matched are two streets, and no proof would notice. src/gathering.tests tries every letter that
  has a capital, and generated spellings.
- Saving the files, also through a kill, a power cut or a second run.

**From rows to streets.** Proved, if the input is accepted:
- Every segment and address is kept under the one street with its name and locality. A street has
  no other addresses, so a corner house can't move to a nearer street.
- No address is kept twice. A row is left out only if it repeats an address, with the same position
  and gate.
- An unnamed segment gets no address.
- Each street is condensed with its own locality's limits, or the general ones where it has none.
  No row of the limits file is skipped, and no locality has two.

Only tested: that good input is accepted, and that a limit for an unknown locality is refused.

**A house's segment and side.** Proved, with no rounding:
- A house is attached to the nearest segment of its own street. Its setback is its distance from
  the nearest place on that segment.
- Its side is the left or right of the street at that place. If that's a bend, or a point where the
  street's segments meet, the house is on the outside of the turn, however sharp it is.
- A gate stands for its house, here and below. But a gate within 1 m of its street has its house's
  side or none, as described under Input.

Only tested: which of two equally good segments a house gets, and its side where one segment ends
partway along a straight stretch of another. Ends that are only close don't meet, so a house beyond
them can get the wrong side.

**Looking up a number.** Proved:
- Each address is either in a range or an exception. One with a plain number is in a range exactly
  when that number leads to its own segment and side, within the limits.
- With a setback limit, the limits hold for the setback and for the error along the street. Without
  one, the allowed distance holds both in a straight line and along the street. Up to a nanometre
  more is allowed along the street, for rounding.
- A number is placed as far along its piece as it is through its range, to a millimetre in x and y.
- A segment's pieces cover it with no gap or overlap, and each piece's line begins and ends at the
  right places on the segment.

Only tested: that a piece's line has the segment's bends in between, and how far along its segment a
house is. The error along the street is measured from there.

**Lettered numbers.** Proved:
- With `--drop-letters`, a lettered number is looked up without its letter, by the rules above. No
  other number that isn't plain is ever in a range, and without the option, none is.
- The option changes no range or cut, and nothing about where a plain number leads. An address that
  stays an exception keeps its reason.

Only tested: that lettered addresses have no say in choosing ranges and cuts.

**From streets to files.** Proved:
- Each piece gets one row in ranges.csv, with its locality, street and segment, and the first and
  last numbers of each side.
- Each address gets one row, with its locality, street and number. That's in errors.csv if a range
  serves it, and otherwise in exceptions.csv.
- A plain number is spelled the same way in all three files.

Only tested: the summary, the headers, the order of the rows, and every other cell. Those include a
piece's `start`, `end`, geometry, patterns and nonexistent numbers, and an address's position, gate,
segment, side, reason and errors.

**Checked on every run,** and the program would stop without writing if either check failed:
- No two ranges on a street claim the same number. The check is proved to refuse every overlap and
  nothing else.
- No range claims more than 1,000 nonexistent numbers in a row. The check is proved to refuse every
  such range. That it allows exactly 1,000 is only tested.

**How well it condenses is only tested.** The proofs would allow every address to be an exception,
and the fewest rows possible aren't promised. src/plan.tests checks that generated streets take one
row for each evenly spaced block, and few more for a misplaced house. It checks that generated flats
at one point keep one range around their misplaced runs, and that set-back houses and gates get just
the ranges that houses beside the street would. src/buildings.tests checks the rows that generated
buildings take, with their flats sound, misplaced or mistyped.

Three sets of tests use geometry of their own:
- src/frontage.tests and src/tangles.tests check that a visitor can walk from the given side to the
  house without crossing the street, at every corner of a small grid and in generated tangles.
- src/audit.tests checks every cell and figure of the command's output, for generated towns with
  crossing streets, unnamed segments, localities, respelled names, repeated rows, gates and limits,
  with and without `--drop-letters`.
- test/region.py audits the built program's files for a region of 146,000 addresses, for 58,000 in
  town and country, and for 33,000 with `--drop-letters`.

Two million addresses take 40 to 120 seconds, depending on the machine, and 550 MB. A `--max-error`
that few houses can meet, such as 1 m with a setback limit, takes about four times as long. Time
grows with the square of the houses on one street: 20,000 on a single segment take up to 30 seconds,
or 45 if they're flats with 2,000 misplaced runs. Each run takes a few milliseconds to decide, so a
street whose numbers change sides at random takes about half a second for each thousand houses. Half
a million unnamed segments take about a second.

A street on which flats lose their range is searched a second time, which makes it take about three
times as long. That also happens where houses crowd at a hairpin bend, or are numbered at random.
