# street-ranges

A regional registry knows where every address is, but a routing system may store only a first and a
last house number for each side of each street segment. This command turns the registry's points
into those ranges. It divides a segment where its houses are unevenly spaced, and it keeps an
address as an exception wherever a range would send someone to the wrong place.

## An example
The command reads a street network and a list of addresses, both in metres on a map grid.
example/streets.csv has three segments:

    id,street,geometry
    h1,High Street,"LINESTRING (0 0, 100 0)"
    h2,High Street,"LINESTRING (100 0, 300 0, 500 150)"
    m1,Mill Lane,"LINESTRING (100 0, 100 80)"

example/addresses.csv has 29 addresses, and begins like this:

    street,number,x,y
    High Street,1,5,12
    High Street,3,20,12
    High Street,5,35,-10
    High Street,7,50,12

Build the command and run it from the project's top folder. This run lets a range lead up to 30 m
from a house:

    stet build -o out/street-ranges
    out/street-ranges example/streets.csv example/addresses.csv --out out/example --max-error 30

It writes three files. **ranges.csv** is the new street network:

    locality,street,segment,part,start,end,left_first,left_last,left_pattern,left_nonexistent,right_first,right_last,right_pattern,right_nonexistent,geometry
    ,High Street,h1,1,0,100,1,13,odd,1,2,10,even,0,"LINESTRING (0 0, 100 0)"
    ,High Street,h2,1,0,64,15,27,odd,0,,,,,"LINESTRING (100 0, 164 0)"
    ,High Street,h2,2,64,450,29,37,odd,0,,,,,"LINESTRING (164 0, 300 0, 500 150)"
    ,Mill Lane,m1,1,0,80,,,,,8,2,even,0,"LINESTRING (100 0, 100 80)"

Segment h1 has the odd numbers 1 to 13 on its left, one of which doesn't exist, and the even numbers
2 to 10 on its right. Segment h2 is divided into two pieces, since its houses thin out.

**exceptions.csv** has the addresses that no range serves. Number 5 is across the street from the
other odd numbers, so the routing system has to **look here first**:

    locality,street,number,x,y,segment,along,side,reason
    ,High Street,5,35,-10,h1,35,right,wrong_side
    ,High Street,6A,58,-25,h1,58,right,not_a_plain_number
    ,Mill Lane,10,260,90,m1,80,right,far_from_street

**errors.csv** says how far from each other address its range leads. The command also prints a
summary:

    addresses                       29
      in ranges                     26
      exceptions                     3
        not_a_plain_number           1
        far_from_street              1
        wrong_side                   1
    segments                         3
      divided                        1
      pieces in all                  4
    ranges                           5
      numbers claimed               28
      nonexistent numbers            1
    position error          mean 13.0 m, 95% within 18.3 m, largest 21.9 m
      along the street      mean 6.0 m, 95% within 12.0 m, largest 20.0 m

## What's proved, and what's tested
These are **proved** for every run that finishes. The proofs don't rule out a panic.
- Every segment and address is kept under its own named street, and an address is left out only if
  it repeats another. Each street is condensed with its own locality's limits.
- A house, or its gate, is attached to the nearest segment of that street, on the side where it is.
  A gate within 1 m of the street has its house's side, or none.
- Each address gets one row, in errors.csv or in exceptions.csv. A plain number is in a range
  exactly when that range leads to its own segment and side, within the limits.
- Each segment's pieces cover it with no gap or overlap, and each piece gets one row with its
  ranges.
- `--drop-letters` changes no range, and can only put a lettered address in one, by the same rules.

Two rules are **checked on every run**, by checks that are proved to miss no breach, and the command
would stop without writing if either failed. No two ranges on a street claim the same number, and no
range claims more than 1,000 nonexistent numbers in a row.

The rest is **only tested**, and the proved rules rely on the first four of these:
- The options and cells are read and handed on correctly, and good input is accepted.
- The right spellings are taken for the same street, locality or address.
- A house gets the right distance along its segment, from which the error along the street is
  measured. It gets the better of two equally near segments, and the correct side at a T junction.
- The files are saved whole, also through a kill, a power cut or a second run.
- The summary, the order of the rows, and every cell but the names and house numbers are correct.
- Lettered addresses have no say in choosing the ranges.
- The result takes few rows. The proofs would allow every address to be an exception.

## Options
`--max-error` is the allowed distance in metres, 50 by default. It's measured from the place that a
range gives to the house itself, and it also holds along the street, so the other arm of a hairpin
won't do. Exactly at a limit is within it.

`--max-setback` splits that distance in two, and either may be the larger. A house then has to be
within `--max-setback` of its street, and its range has to lead within `--max-error` along the
street. Up to a nanometre more is allowed along the street, for rounding.

`--drop-letters` is for a routing system that looks for 12 in the ranges if 12A has no exception.
12A then goes with the range that claims 12, if that leads to 12A's own segment and side within the
limits, and otherwise stays the exception that it was. There needn't be a plain 12, which then still
counts as nonexistent. A lettered number is a plain number, perhaps one space, and one letter from A
to Z in either case, so 12AB, A12 and 12-14 aren't lettered. In the example, the option puts 6A in
the range from 2 to 10.

`--limits` names a file that gives each locality its own limits. example/valley/limits.csv holds the
town to 20 m, and lets the farms stand 150 m back:

    locality,max_error,max_setback
    Ashby,20,
    Long Vale,,150

A blank limit, or a locality that isn't listed, takes the command line's value or its default. A
blank locality means the streets that have none. A row is bad if it has a value that the option
would refuse, repeats a locality, or names one that's in neither of the other files. Run this in
example/valley:

    ../../out/street-ranges streets.csv addresses.csv --out ../../out/valley --limits limits.csv

Every farm is then in a range. The exception is a town house that's 45 m from its street:

    addresses                       15
      in ranges                     14
      exceptions                     1
        far_from_street              1
    segments                         2
      divided                        0
      pieces in all                  2
    ranges                           4
      numbers claimed               15
      nonexistent numbers            0
    position error          mean 39.6 m, 95% within 143.2 m, largest 143.2 m
      along the street      mean 13.6 m, 95% within 30.0 m, largest 30.0 m

The exit code is 1 for bad input, whose rows are listed, 2 for a wrong option or a file that can't
be read, and 3 for output that can't be written.

## Input
The files are UTF-8 CSV with headers, and other columns are ignored. Coordinates are metres on a
grid such as UTM, not degrees, with x to the east and y to the north. If a street's name is used in
several towns, give both files a `locality` column. A segment's `street` may be blank, as for a
ramp, and it's then written whole, with no numbers.

Names of streets and localities match whatever their case, and however many spaces are between their
words. I, İ, ı and i count as one letter, accents on Greek letters are ignored, and ’ counts as '.

The addresses may have `gate_x` and `gate_y` columns, for where a house's drive meets the road. Two
blank cells mean that there's no gate. A gate stands for its house in the segment, the side, the
limits and the errors. But one that's 1 m or less from its street takes its house's side, or has no
side if the house alone would go to another segment.

## Output
The `--out` folder has to be new or empty, and it gets all three files or none. They write a plain
number without leading zeros, so `007` is `7`, while `007A` stays as it is.

A row of **ranges.csv** is a piece: a `part` of a segment, from `start` to `end` metres along it.
Left and right are as seen along its `geometry`. A side's `first` number is placed at the start, its
`last` at the end, the others evenly between, and a lone number halfway. Its `pattern` is `odd`,
`even` or `all`. The limit of 1,000 nonexistent numbers in a row is counted in that pattern, so 1 to
2003 may have just two houses, but 1 to 2005 may not.

A row of **errors.csv** has the `x` and `y` that an address's range gives, and how far that is from
the house or gate in a straight line (`error`) and along the street (`error_along`).

A row of **exceptions.csv** has the house's own position and one of these reasons. If the input has
the gate columns, the row ends with them too.

| Reason | Meaning |
|-|-|
| `unknown_street` | No segment has the street's name. |
| `not_a_plain_number` | The number is one like 12-14, or one like 12A that isn't in a range. |
| `no_side` | The house is on the centre line, or straight ahead of its end, or its gate has no side. |
| `far_from_street` | The house or gate is beyond the setback limit, or the single allowed distance. |
| `no_range` | No range has its number, as for a lone house on a long segment. |
| `wrong_side` | The range with its number is across the street. |
| `wrong_place` | The range with its number is on another segment, or puts it too far away. |

A range can span up to three misplaced numbers in a row, which become exceptions, unless a range of
their own takes fewer rows. A building that one range would serve keeps it, and each such misplaced
flat costs it at most two more rows. If it has both odd and even flats, but two odd ends or two even
ones, that takes one more row.

## Known limits
**Some input can lead to the wrong place, so mend it first.**
- Segments meet only where they share a point, to the millimetre. If two miss each other at a turn
  that's sharper than a right angle, a house beyond the tip can get the wrong side, and nothing
  reports it. Snap such ends together.
- Apart from what's listed under Input, an accent, punctuation or a missing space makes a different
  name. So Rue Emile isn't Rue Émile, and St John's Road isn't St. John's Road. Such an address is
  an `unknown_street` exception, and a range on the street that was meant may still claim its
  number.
- A gate exactly at a junction gets its segment without regard to its house. Move it a little way
  along the right one.

**The fewest rows possible aren't promised.** In these cases every position is still right.
- A run of four or more misplaced odd numbers, or even ones, that's across the street or on another
  segment isn't spanned. The range is divided around it, and flats at one point, which no cut can
  part, may then all be exceptions.
- If a range only just serves a building, or its piece is shared with neighbours, a misplaced run
  can take a row or two more than two for each flat. About one in 3,000 made-up buildings did.
- A cut goes through both sides, so two buildings that face each other may not both get the piece
  that they need. That can cost one of them many flats, with or without a misplaced run.
- A building may lose its range if several runs make up over a quarter of its flats, or if its flats
  are in no order over more than 100 m of the street.
- Flats that no cut can part have one range. If their numbers have a gap of over 1,000, those on one
  side of it are exceptions.

**The handling of files has these limits.**
- An empty `--out` folder is replaced, not filled. It keeps the read, write and search permissions
  that the umask allows, and its owner gets all three. It doesn't keep its own group, ACL, or setgid
  or sticky bit. With a umask of 022, mode 700 stays 700, 775 becomes 755, and 2770 becomes 750.
- An empty `--out` folder is refused, with exit code 3, if it's given as `.` or through a link.
- A file's list of bad rows ends at a broken quote.

**Some input is slow.** Time grows with the square of the houses on one street. A street is searched
twice, which takes about three times as long, if its flats lose their range, its houses crowd at a
hairpin bend, or they're numbered at random. A `--max-error` that few houses can meet, such as 1 m
with a setback limit, takes about four times as long. These times are for made-up input at the
default limits, and they depend on the machine:

| Input | Time |
|-|-|
| The region of test/region.py, at two million addresses on 16,000 streets, with 4% of them made to be exceptions | 40 to 120 s, in about 560 MB |
| 20,000 houses on a single segment | up to 30 s |
| 20,000 flats on a single segment, with 2,000 misplaced runs | up to 45 s |
| One street whose numbers change sides at random | about 0.5 s for each 1,000 houses |
| Half a million unnamed segments, and no addresses | about 1 s |

## Working on it
src/main.stet is the command, and src/input reads the files. src/plan.stet condenses one street, and
src/search.stet lists the steps that choose its ranges. NOTES.md has the remaining rules.

`stet prove` checks the claims, and `stet test --scripts` runs the tests, which are grouped by
subject and share the helpers in src/testing. The audit and the surveyor there, src/tangles.tests
and test/region.py have geometry and rules of their own, so never merge them with the program's.

No test depends on the clock. After a change to the search, compare the two builds' times and
answers with `bench/compare.py OLD NEW`. Don't go by a count of instructions, which can fall while
the time rises.
