# Notes

## Rules that must always hold
1. Every real address resolves to exactly one range or exception.
2. An address, or its gate, is only ever attached to a segment of its own named street, even when
   another street is closer.
3. A range never sends me to the wrong segment or side, or beyond the limits of the address's own
   locality, judged at its gate if it has one. One locality's limits never change another's rows.
4. Two ranges on the same street never claim the same number.
5. No range claims more than 1,000 nonexistent numbers in a row.
6. A misplaced flat, or two or three in a row, doesn't cost the rest of its building their range.
7. Every segment that I give, named or not, is in ranges.csv from end to end, exactly once.
8. The reported errors and counts of nonexistent numbers are those of the ranges that were written.
9. A plain number is spelled the same way in all three files.
10. A name in capitals is the same street or locality as in small letters.
11. Only `--drop-letters` can put a lettered address in a range, and it changes no other row.
12. I never get one run's ranges with another run's exceptions, or half of a file.

## Other rules
These are the ones that neither SPEC.md nor README.md gives.

### Reading the input
- Any bad row stops the run, and so do a repeated segment id and a segment with no length. So does
  one longer than a billion kilometres, which can't be measured in millimetres. An address with a
  blank street is a bad row.
- A row that repeats an address with the same position and gate is left out, and counted. The same
  address at two positions, with two gates, or with a gate on just one row is bad input, since no
  one answer would be right for both.
- Coordinates are rounded to the millimetre. A map near 0 0 where most segments are shorter than a
  metre is taken to be in degrees, and is refused.
- A limits file needs all three columns. Its blank locality isn't a default for the others, and is a
  bad row if every street and address has a locality.
- A locality is in an input file if any row has it, even an unnamed segment or a bad row. The bad
  rows of all three files are listed together, but no locality is called unknown while a street's or
  an address's row can't be split into its columns.

### Names and numbers
- "St" isn't "Street". Output uses a street's first spelling, and the streets file is read first.
- Every mark on a Greek letter in a name counts as an accent, so the old breathings are ignored too.
  An iota under a letter is an iota after it, as in capitals.
- 007 is the same address as 7, and 12a as 12A, but 12İ isn't 12I. 12A, 12 A and 012A are three
  addresses, with or without `--drop-letters`. A number above 999,999,999 isn't a plain number.
- An address's first row decides how a number that isn't plain is written, and whether it's
  lettered. The space in 12 A can't be two spaces, a tab or a no-break space.
- 12A can be in a range while 12 is an exception.

### Segments, sides and distances
- A house that's equally near two stretches of its street, as it is outside a bend or a junction,
  takes its segment and side from the one that it's more squarely beside. If that's a tie too, as at
  a straight junction or where a line doubles back on itself exactly, the first in the file wins.
- A gate that takes its house's side does so even if the house is nearest to the other arm of a
  hairpin.
- Sides are those of the segment as it was read. A cut is rounded to the millimetre, so a house that
  close to the centre line may seem to be across it from the piece that's written.
- A house beyond the end of its street is set back by its distance from that end.
- The nanometre that's allowed along the street applies with a setback limit, or to a gate on the
  centre line.
- A house that's the least bit beyond `--max-setback` is `far_from_street`. Against the single
  allowed distance, its setback is rounded down. So a house 50.000000001 m back can be `no_range` by
  default, and `far_from_street` with `--max-setback 50`.

### Choosing ranges
- A range begins and ends at real addresses.
- Two odd ends mean odd numbers, two even ends mean even numbers, and one of each means every
  number. So a side numbered 1, 2, 3, 4, 5 takes one more row, since 1 to 5 would mean 1, 3, 5.
- An exception's number is real, so it ends a stretch of nonexistent numbers in a range that has it.
- The search aims for the fewest rows (pieces and exceptions together), then the fewest exceptions,
  then the fewest nonexistent numbers, and then the smallest error along the street.
- A misplaced run is among flats if the numbers on either side of it are within 5 m along the
  street. Among other houses, it's spanned if they're evenly spaced around it, and that's better by
  the search's aims.
- A building shows by its flats: houses that are within 5 m, along their side of the street, of one
  of the 32 numbers before or after them. Addresses that share a gate count as flats.
- A street is searched a second time if two flats within 100 m are exceptions or cut off from the
  rest. That result is kept only if it saves a row. Misplaced flats have no say in it, so one that's
  in a range may be beyond the end of its piece.

### The output
- A locality's unnamed segments come together in the file's order, where a street that began on the
  first one's row would come, and spell the locality as that row does.
- The summary's errors are only those of the addresses in ranges.
