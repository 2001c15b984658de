# Notes

## Open questions
None.

## Rules that must always hold
1. Every real address resolves to exactly one range or exception.
2. A range never sends me to the wrong segment or side, or beyond the limits of the address's own
   locality, judged at its gate if it has one.
3. Two ranges on the same street never claim the same number.
4. A corner house stays with its named street, even when another street is closer.
5. The reported errors and counts of nonexistent numbers are those of the ranges that were written.
6. I never get one run's ranges with another run's exceptions, or half of a file.
7. Every segment that I give, named or not, is in ranges.csv from end to end, exactly once.
8. An address, or its gate, is only ever attached to a segment of its own named street.
9. A plain number is spelled the same way in all three files.
10. One locality's limits never change another locality's rows.
11. With no gate columns, `--max-setback`, `--limits` or `--drop-letters`, only the single allowed
    distance decides the files and the summary, and exceptions.csv has no gate columns.
12. ranges.csv, and every row of an address that isn't lettered, are the same with `--drop-letters`
    as without it.
13. Without `--drop-letters`, every lettered address is an exception.
14. A name in capitals is the same street or locality as in small letters.
15. A misplaced flat, or two or three in a row, doesn't cost the rest of its building their range.
16. No range claims more than 1,000 nonexistent numbers in a row.

## Other rules
- The routing system looks for an exception first, so a range may span an exception's number.
- With `--drop-letters`, it's taken to look for 12 in the ranges alone if 12A has no exception. So
  12A can be in a range while 12 is an exception, or doesn't exist.
- It places a range's numbers evenly from end to end, and a lone number halfway.
- It takes the pattern from a range's two ends: two odd ends mean odd numbers, two even ends mean
  even numbers, and one of each means every number. So a side numbered 1, 2, 3, 4, 5 takes one more
  row, since 1 to 5 would mean 1, 3, 5. So does a building from 101 to 1005.
- With no setback limit, one allowed distance is measured to the house itself, or to its gate.
- With a setback limit, `--max-error` only holds along the street. A house beyond the end of its
  street is set back by its distance from that end. Exactly at either limit is within it.
- A gate that's 1 m or less from its street takes its house's side, if the house is nearest to the
  same segment, and otherwise has none. That holds even if the house is nearest to the other arm of
  a hairpin.
- With a setback limit, or for a gate on the centre line, a nanometre beyond the limit along the
  street counts as at it.
- Addresses that share a gate count as flats.
- A limits file needs all three columns. Its blank locality isn't a default for the others, and is a
  bad row if every street and address has a locality.
- A locality is in an input file if any row has it, even an unnamed segment or a bad row. The bad
  rows of all three files are listed together, but no locality is called unknown while a street's or
  an address's row can't be split into its columns.
- Segments meet only where they share a point, to the millimetre. Ends that are only close aren't
  joined.
- A segment whose street is blank is written whole, with no numbers. A locality's unnamed segments
  come together in the file's order, where a street that began on the first one's row would come,
  and spell the locality as that row does. An address with a blank street is a bad row.
- "St" isn't "Street". Output uses a street's first spelling, and the streets file is read first.
- Every mark on a Greek letter in a name counts as an accent, so the old breathings are ignored too.
  An iota under a letter is an iota after it, as in capitals.
- 007 is the number 7, and is written as 7. A number that isn't plain is written as its first row
  spells it, and 12a is 12A, but 12İ isn't 12I. A number above 999,999,999 isn't a plain number.
- A lettered number is a plain number, perhaps one ordinary space, and one letter from A to Z in
  either case. Two spaces, a tab or a no-break space won't do. An address's first row decides.
- 12A, 12 A and 012A are three addresses, with or without `--drop-letters`.
- A lettered address that no range serves keeps the reason `not_a_plain_number`, or
  `unknown_street`, whatever is wrong with the range.
- A row that repeats an address with the same position and gate is left out, and counted. The same
  address at two positions, with two gates, or with a gate on just one row is bad input, since no
  one answer would be right for both.
- Any bad row stops the run, and so do a repeated segment id and a segment with no length. So does
  one longer than a billion kilometres, which can't be measured in millimetres.
- Coordinates are rounded to the millimetre. A map near 0 0 where most segments are shorter than a
  metre is taken to be in degrees, and is refused.
- A house that's equally near two stretches of its street, as it is outside a bend or a junction,
  takes its segment and side from the one that it's more squarely beside. If that's a tie too, as at
  a straight junction or where a line doubles back on itself exactly, the first in the file wins.
- Sides are those of the segment as it was read. A cut is rounded to the millimetre, so a house that
  close to the centre line may seem to be across it from the piece that's written.
- The single allowed distance also holds along the street, so a hairpin's other arm won't do.
- A range begins and ends at real addresses. A cut goes through both sides of the street.
- The search aims for the fewest rows (pieces and exceptions together), then the fewest exceptions,
  then the fewest nonexistent numbers, and then the smallest error along the street.
- A building shows by its flats: houses that are within 5 m, along their side of the street, of one
  of the 32 numbers before or after them. If two within 100 m are exceptions or cut off from the
  rest, the street is searched again with more care. That result is kept only if it saves a row.
- Misplaced flats have no say in the second search, so one that's in a range may be beyond the end
  of its piece.
- Flats at one point are never parted by a cut. Their range spans two or three misplaced numbers in
  a row, which become exceptions, unless a range of their own takes fewer rows. The numbers on
  either side of a run count as flats if they're within 5 m along the street.
- Among other houses, such a run is spanned if they're evenly spaced around it, and that's better by
  the search's aims.
- An exception's number is real, so it ends a stretch of nonexistent numbers in a range that has it.
- 12 counts as nonexistent if there's only a 12A, even one that's in a range.
- The summary's errors are of the addresses in ranges. Exceptions keep their own positions.
