# Reviews

## 2027-01-09, at 24095da
Three bugs: two in how well flats are condensed, and one in matching names. A smaller fourth is in
`--out`. I found nothing wrong in `--drop-letters`.

### What I tried
- An auditor of my own, with exact geometry, on 30,000 generated streets and 1.1 million addresses.
  They had loops, hairpins, gates, lettered numbers and limits from 5 cm to 300 m. Every address had
  one row, no number was claimed twice, every range led to the right place with the reported errors,
  and `--drop-letters` changed no range or plain number's row.
- 21,000 streets of flats or houses, each with and without one or two misplaced runs.
- Odd numbers, names, coordinates and limits; a byte-order mark, CR LF, broken quotes, empty files
  and one cut short; pipes, links, two runs at once, and a write that fails partway.
- Two million evenly spaced addresses, a road of 2,000 segments, and thousands of houses numbered at
  random. None took more than 6 seconds.

### Bugs, worst first
The first two use one segment, `a,Mill Lane,"LINESTRING (1000 1000, 1040 1000)"`, and no options.
Every position that they write is right. README.md doesn't promise the fewest rows, but these take
ten times too many or more, for an ordinary building whose flats each have their own point.

**1. Flats that aren't at exactly one point lose much of their range if the lowest and highest
numbers are both odd.**
- Input: ten floors of five flats, 101 to 105, 201 to 205, and so on up to 1001 to 1005. On every
  floor, door d is at x = 1011 + 3d, y = 1010.
- Right: the range 101 to 1004 and one exception, 1005. NOTES.md says that such a side "takes one
  more row". Without flat 1005 there are no exceptions, and with all 50 at 1020 1010 there's one.
- Got: the range 101 to 1005, odd, and all 20 even flats as `no_range` exceptions.
- It also happens within a metre. With flats 1 to 99 at x = 1020 + (37n mod 100) / 100, y = 1010, I
  got the range 73 to 8 and 33 exceptions. Flats 1 to 98 or 1 to 100 have none.

**2. One misplaced number, the second or the last but one, costs such flats much of their range.**
- Input: flats 1 to 100 at x = 1020 + (37n mod 100) / 100, y = 1010, but with 2 across the street,
  at y = 990.
- Right: one exception. README.md says that a range can span up to three misplaced numbers, and
  NOTES.md counts numbers within 5 m as flats. There's just one when 3, 4 or 50 is the misplaced
  number, or when the flats are all at one point.
- Got: the ranges 100 to 27 and 2 to 2, and 25 `no_range` exceptions. With 99 misplaced instead,
  there are 33, and with 2 and 4 there are 24.

**3. A Turkish name doesn't match its own capitals.**
- Input: the segment `a,Işık Sokak,"LINESTRING (0 0, 40 0)"`, and the addresses `Işık Sokak,1,0,10`,
  `Işık Sokak,5,40,10` and `IŞIK SOKAK,3,20,-10`.
- Right: 3 is on that street, as a `wrong_side` exception, and no number is nonexistent. NOTES.md
  says that "names match whatever their case", and `HAUPTSTRASSE` does match `Hauptstraße`.
- Got: 3 is `unknown_street`, under the other spelling. The range 1 to 5 counts it as nonexistent,
  and sends it across the street. `İNÖNÜ CADDESİ` doesn't match `İnönü Caddesi` either. If the
  streets file has both spellings, they're two streets, and ranges on both can claim one number.

**4. An empty folder is refused if it's given as `.` or through a link.**
- Input: `--out .` in an empty folder, or `--out link` where that's a link to one.
- Right: the three files, since README.md says that the folder "has to be new or empty".
- Got: exit code 3 once the work is done, with "the path or the operation is invalid" or "it already
  exists". Nothing is lost. The folder's full path works.

### For the owner to decide
- **Ends that nearly meet can give the wrong side, with no warning,** as README.md says. With the
  segments `1000 1000, 1040 1000` and `1039.99 1000.01, 1000 1020`, a house at 1050 1002 gets a range
  on the inside of the turn. Snapped together, they put it on the outside. Should such ends be
  reported?
- **Four misplaced numbers in a row cost flats their range,** as README.md says. With the odd flats
  1 to 99 at one point, and 49 to 55 across the street, the four get the range and the other 46 are
  exceptions. Is three still the right limit?
- **4A, 4 A and 04A are three addresses,** as NOTES.md says. So one house that's entered as 4A on the
  right and as 4 A on the left isn't refused. With `--drop-letters`, 4A is in a range and 4 A is an
  exception, so the side depends on how the number is typed. Should they count as one?
- **A lettered address across the street from its range stays an exception.** That's the open
  question in NOTES.md, and the program does as it says there.
- **An empty `--out` folder is replaced, not filled.** One that a group shared, with mode 2775, came
  back as 755, and a shell that was in it saw no files. Should README.md say so?
