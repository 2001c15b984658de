# Reviews

## 2027-01-09, at 24095da
Three bugs: two in how well flats are condensed, and one in matching names. A smaller fourth is in
`--out`. I found nothing wrong in `--drop-letters`.

### What I tried
- An auditor of my own, with exact geometry, on 30,000 generated streets and 1.1 million addresses.
  They had loops, hairpins, gates, lettered numbers and limits from 5 cm to 300 m. Every address had
  one row, no number was claimed twice, every range led to the right place with the reported errors,
  and `--drop-letters` changed no range or plain number's row.
- 21,000 streets of flats or houses, each with and without one or two misplaced runs.
- Odd numbers, names, coordinates and limits; a byte-order mark, CR LF, broken quotes, empty files
  and one cut short; pipes, links, two runs at once, and a write that fails partway.
- Two million evenly spaced addresses, a road of 2,000 segments, and thousands of houses numbered at
  random. None took more than 6 seconds.

### Bugs, worst first
The first two use one segment, `a,Mill Lane,"LINESTRING (1000 1000, 1040 1000)"`, and no options.
Every position that they write is right. README.md doesn't promise the fewest rows, but these take
ten times too many or more, for an ordinary building whose flats each have their own point.

**1. Flats that aren't at exactly one point lose much of their range if the lowest and highest
numbers are both odd.**
- Input: ten floors of five flats, 101 to 105, 201 to 205, and so on up to 1001 to 1005. On every
  floor, door d is at x = 1011 + 3d, y = 1010.
- Right: the range 101 to 1004 and one exception, 1005. NOTES.md says that such a side "takes one
  more row". Without flat 1005 there are no exceptions, and with all 50 at 1020 1010 there's one.
- Got: the range 101 to 1005, odd, and all 20 even flats as `no_range` exceptions.
- It also happens within a metre. With flats 1 to 99 at x = 1020 + (37n mod 100) / 100, y = 1010, I
  got the range 73 to 8 and 33 exceptions. Flats 1 to 98 or 1 to 100 have none.

**2. One misplaced number, the second or the last but one, costs such flats much of their range.**
- Input: flats 1 to 100 at x = 1020 + (37n mod 100) / 100, y = 1010, but with 2 across the street,
  at y = 990.
- Right: one exception. README.md says that a range can span up to three misplaced numbers, and
  NOTES.md counts numbers within 5 m as flats. There's just one when 3, 4 or 50 is the misplaced
  number, or when the flats are all at one point.
- Got: the ranges 100 to 27 and 2 to 2, and 25 `no_range` exceptions. With 99 misplaced instead,
  there are 33, and with 2 and 4 there are 24.

**3. A Turkish name doesn't match its own capitals.**
- Input: the segment `a,Işık Sokak,"LINESTRING (0 0, 40 0)"`, and the addresses `Işık Sokak,1,0,10`,
  `Işık Sokak,5,40,10` and `IŞIK SOKAK,3,20,-10`.
- Right: 3 is on that street, as a `wrong_side` exception, and no number is nonexistent. NOTES.md
  says that "names match whatever their case", and `HAUPTSTRASSE` does match `Hauptstraße`.
- Got: 3 is `unknown_street`, under the other spelling. The range 1 to 5 counts it as nonexistent,
  and sends it across the street. `İNÖNÜ CADDESİ` doesn't match `İnönü Caddesi` either. If the
  streets file has both spellings, they're two streets, and ranges on both can claim one number.

**4. An empty folder is refused if it's given as `.` or through a link.**
- Input: `--out .` in an empty folder, or `--out link` where that's a link to one.
- Right: the three files, since README.md says that the folder "has to be new or empty".
- Got: exit code 3 once the work is done, with "the path or the operation is invalid" or "it already
  exists". Nothing is lost. The folder's full path works.

### For the owner to decide
- **Ends that nearly meet can give the wrong side, with no warning,** as README.md says. With the
  segments `1000 1000, 1040 1000` and `1039.99 1000.01, 1000 1020`, a house at 1050 1002 gets a range
  on the inside of the turn. Snapped together, they put it on the outside. Should such ends be
  reported?
- **Four misplaced numbers in a row cost flats their range,** as README.md says. With the odd flats
  1 to 99 at one point, and 49 to 55 across the street, the four get the range and the other 46 are
  exceptions. Is three still the right limit?
- **4A, 4 A and 04A are three addresses,** as NOTES.md says. So one house that's entered as 4A on the
  right and as 4 A on the left isn't refused. With `--drop-letters`, 4A is in a range and 4 A is an
  exception, so the side depends on how the number is typed. Should they count as one?
- **A lettered address across the street from its range stays an exception.** That's the open
  question in NOTES.md, and the program does as it says there.
- **An empty `--out` folder is replaced, not filled.** One that a group shared, with mode 2775, came
  back as 755, and a shell that was in it saw no files. Should README.md say so?

## 2027-01-09, a second look, at 54d940a
Three more bugs, all in how well flats are condensed when a number is misplaced along its own side
of the street. I found no range that misdirects anyone, no lost data and no panic. The code hasn't
changed since the review above, so its bugs are still open.

### What I tried
- Layouts with known answers: terraces, numbers that go up one side and down the other, rings, a
  turning circle, long buildings, and flats at a bend, at a junction or past the street's end.
- 4,000 generated streets, each also with its lines reversed, its numbers reversed and larger
  limits. None took more than two extra rows.
- 12,000 streets with up to six scattered mistakes. Then I moved one or two flats along the street
  in small steps, which found the bugs.
- 2,480 exact T junctions, whose sides README.md calls only tested. All were right.
- 25,000 tangles with legs from 1 mm to 100,000 km and more, at the edges of the map, the numbers
  and the limits. Every address had one row, and no number was claimed twice.
- Lone CRs, Latin-1, line breaks in cells, a repeated header, files with no rows, other kinds of
  WKT, addresses in degrees, a full or closed standard output, and signals during the search.
- Towers and villages of 2,000 numbered at random, 20,000 houses with up to 30% misplaced, and
  100,000 segments with one name. The last was the slowest that I timed, at 34 seconds.

### Bugs, worst first
All three use one segment, `a,Mill Lane,"LINESTRING (1000 1000, 1400 1000)"`, and no options. Every
position that they write is right. As above, I count ten times too many exceptions as a fault.

**1. Two misplaced numbers in a row cost flats at one point over half of their range, if one is far
away and the other is near.**
- Input: the odd flats 1 to 99 at 1200 1010, but with 49 at 1320 1010 and 51 at 1240 1010.
- Right: the range 1 to 99 on a short piece at the flats, and at most two exceptions. NOTES.md says
  that their range "spans two or three misplaced numbers in a row, which become exceptions, unless a
  range of their own takes fewer rows". That's what I get with 51 at x = 1251 or 1320.
- Got: the range 99 to 1, stretched from 199.9 to 320.1 m, and 28 `wrong_place` exceptions. It's the
  same with 51 at x = 1210 or 1250.

**2. One misplaced flat costs a building that's numbered by floor all of its odd or even flats.**
- Input: ten floors of six flats, 101 to 106, and so on up to 1001 to 1006. On every floor, door d
  is at x = 1185 + 5d, y = 1010. But 702 is at 1350 1010.
- Right: the range 101 to 1006 and one exception, since README.md says that a range can span a
  misplaced number. That's what I get if 703 is there instead, or if 702 is at 1350 990. With no
  misplaced flat there are no exceptions, so this isn't the first bug of the review above.
- Got: the ranges 101 to 1005, odd, and 702 to 702, and the other 29 even flats as `no_range`
  exceptions. Of the 60 flats, 32 cause ten or more exceptions when they're the one that's moved:
  doors 1, 2, 5 and 6 of floors 2 to 9.

**3. One number that's misplaced by a little less than `--max-error` does the same kind of harm to
flats that stand well back.**
- Input: flats 1 to 100 at 1200 1040, but with 50 at 1245 1040.
- Right: the range 1 to 100 on a short piece at the flats, and one exception, 50. That's what I get
  when 50 is farther off, at x = 1251.
- Got: the range 100 to 1, stretched from 199.9 to 245.1 m, and 34 `wrong_place` exceptions. There
  are 15 with 50 at x = 1235, and 40 at x = 1250. Flats that are only 10 m back get 14 with
  `--max-error 20`, if 50 is 20 m along from them.

### For the owner to decide
- **One mistyped number can make a range claim thousands that don't exist.** On a 40 m segment, the
  houses 1, 3, 5, 7 and 9 and a last one entered as 90210 get the range 1 to 90210, with 90,204
  nonexistent numbers. One exception would leave none, but NOTES.md puts the fewest rows first. The
  count is reported. Should there be a limit on what one saved row may cost?
- **Names that most people would call the same don't match.** Like the Turkish ones above, each
  becomes `unknown_street`, and a range can then send its number across the street. I saw it with
  `ΟΔΟΣ ΑΘΗΝΑΣ` for `Οδός Αθηνάς`, since Greek capitals drop their accents, and with `St.John's Road`
  or a curly apostrophe for `St. John's Road`. A test shows that accents and missing spaces are meant
  to count, but NOTES.md says that names match "whatever their case and spacing". Which should hold?
