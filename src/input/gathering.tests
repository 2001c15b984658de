import random { Rng }

// Each list has the ways to write one letter. Some differ from another's only by an accent.
const letters: List<List<Text>> = [
  ["i", "I", "ı", "İ", "I\u{307}", "i\u{307}"],
  ["î", "Î", "ı\u{302}"],
  ["ï", "Ï"],
  ["e", "E"],
  ["é", "É", "e\u{301}"],
  ["z", "Z"],
  ["ż", "Ż", "z\u{307}"],
  ["ş", "Ş"],
  ["и", "И"],
  ["й", "Й"],
  ["α", "Α", "ά", "Ά", "α\u{301}", "ἀ", "ᾶ", "Ἅ"],
  ["ι", "Ι", "ί", "Ί", "ϊ", "Ϊ", "ΐ"],
  ["υ", "Υ", "ύ", "ϋ", "Ϋ", "ΰ"],
  ["σ", "ς", "Σ"],
  ["'", "’"],
  ["‘"],
  ["-"],
  ["."],
]

// Generated names are made of these indexes into `letters`.
type Letter = Int where 0 <= it < 18

fn spelled(name: [Letter], edit rng: Rng) -> Text {
  name.map(letter => letters[letter][rng.below(letters[letter].size)]).join("")
}

test "two names are the same just when they have the same letters, however those are written" (
  before: List<Letter>,
  after: List<Letter>,
  seed: u64,
) {
  var rng = random.new(seed)
  for one in 0..letters.size {
    for other in 0..letters.size {
      name = spelled(before + [Letter(one)] + after, edit rng)
      other_name = spelled(before + [Letter(other)] + after, edit rng)
      expect (name_key(name) == name_key(other_name)) == (one == other)
    }
  }
}

test "in every alphabet, a name is the same in capitals and in small letters" {
  for code in 0..0x20000 {
    letter = Char.of(u32(code)) else continue
    if unicode.upper("{letter}") == unicode.lower("{letter}") { continue }
    name = "{letter}a{letter} {letter}"
    for other in [unicode.upper(name), unicode.lower(name), unicode.nfd(name)] {
      expect (name, name_key(other)) == (name, name_key(name))
    }
  }
}
