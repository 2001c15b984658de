import random { Rng }
import server/scenarios { write_file }
import ../testing/command { limits_header, short_lane, summary_of, with_tool, written_rows }

// Each list has the ways to write one letter. Some differ from another's only by an accent.
const letters: List<List<Text>> = [
  ["i", "I", "ı", "İ", "I\u{307}", "i\u{307}"],
  ["î", "Î", "ı\u{302}"],
  ["ï", "Ï"],
  ["e", "E"],
  ["é", "É", "e\u{301}"],
  ["z", "Z"],
  ["ż", "Ż", "z\u{307}"],
  ["ş", "Ş"],
  ["и", "И"],
  ["й", "Й"],
  ["α", "Α", "ά", "Ά", "α\u{301}", "ἀ", "ᾶ", "Ἅ"],
  ["ι", "Ι", "ί", "Ί", "ϊ", "Ϊ", "ΐ"],
  ["υ", "Υ", "ύ", "ϋ", "Ϋ", "ΰ"],
  ["σ", "ς", "Σ"],
  ["'", "’"],
  ["‘"],
  ["-"],
  ["."],
]

// Generated names are made of these indexes into `letters`.
type Letter = Int where 0 <= it < 18

fn spelled(name: [Letter], edit rng: Rng) -> Text {
  name.map(letter => letters[letter][rng.below(letters[letter].size)]).join("")
}

test "two names are the same just when they have the same letters, however those are written" (
  before: List<Letter>,
  after: List<Letter>,
  seed: u64,
) {
  var rng = random.new(seed)
  for one in 0..letters.size {
    for other in 0..letters.size {
      name = spelled(before + [Letter(one)] + after, edit rng)
      other_name = spelled(before + [Letter(other)] + after, edit rng)
      expect (name_key(name) == name_key(other_name)) == (one == other)
    }
  }
}

test "in every alphabet, a name is the same in capitals and in small letters" {
  for code in 0..0x20000 {
    letter = Char.of(u32(code)) else continue
    if unicode.upper("{letter}") == unicode.lower("{letter}") { continue }
    name = "{letter}a{letter} {letter}"
    for other in [unicode.upper(name), unicode.lower(name), unicode.nfd(name)] {
      expect (name, name_key(other)) == (name, name_key(name))
    }
  }
}

test "a name in Turkish or Greek capitals, or with a curly apostrophe, is the same street"
    with scenarios {
  (name, other) = each(
    ("Işık Sokak", "IŞIK SOKAK"),
    ("İnönü Caddesi", "İNÖNÜ CADDESİ"),
    ("Οδός Αθηνάς", "ΟΔΟΣ ΑΘΗΝΑΣ"),
    ("St. John's Road", "St. John’s Road"),
  )
  houses = "street,number,x,y\n{name},1,1000,1010\n{name},5,1040,1010\n{other},3,1020,990\n"
  with_tool(() => {
    expect summary_of(short_lane.replace("Mill Lane", name), houses).has("nonexistent numbers 0")
    expect written_rows("out/exceptions.csv") == [",{name},3,1020,990,a,20,right,wrong_side"]
  })
}

test "a locality matches its capitals in all three files, but 12I and 12İ are two houses"
    with scenarios {
  lane = "id,locality,street,geometry\na,Diyarbakır,Rue Émile,\"LINESTRING (1000 1000, 1040 1000)\""
  houses = """
    locality,street,number,x,y
    DİYARBAKIR,RUE ÉMILE,1,1000,1080
    DİYARBAKIR,Rue Émile,3,1040,1080
    DİYARBAKIR,RUE EMILE,7,1020,1010
    DİYARBAKIR,RueÉmile,9,1020,1010
    DİYARBAKIR,Rue Émile,12I,1010,990
    DİYARBAKIR,Rue Émile,12İ,1030,990
    """
  with_tool(() => {
    write_file("limits.csv", limits_header + "DIYARBAKIR,,100\n")
    expect summary_of(lane, houses, "--limits limits.csv").has("in ranges 2")
    expect written_rows("out/exceptions.csv") == [
      "Diyarbakır,Rue Émile,12I,1010,990,a,10,right,not_a_plain_number",
      "Diyarbakır,Rue Émile,12İ,1030,990,a,30,right,not_a_plain_number",
      "DİYARBAKIR,RUE EMILE,7,1020,1010,,,,unknown_street",
      "DİYARBAKIR,RueÉmile,9,1020,1010,,,,unknown_street",
    ]
  })
}
