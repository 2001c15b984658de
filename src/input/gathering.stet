// Files each row under the street that it names.
import unicode
import ../numbering { Number }
import ../street { Address, Segment, Street }
import ./registry { Registry }
import ./rows { AddressRow, SegmentRow, StreetName }

// The address is already on that line, and the rows differ. No one answer would be right for both,
// and only the registry knows which is true.
pub data Conflict { label: Text, street: Text, line: Int, difference: Difference }

pub table Difference | phrase: Str {
  position           | "is in another place"
  gate               | "doesn't have the same gate"
}

// `street` is none for a locality's unnamed segments.
data StreetKey { locality: Text, street: Text? }

type HouseKey = plain(Number) | other(Text)
data FirstSeen { line: Int, index: Size }

// Labels are the same if they differ only in case, spacing or how an accent is encoded.
fn label_key(label: Str) -> Text { unicode.name_key(unicode.words(label).list().join(" ")) }

// Names match as labels do, and also across what Turkish and Greek change in their capitals. So I,
// İ, ı and i are one letter, and Greek letters have no accents. A curly apostrophe is a plain one.
pub fn name_key(name: Str) -> Text {
  folded = label_key(name)
  if folded.is_ascii() { return folded }

  var key = "", letter: Char = ' '
  for char in unicode.nfd(folded).chars {
    if unicode.category(char) is not :nonspacing_mark {
      letter = if char == 'ı' { 'i' } else if char == '’' { '\'' } else { char }
      key.push_char(letter)
    } else if not is_ignored_accent(char, letter) {
      key.push_char(char)
    }
  }

  key
}

fn is_ignored_accent(accent: Char, letter: Char) -> Bool {
  is_dot_above = accent == '\u{307}'
  (letter == 'i' and is_dot_above) or unicode.script(letter) is :greek
}

// The keys are never none. They're optional so that a claim needn't show that `name_key` returns.
fn street_key(locality: Str, street: Str) -> StreetKey? {
  claim result is some(key) and (key.street is none) == street.is_empty()

  StreetKey {
    locality: name_key(locality),
    street: if street.is_empty() { none } else { some(name_key(street)) },
  }
}

fn house_key(address: Address) -> HouseKey? {
  claim every number: Number { (result == :plain(number)) == (address.number == number) }

  if address.number is some(number) { :plain(number) } else { :other(label_key(address.label)) }
}

pub type Gatherer {
  pub readonly streets: List<Street> = [],
  pub readonly repeats: Int = 0,
  indexes: Map<StreetKey, Size> = Map(),
  seen: Map<(Size, HouseKey), FirstSeen> = Map(),
}
  // `indexes` has every street under its own name, and nothing else.
  claim every index, street in @streets {
    street_key(street.locality, street.name) is some(key) and @indexes.get(key) == index
  }
  claim every key, index in @indexes {
    index < @streets.size and street_key(@streets[index].locality, @streets[index].name) == key
  }
  // `seen` has every address under its own street and number, and nothing else.
  claim every own, street in @streets {
    every index, address in street.addresses {
      house_key(address) is some(key)
        and @seen.get((own, key)) is some(first)
        and first.index == index
    }
  }
  claim every key, first in @seen {
    key.0 < @streets.size
      and first.index < @streets[key.0].addresses.size
      and house_key(@streets[key.0].addresses[first.index]) == key.1
  }
  claim has_no_unnamed_address(@streets)

pub fn Gatherer.new() -> Gatherer { Gatherer {} }

pub spec fn is_named(street: Street, name: StreetName) -> Bool {
  street_key(name.locality, name.street) is some(key)
    and street_key(street.locality, street.name) == key
}

pub spec fn is_same_house(one: Address, other: Address) -> Bool {
  house_key(one) is some(key) and house_key(other) == key
}

spec fn is_same_place(one: Address, other: Address) -> Bool {
  one.position == other.position and one.gate == other.gate
}

fn Gatherer.street_index(edit self, name: StreetName) -> Size {
  claim result < @streets.size and is_named(@streets[result], name)
  claim identical(@streets, old @streets)
    or identical(@streets, old @streets + [Street { locality: name.locality, name: name.street }])
  claim @repeats == old @repeats

  key = street_key(name.locality, name.street) else panic("every name has a key")
  if @indexes.get(key) is some(index) { return index }

  index = @streets.size
  @indexes[key] = index
  @streets.push(Street { locality: name.locality, name: name.street })
  index
}

pub fn Gatherer.add_segment(edit self, take row: SegmentRow) {
  claim has_segment(@streets, old row) and keeps_rows(old @streets, @streets)
  claim segment_count(@streets) == segment_count(old @streets) + 1
  claim address_count(@streets) == address_count(old @streets) and @repeats == old @repeats

  street = @street_index(row.name)
  @streets[street].segments.push(take row.segment)
}

// Leaves out a row that repeats an address with the same position and gate, and counts it.
pub fn Gatherer.add_address(edit self, take row: AddressRow) {
  claim keeps_rows(old @streets, @streets)
  claim if succeeds { has_address(@streets, old row) }
  claim every other: AddressRow {
    if has_address(@streets, other) {
      has_address(old @streets, other) or is_same_row(other, old row)
    }
  }

  claim fails == any street in old @streets {
    is_named(street, old row.name) and any address in street.addresses {
      is_same_house(address, old row.address) and not is_same_place(address, old row.address)
    }
  }

  claim segment_count(@streets) == segment_count(old @streets)
  claim address_count(@streets) + @repeats
    == address_count(old @streets) + old @repeats + Int(succeeds)

  street = @street_index(row.name)
  key = (street, house_key(row.address) else panic("every house has a key"))
  if @seen.get(key) is some(first) {
    if difference_between(@streets[street].addresses[first.index], row.address)
        is some(difference) {
      name = @streets[street].name
      fail Conflict { label: row.address.label, street: name, line: first.line, difference }
    }

    @repeats += 1
    return
  }

  @seen[key] = FirstSeen { line: row.line, index: @streets[street].addresses.size }
  @streets[street].addresses.push(take row.address)
}

fn difference_between(one: Address, other: Address) -> Difference? {
  if one.position != other.position {
    :position
  } else if one.gate != other.gate {
    :gate
  } else {
    none
  }
}

pub fn Gatherer.into_registry(take self, has_gate_columns: Bool) -> Registry {
  claim identical(result.streets, old @streets) and result.repeats == old @repeats
  claim are_distinct(result.streets) and has_no_unnamed_address(result.streets)

  Gatherer { streets, repeats, .. } = take self
  Registry { streets, repeats, has_gate_columns }
}

pub spec fn has_segment(streets: [Street], row: SegmentRow) -> Bool {
  any street in streets {
    is_named(street, row.name)
      and any segment in street.segments { identical(segment, row.segment) }
  }
}

pub spec fn has_address(streets: [Street], row: AddressRow) -> Bool {
  any street in streets {
    is_named(street, row.name) and any address in street.addresses {
      is_same_house(address, row.address) and is_same_place(address, row.address)
    }
  }
}

pub spec fn has_no_unnamed_address(streets: [Street]) -> Bool {
  every street in streets { street.addresses.is_empty() or not street.name.is_empty() }
}

pub spec fn is_same_row(one: AddressRow, other: AddressRow) -> Bool {
  street_key(one.name.locality, one.name.street)
      == street_key(other.name.locality, other.name.street)
    and is_same_house(one.address, other.address)
    and is_same_place(one.address, other.address)
}

pub spec fn keeps_rows(before: [Street], after: [Street]) -> Bool {
  segments = every row: SegmentRow { has_segment(after, row) or not has_segment(before, row) }
  addresses = every row: AddressRow { has_address(after, row) or not has_address(before, row) }
  segments and addresses
}

pub spec fn segment_count(streets: [Street]) -> Int { streets.sum(street => street.segments.size) }
pub spec fn address_count(streets: [Street]) -> Int { streets.sum(street => street.addresses.size) }

// No two streets have the same name, and no street has the same house twice.
pub spec fn are_distinct(streets: [Street]) -> Bool {
  every index, street in streets {
    name = StreetName { locality: street.locality, street: street.name }
    has_each_house_once(street)
      and every earlier in streets[..index] { not is_named(earlier, name) }
  }
}

spec fn has_each_house_once(street: Street) -> Bool {
  every index, address in street.addresses {
    every earlier in street.addresses[..index] { not is_same_house(earlier, address) }
  }
}
