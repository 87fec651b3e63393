fn chars_with(property: Str) -> List<Char> {
  ranges = unicode.property_ranges(property) else panic("Unicode has {property}")
  var chars = List<Char>()
  for range in ranges.chunks(2) {
    for code in range[0]..=range[1] {
      chars.push(Char.of(u32(code)) else panic("it's a character"))
    }
  }

  chars
}

test "nothing that Unicode calls a space, a format or ignorable makes a name, or spoils one" {
  for char in chars_with(each("White_Space", "Cf", "Default_Ignorable_Code_Point")) {
    expect Name.of("{char}") is none and Name.of("{char} \u{2800}{char}") is none
    expect (Name.of("Kai{char}Süd") is none) == char.is_unsafe_to_print()
  }
}

test "any letter, number, punctuation mark or emoji is a name by itself" {
  for char in chars_with(each("Cased_Letter", "Han", "N", "P", "Emoji")) {
    expect Name.of("{char}") is not none
  }
}
