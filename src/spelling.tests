import ./helpers { harvest, spruce_sale, spruce_stand, survey }
import ./problem { Reason }
import ./validation

fn chars_with(property: Str) -> List<Char> {
  bounds = unicode.property_ranges(property) else panic("a known property")
  var chars = List<Char>()
  for range in bounds.chunks(2) {
    for code in range[0]..=range[1] {
      chars.push(Char.of(u32(code)) else panic("a range holds characters"))
    }
  }

  chars
}

// Returns why a sale is refused if its register has a protected stand, and then an available one.
fn refusal_of_names(protected: Str, available: Str) -> Reason? {
  var sale = spruce_sale([survey(50, [("B", 100)])], [harvest(60, 100, "B")])
  sale.register = [spruce_stand(protected, "A", 50, :protected), spruce_stand(available, "A", 50)]
  validation.validate(sale) catch problem { return problem.reason }
  none
}

test "no character that doesn't show makes a new name, wherever it is" {
  spaces = chars_with("White_Space")
  hidden = chars_with("Control").filter(c => not spaces.has(c))
    + chars_with("Default_Ignorable_Code_Point")
  for c in hidden {
    for name in ["{c}Öl Bog", "O{c}\u{308}l Bog", "Öl {c} Bog", "Öl Bog{c}"] {
      expect refusal_of_names("Öl Bog", name) == :two_spellings
    }

    expect refusal_of_names("Öl Bog", "{c}") == :blank_name
  }

  for c in spaces {
    expect refusal_of_names("1 12", "1{c}{c}12") == :two_spellings
    expect refusal_of_names("112", "1{c}12") is none
  }
}

// The name in capitals and in small letters, by Unicode's default rules and by the Turkish ones.
fn in_other_cases(typed: Str) -> List<Text> {
  // Unless it's decomposed first, the accent of a Greek letter would move to its subscript iota.
  name = unicode.nfd(typed)
  [
    unicode.upper(name),
    unicode.lower(name),
    unicode.upper(name.replace("i", "İ")),
    unicode.lower(name.replace("I\u{307}", "i").replace("I", "ı")),
  ]
}

test "no letter makes a new name in another case, with or without an accent" {
  // The accents are none, one above the letter and one below it.
  accent = each("", "\u{301}", "\u{323}")
  for letter in chars_with("Cased") {
    name = "x{letter}{accent}x"
    for recased in in_other_cases(name) {
      for other in [recased, unicode.nfd(recased), unicode.nfc(recased)] {
        if other != name { expect refusal_of_names(name, other) == :two_spellings }
      }
    }
  }
}

test "i, ı, I and İ are one letter, under any accent" {
  forms: List<Text> = ["i", "ı", "I", "İ", "I\u{307}", "i\u{307}"]
  (one, other, accent) = (each(forms), each(forms), each("", "\u{301}", "\u{323}"))
  expect refusal_of_names("K{one}{accent}z", "k{other}{accent}z") == :two_spellings
}

test "an i's accents tell names apart, and so does the dot on any other letter" {
  (one, other) = each(("Lipa", "Lípa"), ("Lipa", "Lịpa"), ("Liza", "Liża"), ("Lie", "Liė"))
  expect refusal_of_names(one, other) is none
}
