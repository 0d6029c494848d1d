// Comparing names as a person would read them on a screen.
import unicode

// Two names have the same key if they differ only in capitals, spacing or invisible marks.
pub fn key_of(name: Str) -> Text {
  var visible = ""
  for letter in name.chars {
    if not unicode.is_default_ignorable(letter) { visible.push_char(letter) }
  }

  unicode.name_key(unicode.words(visible).join(" "))
}

test "names that read alike have one key" {
  (before, after) = each(("", ""), (" ", "\u{a0}"), ("\u{202a}", "\u{202c}"), ("\u{feff} ", "\t"))
  between = each(" ", "  ", "\u{a0}", " \u{200b} ")
  first = each("Zoë", "ZOË", "Zoe\u{308}")
  expect key_of("{before}{first}{between}Li{after}") == key_of("Zoë Li")
}

expect ["Zoe Li", "ZoëLi", "Zoë L"].all(name => key_of(name) != key_of("Zoë Li"))
