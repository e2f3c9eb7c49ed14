expect normalize([], " As Typed ") == " As Typed "

test "the whitespace steps know Unicode's spaces" {
  typed = "\u{a0} New\t\u{3000}York\n"
  expect normalize([:trim], typed) == "New\t\u{3000}York"
  expect normalize([:collapse_spaces], typed) == " New York "
  expect normalize([:remove_spaces], typed) == "NewYork"
}

test "folding case goes beyond ASCII" {
  expect normalize([:fold_case], each("Straße", "STRASSE")) == "strasse"
  expect normalize([:fold_case], each("ΟΔΟΣ", "οδος")) == "οδοσ"
}

test "the normal forms join different encodings of a letter" {
  expect normalize([:nfc], "cafe\u{301} ﬁ") == "caf\u{e9} ﬁ"
  expect normalize([:nfkc], "cafe\u{301} ﬁＡ") == "caf\u{e9} fiA"
}

test "removing accents leaves the marks of other scripts alone" {
  expect normalize([:remove_accents], "Crème bru\u{302}lée, Việt, οδός")
    == "Creme brulee, Viet, οδος"
  word = each("कुल", "กิน", "がぎ", "한글", "øł")
  expect normalize([:remove_accents], word) == word
}

test "removing accents takes off a catalog's ties, and the rarer accents" {
  expect normalize([:remove_accents], each("T\u{fe20}s\u{fe21}vetaeva", "T\u{361}svetaeva"))
    == "Tsvetaeva"
  expect normalize([:remove_accents], "a\u{1dc4} α\u{1ab0} и\u{1dc4}\u{301}") == "a α и"
}

test "those marks stay on anything else, and so does an arrow on a letter" {
  word = each("=\u{1dc4}", "क\u{1dc4}", "\u{fe20}", "v\u{20d7}", "≠")
  expect normalize([:remove_accents], word) == word
}

test "removing accents doesn't turn a symbol into its opposite" {
  expect normalize([:remove_accents], "é ≠ e, é ∉ ASCII") == "e ≠ e, e ∉ ASCII"
}

test "a mark that's an accent on a Latin letter stays on a digit, or in another script" {
  // A recurring decimal, the Syriac for "kings" (without the dots, "king"), and a Thai letter.
  word = each("0.3\u{307}", "ܡܠܟ\u{308}ܐ", "ก\u{331}")
  expect normalize([:remove_accents], word) == word
}

test "removing punctuation keeps symbols" {
  expect normalize([:remove_punctuation], "¿«to-do_list»’s?") == "todolists"
  expect normalize([:remove_punctuation], "C++ C# $5") == "C++ C $5"
}

test "replace makes one pass" {
  expect normalize([:replace("&", " and ")], "R&D&c") == "R and D and c"
  expect normalize([:replace("aa", "a")], "aaaaa") == "aaa"
  expect normalize([:replace("", "x")], "ab") == "ab"
}

test "substitute replaces each of the listed characters" {
  expect normalize([:substitute("-_–", " ")], "a-b_c–d—e") == "a b c d—e"
  expect normalize([:substitute("'’", "")], "it's it’s") == "its its"
  expect normalize([:substitute("ab", "ba")], "ab") == "baba"
  expect normalize([:substitute("", "x")], "ab") == "ab"
}

test "substitute goes by code points, so an emoji that has two needs replace" {
  heart = "❤\u{fe0f}"
  expect normalize([:substitute(heart, "love")], "I {heart} NY") == "I lovelove NY"
  expect normalize([:replace(heart, "love")], "I {heart} NY") == "I love NY"

  // Each of these lists would be a single character to a reader.
  expect normalize([:substitute("\r\n", "")], "a\rb\nc") == "abc"
  expect normalize([:substitute("-\u{200c}", " ")], "a-b\u{200c}c") == "a b c"
}

test "steps run in the order given" {
  expect normalize([:substitute("-", " "), :trim], "-a-") == "a"
  expect normalize([:trim, :substitute("-", " ")], "-a-") == " a "
}

test "folding case gives another form if it comes before nfkc or remove_accents" {
  expect normalize([:fold_case, :nfkc], "™") == "TM"
  expect normalize([:nfkc, :fold_case], "™") == "tm"
  expect normalize([:fold_case, :remove_accents], "\u{1fb3}") == "αι"
  expect normalize([:remove_accents, :fold_case], "\u{1fb3}") == "α"
}

test "padding and ASCII capitals never matter after trim and fold_case" (text: Text) {
  steps: List<Step> = [:trim, :fold_case]
  expect normalize(steps, " {text.upper_ascii()}\t") == normalize(steps, text)
}

test "collapsing and trimming leaves the words, one space apart" (text: Text) {
  expect normalize([:collapse_spaces, :trim], text) == unicode.words(text).join(" ")
}

// A step that changed more than it's meant to would make one key of two. So these tests go through
// all of Unicode, and judge by its lists of properties.

// Returns the characters that have any of these properties.
fn chars_with(properties: [Str]) -> Set<Char> {
  var chars = Set<Char>()
  for property in properties {
    ranges = unicode.property_ranges(property) else panic("Unicode has no such property")
    for range in ranges.chunks(2) {
      for code in range[0]..=range[1] {
        if Char.of(u32(code)) is some(char) { chars.add(char) }
      }
    }
  }

  chars
}

// Letters, marks, numbers, punctuation, symbols, spaces, controls and invisible formatting.
fn all_chars() -> Set<Char> { chars_with(["L", "M", "N", "P", "S", "Z", "Cc", "Cf"]) }

fn letters_that_lose_accents() -> Set<Char> {
  chars_with(["Latin", "Greek", "Cyrillic"]).intersection(chars_with(["L"]))
}

test "a step that removes a kind of character removes all of those, and changes no other" {
  (step, property) = each(
    (Step.trim, "White_Space"),
    (Step.remove_spaces, "White_Space"),
    (Step.remove_punctuation, "P"),
  )

  removed = chars_with([property])
  for char in all_chars() {
    expect normalize([step], "{char}") == if removed.has(char) { "" } else { "{char}" }
  }
}

test "folding case changes no character that has no case" {
  for char in all_chars().difference(chars_with(["Cased"])) {
    expect normalize([:fold_case], "{char}") == "{char}"
  }
}

test "every Latin, Greek and Cyrillic letter loses its accents" {
  for letter in letters_that_lose_accents() {
    bare = unicode.nfd("{letter}").char_list()[0]
    expect normalize([:remove_accents], "{letter}\u{323}\u{301}") == "{bare}"
  }
}

test "nothing else loses a mark, even after a letter that does" {
  added = each("", "\u{301}")
  for char in all_chars().difference(letters_that_lose_accents()).difference(chars_with(["M"])) {
    expect normalize([:remove_accents], "é{char}{added}") == unicode.nfc("e{char}{added}")
  }
}

// The ranges that README.md gives, with the code points in them that aren't assigned yet.
fn accents() -> Set<Char> {
  ranges = [(0x300, 0x36f), (0x1ab0, 0x1aff), (0x1dc0, 0x1dff), (0xfe20, 0xfe2f)]
  Set.of(ranges.flat_map(((first, last)) => {
    List.filled_by(last - first + 1, at => Char.of(u32(first + at)) else panic("it's no surrogate"))
  }))
}

test "every accent comes off a letter of those three scripts, and off nothing else" {
  for accent in accents() {
    for letter in ["e", "α", "и"] {
      expect normalize([:remove_accents], "{letter}{accent}\u{301}{accent}") == letter
    }

    for other in ["", "=", "3", "क"] {
      expect normalize([:remove_accents], "{other}{accent}") == unicode.nfc("{other}{accent}")
    }
  }
}

test "a letter keeps its other marks, and still loses an accent that follows them" {
  removed = accents()
  for mark in chars_with(["M"]) {
    expected = if removed.has(mark) { "e" } else { unicode.nfc("e{mark}") }
    expect normalize([:remove_accents], "e{mark}\u{301}") == expected
  }
}
