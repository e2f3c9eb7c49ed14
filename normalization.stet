// A normalization is a list of steps that turns a spelling into its normalized form.

import unicode

pub type Step =
  // Removes whitespace from both ends.
  | trim
  // Turns each run of whitespace into one space, even at the ends.
  | collapse_spaces
  | remove_spaces
  // Full Unicode case folding, under which "Straße" and "STRASSE" are the same.
  | fold_case
  // Makes a letter that's followed by a combining accent the same as the accented letter.
  | nfc
  // Like nfc, but also spells out variants such as "ﬁ" and full-width letters.
  | nfkc
  // Removes the accents of Latin, Greek and Cyrillic letters, and leaves the text in NFC.
  | remove_accents
  // Removes what Unicode calls punctuation. That includes # and &, but not symbols such as + and $.
  | remove_punctuation
  // Replaces each occurrence of the first text with the second, in one pass from the left.
  | replace(Text, Text)
  // Replaces each character that's in the first text with the whole of the second.
  | substitute(Text, Text)

// Returns the normalized form of a spelling, by running each step once, in order.
pub fn normalize(steps: [Step], spelling: Str) -> Text {
  var form: Text = spelling
  for step in steps { form = step.apply(form) }
  form
}

fn Step.apply(self, text: Str) -> Text {
  match self {
    :trim => unicode.trim(text)
    :collapse_spaces => collapse_spaces(text)
    :remove_spaces => replace_chars(text, "", char => char.is_space())
    :fold_case => unicode.fold_full(text)
    :nfc => unicode.nfc(text)
    :nfkc => unicode.nfkc(text)
    :remove_accents => remove_accents(text)
    :remove_punctuation => replace_chars(text, "", is_punctuation)
    :replace(part, replacement) => text.replace(part, replacement)
    :substitute(listed, replacement) =>
      replace_chars(text, replacement, char => listed.chars.has(char))
  }
}

fn replace_chars(text: Str, replacement: Str, matches: fn(Char) -> Bool) -> Text {
  var replaced = ""
  for char in text.chars {
    if matches(char) { replaced.add(replacement) } else { replaced.push_char(char) }
  }

  replaced
}

fn collapse_spaces(text: Str) -> Text {
  var collapsed = "", follows_space = false
  for char in text.chars {
    if not char.is_space() {
      collapsed.push_char(char)
    } else if not follows_space {
      collapsed.push(' ')
    }

    follows_space = char.is_space()
  }

  collapsed
}

// Whether a mark is an accent depends on what it's on. The stroke that makes ≠ of =, and the dots
// that make a Syriac noun plural, are in the same block as the accents of é and ü.
fn remove_accents(text: Str) -> Text {
  var kept = "", base: Char? = none
  for char in unicode.nfd(text).chars {
    if is_accent(char) and base is some(marked) and takes_accents(marked) { continue }
    if not is_mark(char) { base = char }
    kept.push_char(char)
  }

  unicode.nfc(kept)
}

fn takes_accents(char: Char) -> Bool {
  unicode.is_letter(char) and unicode.script(char) is :latin | :greek | :cyrillic
}

// The blocks of Combining Diacritical Marks, with their Extended, Supplement and Half Marks. The
// one for symbols doesn't count, since its arrow makes a vector of a letter.
fn is_accent(char: Char) -> Bool {
  char is '\u{300}'..='\u{36f}' | '\u{1ab0}'..='\u{1aff}' | '\u{1dc0}'..='\u{1dff}'
    | '\u{fe20}'..='\u{fe2f}'
}

fn is_mark(char: Char) -> Bool { unicode.category(char).label.starts_with("M") }

fn is_punctuation(char: Char) -> Bool { unicode.category(char).label.starts_with("P") }
