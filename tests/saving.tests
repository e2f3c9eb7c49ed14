// Snapshots as JSON.
import json { Json }
import spellmap { Display, Snapshot, SpellMap, Step }
import ./helpers { languages, listing, numbered, through_json }

// Later releases have to go on reading the JSON in this file, so add to it and don't change it.
const saved_languages = `{"steps":["trim","fold_case"],"display":"latest","uses":5,"entries":[`
  + `{"form":"go","value":3,"spellings":[`
  + `{"text":"Go","count":2,"first_use":0,"latest_use":3},`
  + `{"text":"GO","count":1,"first_use":2,"latest_use":2}]},`
  + `{"form":"rust","value":2,"spellings":[`
  + `{"text":"rust","count":1,"first_use":1,"latest_use":1},`
  + `{"text":"Rust","count":1,"first_use":4,"latest_use":4}]}]}`

test "a snapshot is written in the form that's documented, and restores from it" {
  snapshot = languages().snapshot()
  expect json.encode(snapshot) == saved_languages
  map = SpellMap.restore(json.decode_saved<Snapshot<Int>>(saved_languages))
  expect listing(map) == "Go=3,Rust=2" and map.snapshot() == snapshot
}

test "every step and display keeps its name" {
  (display, name) = each(
    (Display.first, "first"),
    (Display.latest, "latest"),
    (Display.most_frequent, "most_frequent"),
  )
  steps: List<Step> = [
    :trim,
    :collapse_spaces,
    :remove_spaces,
    :fold_case,
    :nfc,
    :nfkc,
    :remove_accents,
    :remove_punctuation,
    :replace("&", " and "),
    :substitute("-_", " "),
  ]
  text = `{"steps":["trim","collapse_spaces","remove_spaces","fold_case","nfc","nfkc",`
    + `"remove_accents","remove_punctuation",{"replace":["&"," and "]},{"substitute":["-_"," "]}],`
    + `"display":"`
    + name
    + `","uses":0,"entries":[]}`

  snapshot = SpellMap<Int>.new(steps, display).snapshot()
  expect json.encode(snapshot) == text and json.decode_saved<Snapshot<Int>>(text) == snapshot
}

test "awkward spellings come back as they were" {
  steps: [Step; 2] = [:replace("&", " and "), :substitute("-_", "")]
  map = numbered(steps, ["", "-", "R&D", "😀", "a \" \\ \n \u{0} z"])
  expect through_json(map).snapshot() == map.snapshot()
}

test "any snapshot reads back as it was written, even a damaged one" (snapshot: Snapshot<Int>) {
  expect json.decode_saved<Snapshot<Int>>(json.encode(snapshot)) == snapshot
}

fn saved_value<V: Owned + Copy + Json>(value: V) -> V {
  var map = SpellMap<V>.new([])
  map.put("a", value)
  through_json(map).items()[0].value
}

data Note is Json { title: Text, tags: List<Text> }

test "the values can be of any type that's JSON" {
  note = Note { title: "Plan", tags: ["soon"] }
  expect saved_value(note) == note
  expect saved_value<Int?>(none) is none and saved_value<Int?>(1) == 1
  expect saved_value(-0.0).bits() == (-0.0).bits() and saved_value(F64.nan()).is_nan()
}

test "a member that's missing isn't made up" {
  name = each(
    "steps",
    "display",
    "uses",
    "entries",
    "form",
    "value",
    "spellings",
    "text",
    "count",
    "first_use",
    "latest_use",
  )
  text = saved_languages.replace("\"{name}\"", `"other"`)

  // decode_saved would refuse the new name, whether or not it missed the old one.
  expect json.decode<Snapshot<Int>>(text) fails json.Error { .. }
}

test "a member that's unknown is refused in any object, even a step or a value" {
  var map = SpellMap<Note>.new([:replace("&", " and ")])
  map.put("a", Note { title: "Plan", tags: [] })
  text = json.encode(map.snapshot())
  expect json.decode_saved<Snapshot<Note>>(text) == map.snapshot()
  for at, byte in text.bytes {
    if byte == '{' {
      edited = text[..=at] + `"note":"mine",` + text[at + 1..]
      expect json.decode_saved<Snapshot<Note>>(edited) fails json.Error { .. }
    }
  }
}

test "an optional value whose member is mistyped isn't taken for none" {
  text = saved_languages.replace(`"value"`, `"valeu"`)
  expect json.decode_saved<Snapshot<Int?>>(text) fails json.Error { .. }
}
