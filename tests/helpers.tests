import spellmap { SpellMap, Step }

// Stores 1 under the first spelling, 2 under the second, and so on.
pub fn numbered(steps: [Step], spellings: [Str]) -> SpellMap<Int> {
  var map = SpellMap<Int>.new(steps)
  for index, spelling in spellings { map.put(spelling, index + 1) }
  map
}

pub fn listing(map: SpellMap<Int>) -> Text {
  map.items().map(item => "{item.key}={item.value}").join(",")
}
