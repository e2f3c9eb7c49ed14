// Corrects a million spellings, in a million entries and all in one.
import spellmap { SpellMap, Step }

const spelling_count = 1_000_000

fn main() {
  correct_all([:fold_case], to: "Label", size: spelling_count)
  correct_all([:fold_case, :substitute("0123456789", "")], to: "Label", size: 1)

  // Here each entry moves to a new form.
  correct_all([:fold_case], to: "Tag", size: spelling_count)
}

// Corrects the first word of each label, and checks the number of entries and every spelling.
fn correct_all(steps: [Step], to: Str, size: Int) {
  var map = SpellMap<Int>.new(steps)
  for number in 0..spelling_count { map.put("label {number}", number) }

  started = Clock.monotonic()
  for number in 0..spelling_count { map.correct("label {number}", "{to} {number}") }
  Console.print("corrected {size} entries to \"{to}\" in {Clock.monotonic() - started}")

  if map.size() != size { panic("the number of entries is wrong") }
  spellings = map.snapshot().entries.flat_map(saved => saved.spellings)
  if spellings.size != spelling_count { panic("the number of spellings is wrong") }
  for number, spelling in spellings {
    if spelling.text != "{to} {number}" or spelling.count != 1 { panic("a spelling is wrong") }
  }
}
