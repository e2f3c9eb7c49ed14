# spellmap
People type the same label in many ways, such as "sci-fi", "Sci-Fi" and " SCI-FI", and still expect to see it as they wrote it. This Stet package gives you a map that treats those *spellings* as one key, and always shows the key as someone spelled it.

You say what counts as the same with a *normalization*, which is a list of steps such as trimming and folding case. The steps turn each spelling into its *form*, and spellings with the same form share an entry. If you change the steps later, the map first gives you a *plan* of the entries that would merge or split, so that no value is lost without your approval. You can also save a map for a later run, and correct a spelling that was typed badly.

## Getting started
Make a project and add the package to it. Write the path of this folder in place of PATH/TO/SPELLMAP.
```sh new_project
stet new tags tool empty
cd tags
stet add PATH/TO/SPELLMAP local/spellmap
```
Replace src/main.stet with this program. It counts some tags, and then changes the normalization so that punctuation no longer matters.
```stet merging
import local/spellmap { SpellMap }

fn main() {
  var tags = SpellMap<Int>.new([:trim, :fold_case], :most_frequent)
  for typed in ["sci-fi", "Sci-Fi", "Sci-Fi", "SciFi"] { tags.get_or_insert(typed, 0) += 1 }

  // Without punctuation, Sci-Fi (3) and SciFi (1) would collide. Nothing changes yet.
  var plan = tags.plan([:fold_case, :remove_punctuation, :trim])
  plan.settle_with(candidates => candidates.sum(candidate => candidate.value))
  tags.apply(plan)

  for tag in tags.items() { Console.print("{tag.key}: {tag.value}") }
}
```
Run it. The two tallies have become one, which is shown under its most frequent spelling.
```console merging_runs
$ stet run
Sci-Fi: 4
```
You can run each of the programs below in the same way, and demo/main.stet is a longer one that prints its plans.

## What's proved and what's only tested
These rules are proved for maps of Int, and those about plans and snapshots are mostly proved for F64 too.
- Two spellings reach the same entry exactly when they have the same form.
- The key that you're shown is a spelling that you supplied for that entry. It's the first, the latest or the most frequent, as you asked.
- A plan shows every merge and every split of the recorded spellings. Applying it forgets no spelling, and only discards a value if you've settled its merge or divided its split.
- Every snapshot that you take restores to a map with the same values, spellings and counts.
- A correction changes no value, and never merges or splits entries.
- The package never panics, though it stops the program if it runs out of room.

What each step does to a text is only tested, and so are the order of a plan's lists and the names in the JSON. It's also only tested that each part of a divided split gets the value that you gave it, and that a plan isn't refused as stale when the map hasn't changed. [The proofs and tests in full](#the-proofs-and-tests-in-full) has both lists, and says where the proofs stop.

The rest of this page is for reference. It covers [the map](#the-map), [the steps](#steps), [changing the normalization](#changing-the-normalization), [saving](#saving-and-restoring) and [correcting a spelling](#correcting-a-spelling).

## The map
| Call | What it does |
|-|-|
| `SpellMap<V>.new(steps, display)` | `display` is `:first` (the default), `:latest` or `:most_frequent`. You can assign to `map.display` later. |
| `put(spelling, value)` | Stores a value, records the spelling, and returns the value that it replaced. |
| `get_or_insert(spelling, value)` | Records the spelling, adds the entry if it's missing, and returns its value to change in place. |
| `record_use(spelling)` | Records the spelling if it reaches an entry, and says whether it did. |
| `get(spelling)`, `has(spelling)` | Look up a value, which you can change in place. They record nothing. |
| `key(spelling)` | Returns the entry's displayed key. |
| `spellings(spelling)` | Returns the `text` and `count` of each of the entry's spellings, oldest first. |
| `remove(spelling)` | Removes the entry with all its spellings, and returns its value. |
| `correct(spelling, corrected)` | Replaces a spelling that was typed badly, and keeps its history. See [Correcting a spelling](#correcting-a-spelling). |
| `items()`, `size()` | Return each entry's `key` and `value`, oldest first, and the number of entries. |
| `form_of(spelling)` | Returns the normalized form. `normalize(steps, spelling)` does that without a map. |

**Labels that normalize to nothing share one entry.** Any text is a spelling, and the empty text is a form like any other. Under `:remove_punctuation`, storing under "#" replaces the value of "???". If you don't want that, check whether `form_of` is empty before you store.

Storing, looking up and correcting go by hash, and `key` looks through one entry's spellings. Planning and applying each visit every spelling, which took under two seconds in all for half a million. `keep` and `divide` look through the merges that they affect, so if thousands of splits join one merge, use `divide_with`, which looks through it once.

## Steps
Each step runs once, in the order given, and the order matters.
- **Put `:fold_case` after `:nfkc` and `:remove_accents`.** Under `[:fold_case, :nfkc]`, "™" has the form "TM", which "tm" doesn't reach. Under `[:fold_case, :remove_accents]`, "ᾳ" has the form "αι", and not "α".
- **Put `:trim` after any step that can leave a space at an end.**
- **`:trim` leaves a byte-order mark and a zero-width space,** which Unicode doesn't count as whitespace. So a pasted label can look just like another and not reach its entry. To remove both, put `:substitute("\u{feff}\u{200b}", "")` before `:trim`.

| Step | What it does |
|-|-|
| `:trim`, `:collapse_spaces`, `:remove_spaces` | Remove Unicode whitespace at the ends, turn each run of it into one space, or remove it all. |
| `:fold_case` | Folds case, so that Straße and STRASSE are the same. It has no special rules for Turkish. |
| `:nfc`, `:nfkc` | Make the two encodings of é the same. `:nfkc` also spells out ﬁ and full-width letters. |
| `:remove_accents` | Takes the accents off Latin, Greek and Cyrillic letters, so é becomes e and й becomes и, and then does what `:nfc` does. The accents are U+0300 to U+036F, U+1AB0 to U+1AFF, U+1DC0 to U+1DFF and U+FE20 to U+FE2F, and no others. It leaves ø, ł, symbols such as ≠ and the marks of other scripts alone. |
| `:remove_punctuation` | Removes Unicode punctuation, which includes # and &, but not + or $. |
| `:replace("&", " and ")` | Replaces each occurrence of a text. |
| `:substitute("-_", " ")` | Replaces each of the listed characters with a text, which may be empty. A character here is one code point, so use `:replace` for one that's made of several, such as ❤️, a flag or an e with a separate accent. |

## Changing the normalization
`map.plan(steps)` returns a plan, and changes nothing.
- `plan.merges` maps a new form to the candidates that would collide there, each with its `spellings` and `value`.
- `plan.splits` maps a current form to its entry's `value` and the `parts` that it would split into. Each part has its `form`, its `spellings` and the `total` of their counts.

**A plan only covers the spellings that were recorded.** Any other spelling may reach another entry afterward, or none, even if the plan is empty. Say that you fold case, and store under "re-sign" and "RESIGN". A plan for just `:remove_punctuation` has no merge or split, yet it sends a lookup of "RE-SIGN" from the first entry to the second.

### Settling merges
You have to settle every merge, and `plan.unsettled()` lists the forms that are left. `plan.settled` shows each choice, as `:kept(spelling)` or `:given(value)`.
- `plan.keep(spelling)` keeps the value that this spelling has when the plan is applied.
- `plan.settle(form, value)` gives the merged entry any value.
- `plan.settle_with(decide)` asks your function about each unsettled merge. It returns a value, or none to skip it.

### Dividing splits
You may divide a split. **If you don't, every part gets a copy of the value** that the entry has when you apply the plan, so a tally is then counted in each.
- `plan.divide(form, values)` gives one value to each part, in the plan's order, and replaces any earlier division. It fails with `NoSuchSplit` or `WrongValueCount`, and then changes nothing.
- `plan.divide_with(decide)` asks your function about each undivided split, with its value and its parts. It returns their values, or none to skip it. If any answer has the wrong number, the call fails and changes nothing.
- `plan.divided` maps the form of each divided split to its values, each under its part's form.
- `plan.waiting()` lists the forms of the splits that you have to divide again, in the plan's order. A fresh plan has none.

This divides a tally:
```stet dividing
import local/spellmap { SpellMap }

fn main() {
  var words = SpellMap<Int>.new([:fold_case])
  for typed in ["polish", "Polish", "polish"] { words.get_or_insert(typed, 0) += 1 }

  // Each tally recorded one use, so a part's total is its tally. Undivided, both would have 3.
  var plan = words.plan([])
  plan.divide_with((_, parts) => parts.map(part => part.total))
  words.apply(plan)

  for word in words.items() { Console.print("{word.key}: {word.value}") }
}
```
```console dividing_runs
$ stet run
polish: 2
Polish: 1
```
If a part joins a merge, its candidate shows the value that you gave it, and `keep` keeps that. So dividing a split unsettles the merges that its parts join, and it saves work to divide first.

### Applying a plan
`map.apply(plan)` approves the plan. It needs values that can be copied and compared with `==`. It may fail with the first `Refusal` that applies:
- `:incomparable(form)` means that a value in that merge, or the value of that divided split, doesn't equal itself, as a NaN doesn't. Replace it in the map first, or divide again if you gave it to a part.
- `:stale` means that the map has changed in a way that alters the merges or splits. A split's value and totals only count once you've divided it, and other changes are fine. `map.replan(plan)` returns a new plan, with your divisions and choices for the splits and merges that haven't changed.
- `:waiting(forms)` lists the splits that you have to divide again.
- `:unsettled(forms)` lists the merges that you haven't settled.

**An old plan can undo a newer normalization.** A plan replaces all of the map's steps, and applying another plan doesn't make it stale unless that alters its merges or splits. If you plan for `[:trim]`, apply a plan for `[:fold_case]` and then apply the first, case is no longer folded.

**If replanning drops a division, and there's still a split at that form, the split waits.** It goes on waiting until you divide it, or a replan finds no split there. Otherwise it counts as undivided, so `divide_with` asks about it, and leaves it waiting if you skip it. If you do want copies, give them as the values.

**A split is known by its form, and waiting goes by that.** Its entry may get a new form after you've divided it, as when you apply another plan or restore a snapshot whose forms are out of date. Replanning then leaves the split undivided but not waiting, so its value is copied unless you divide it again.

**A value that you give stands even over a later edit that `==` can't see,** such as 0.0 becoming -0.0, a new order in a Set, or a change to a field that your own `equals` ignores. That edit doesn't make the plan stale, so `apply` overwrites it. This goes for a division, and for `settle_with` even if your function returns a candidate's value. Use `keep` to have the value as it is when you apply the plan.

## Saving and restoring
The package touches no files, so keep the JSON wherever you like. Each run of this program carries on from the last:
```stet saving
import io
import json
import local/spellmap { Snapshot, SpellMap }

fn load() -> SpellMap<Int> {
  if not io.exists("tags.json") { return SpellMap.new([:trim, :fold_case], :latest) }
  SpellMap.restore(json.decode_saved<Snapshot<Int>>(io.read("tags.json")))
}

fn main() {
  var tags = load()
  for typed in ["Go", "GO", "Go"] { tags.get_or_insert(typed, 0) += 1 }
  io.save("tags.json", json.encode(tags.snapshot()))

  for tag in tags.items() { Console.print("{tag.key}: {tag.value}") }
}
```
A new project isn't allowed to touch files, so this doesn't build until the limits in package.stet let it edit tags.json. This command adds that to them:
```sh saving_setup
stet needs src/main.stet --fix
```
Then run it twice:
```console saving_runs
$ stet run
Go: 3
$ stet run
Go: 6
```
**Load with `json.decode_saved`.** It refuses JSON that has a member it doesn't know, at any depth, so this program then stops and leaves the file as it was. `json.decode` would skip that member, and the next save would erase it. It could be a field that a newer version of your program added to the values, or an optional `value` that was mistyped.

| Call | What it does | Fails with |
|-|-|-|
| `map.snapshot()` | Returns a `Snapshot`, which is a copy of all that the map remembers. | |
| `SpellMap.restore(snapshot)` | Returns a new map, with today's forms. | `Damage`, `NeedsPlan` |
| `snapshot.plan(steps)`, `snapshot.replan(plan)` | Plan as a map does, for the entries as they were saved. A split is named by its saved form. | `Damage` |
| `SpellMap.restore_with(snapshot, plan)` | Approves the plan as `apply` does, and returns a new map with the plan's steps. | `Damage`, `Refusal` |

They need values that can be copied. Only `replan` and `restore_with` need `==`, and only JSON needs values that are `Json`.

### The JSON form
A snapshot is plain data that you can read, edit or build. `Snapshot`, `SavedEntry` and `SavedSpelling` have the same fields as the JSON, which later releases will go on reading. The first run above writes this, without the whitespace:
```json saved_json
{
  "steps": ["trim", "fold_case"],
  "display": "latest",
  "uses": 3,
  "entries": [
    {
      "form": "go",
      "value": 3,
      "spellings": [
        {"text": "Go", "count": 2, "first_use": 0, "latest_use": 2},
        {"text": "GO", "count": 1, "first_use": 1, "latest_use": 1}
      ]
    }
  ]
}
```
- A display or a step is written as its name, apart from `{"replace": ["&", " and "]}` and `{"substitute": ["-_", " "]}`.
- Uses are numbered from 0 across the whole map, and `uses` is how many it has ever recorded. Removing an entry or applying a plan renumbers nothing.
- Entries and spellings are written oldest first. The use numbers decide their ages, so you may list them in any order.
- Every member has to be there, except a `value` that's none.

It's a saved type (`stet doc SCHEMAS`), so a program that writes or reads it runs `stet accept` before a release. A value whose type has a `version` is written with it, and upgraded when it's read, on one condition. **If you keep the snapshot inside a record of your own, mark that record as saved too:**
```stet record
data App { items: Snapshot<Item> }
App is Json { is_saved = true }
```
With just `App is Json`, no version is written and no old value is upgraded, and nothing warns you. A price that was saved as 3 dollars would come back as 3 cents.

**A map is full at 2^63 - 1 uses,** which is 9223372036854775807. A snapshot with that many restores as a full map. You can read it, remove from it, correct it, apply plans and save it, but recording another use stops the program as out of memory. So look at `uses` first if you don't trust a snapshot.

### When a snapshot is refused
Damage is reported first. A `Damage` gives one of the snapshot's faults, and there are no others than these:

| Fault | What's wrong |
|-|-|
| `:no_spellings(form)` | The entry has no spellings. |
| `:repeated_form(form)` | Two entries have this saved form. |
| `:repeated_spelling(text)` | The spelling appears twice, in one entry or in two. |
| `:count_below_one(text)` | Its count is below 1. |
| `:negative_first_use(text)`, `:first_use_after_latest(text)` | Its first use is negative, or after its latest. |
| `:latest_use_too_high(text)` | Its latest use isn't below `uses`. |
| `:shared_use(text, other)` | The two spellings share a use number. |
| `:negative_uses`, `:counts_exceed_uses` | `uses` is negative, or the counts add up to more. |

`NeedsPlan` means that the snapshot's steps would merge or split its entries. That can happen if you've edited the steps or imported old data, or if a step has changed between releases. Make a plan, settle and divide as you would for a map, and restore with it:
```stet importing
import local/spellmap { SavedEntry, SavedSpelling, Snapshot, SpellMap }

fn main() {
  // Old data, in which each text has an entry of its own.
  var snapshot = Snapshot<Int> { steps: [:fold_case], display: :first, uses: 2, entries: [] }
  for number, (text, value) in [("Tea", 5), ("TEA", 7)] {
    spelling = SavedSpelling { text, count: 1, first_use: number, latest_use: number }
    snapshot.entries.push(SavedEntry { form: text, value, spellings: [spelling] })
  }

  var plan = snapshot.plan(snapshot.steps)
  plan.keep("TEA")
  drinks = SpellMap.restore_with(snapshot, plan)

  for drink in drinks.items() { Console.print("{drink.key}: {drink.value}") }
}
```
```console importing_runs
$ stet run
Tea: 7
```
Saving a million spellings as JSON and restoring them took about two seconds. Planning and restoring with a plan took about five.

## Correcting a spelling
Give `map.correct` the exact text that was recorded, and the text that it should have been:
```stet correcting
import local/spellmap { SpellMap }

fn main() {
  var tags = SpellMap<Int>.new([:trim, :fold_case])
  for typed in ["jAVASCRIPT", "Rust", "javascript"] { tags.get_or_insert(typed, 0) += 1 }

  tags.correct("jAVASCRIPT", "JavaScript")
  tags.correct("RUST", "rust") catch e { Console.print("{e}") }

  for tag in tags.items() { Console.print("{tag.key}: {tag.value}") }
}
```
```console correcting_runs
$ stet run
"RUST" isn't a recorded spelling
JavaScript: 2
Rust: 1
```
- The new text takes the old one's place, with its count and its first and latest uses. Using the old text again starts a new count.
- If the entry already has the new text, the two become one spelling. Their counts add up, and it has the earlier first use and the later latest use. Correcting a spelling to itself changes nothing.
- The entry keeps its value, which can be of any type, and its place among the items. Its key is chosen from the corrected spellings.
- A correction isn't a use, so it works on a full map. Like any other change, it makes a plan stale if it alters the merges or splits.

**A correction never merges or splits entries.** So the new text has to have the old one's normalized form, unless it replaces an entry's only spelling and no other entry has its form. Correcting "Pyhton" to "Python" then moves the entry to the new form, and "Pyhton" no longer reaches it. If the entry has other spellings, such as "pyhton", first correct them to "Pyhton".

A correction that's refused changes nothing, and fails with the first `Uncorrectable` that applies:

| Reason | What's wrong |
|-|-|
| `:not_recorded(spelling)` | The old text isn't a recorded spelling, even if it reaches an entry. |
| `:would_merge(corrected)` | The new text reaches another entry. |
| `:would_split(corrected)` | The new text doesn't have the form of the entry's other spellings. |

Correcting a million spellings took about a second, whether they were in a million entries or in one.

## The proofs and tests in full
### What's proved
**Storing and looking up**
- A value that you `put` is reached by exactly the spellings with the same normalized form. `put`, `get_or_insert`, `record_use` and `remove` leave the other entries' values and spellings alone.
- `get_or_insert` lends the entry's own value, or the one that you gave if the entry is new. What you write there, or through `get`, changes that entry's value and no other.
- `put`, `get_or_insert` and a `record_use` that reaches an entry record exactly the spelling that they're given. `get` records nothing.

**Showing keys**
- `key` returns a recorded spelling of that entry, and it's the first, latest or most frequent, as asked.
- `items` lists each entry exactly once, oldest first, with such a key and its own value.
- `spellings` lists each of the entry's spellings exactly once, oldest first, with its count.

**Changing the normalization**
- A plan has a merge or a split for exactly the forms where one would happen.
- A merge has exactly one candidate for each entry that would join it, and no others. Each lists just those of the entry's spellings that would join, once each. It has the entry's value, unless you've divided that entry.
- A split has its entry's value, and exactly one part for each new form of its spellings. Each lists just the spellings that would get that form, once each, with the total of their counts.
- `settle` and `keep` settle just the merge that you name. `settle_with` asks your function once about each unsettled merge, and settles it with the answer. It never settles one that you skip, or replaces an earlier choice. None of them changes the plan's steps, merges, splits or divisions.
- `divide` succeeds exactly when the split is in the plan and you give one value for each part. It records those values, and leaves the other divisions alone. `divide_with` does the same with your function's answer for each undivided split that it doesn't skip.
- Dividing unsettles just the merges that the divided parts join. If it fails, the plan is as it was.
- After `apply`, every recorded spelling has exactly the value that it had just before, unless you settled its merge or divided its split. A merge has the value that you gave it, or exactly the one that the kept spelling would have had without the merge.
- `apply` forgets no spelling and makes none up. Each keeps its count and its use numbers.
- On every call, `apply` checks your plan against a new one with the same steps and divisions. It succeeds exactly when they match, no split waits and all the merges are settled. The values and totals of undivided splits needn't match. A refusal changes nothing.
- `replan` keeps a division exactly when its split is unchanged. With those divisions in place, it keeps your choice for a merge exactly when that merge is unchanged.
- After `replan`, a split waits exactly when it's undivided and its form was divided or waiting before. It only stops waiting when you divide it, or a replan finds no split there. `waiting` lists each such form once, and a fresh plan has none.

**Saving and restoring**
- A snapshot has the map's steps, display and number of uses. It lists each entry and spelling exactly once, oldest first, with its own form, value, count and use numbers.
- Every snapshot that you take is undamaged and restores without a plan, whatever you did to the map before. The new map has the same steps, display and number of uses, and every spelling has the same value, count and use numbers.
- Restoring, planning and replanning refuse a snapshot as damaged exactly when it has one of the faults above.
- `restore` accepts an undamaged snapshot exactly when its steps would neither merge nor split its entries. The map then has just the saved entries, under today's forms.
- A snapshot's `plan` and `replan` keep the rules for a map's, and `restore_with` accepts an undamaged snapshot on the same terms as `apply`. It keeps the saved values, spellings, counts and use numbers just as `apply` keeps a map's.
- All the rules for a map hold for a restored one, whatever snapshot it came from.
- A snapshot of Ints reads back from JSON as it was written.

**Correcting a spelling**
- `correct` is refused exactly when the old text isn't a recorded spelling, or the correction would merge or split entries. A refusal changes nothing, and nor does correcting a spelling to itself.
- The new text reaches the value that the old one did, and every other recorded spelling keeps its value. The steps, the display, the number of entries, the number of uses and the total of the counts stay the same.
- The old text is no longer recorded, and the new one has its count and its first and latest uses. If it was recorded already, it has the sum of the counts, the earlier first use and the later latest use. No other spelling's count or use numbers change.
- All the rules for a map hold for a corrected one.

**The package never panics,** and has no unproved guards, so code under `must not panic` can call it. But it stops the program if it runs out of memory, or if you record a use in a full map. That's why `stet needs` lists the opt-out `out_of_memory`. If your limits ban opt-outs, add the line `only deps/local.spellmap may use prelude.out_of_memory` to them.

### Where the proofs stop
- The rules above are proved for maps of Int, and those about a map's `plan`, `keep`, `divide`, `apply`, `snapshot`, `restore` and `restore_with` for F64 too, where `==` can't tell 0.0 from -0.0. They cover calls that return.
- `apply`, `restore_with` and `replan` compare values with `==`. So for other types, a value that a merge or a division discards may only be `==` to the one that you were shown.
- Your own code can still panic, as a sum that overflows in your `settle_with` function would.
- A function that's passed to `settle_with` is stood in for by two, in proved.stet. One gives any answer for any candidates, and the other gives any answer at any turn. One that's passed to `divide_with` is only stood in for by the first kind.

### What's only tested
- How `normalize` runs the steps, and what each does to text. The proofs go by whatever it returns.
- That each part of a divided split gets the value that you gave it, as a merge's candidate and after `apply` or `restore_with`. It's only proved that the plan records your values.
- That a plan isn't refused as stale when the map hasn't changed.
- That each use adds exactly 1 to the map's number of uses, and that `remove` and `apply` leave that number alone.
- That `divide_with` asks just once about each undivided split, and in order.
- The order in which a plan lists things, which `Refusal` or `Uncorrectable` you get, which fault a `Damage` names, and the wording of messages.
- That planning, applying and correcting don't stop the program when the map is full.
- The names in the JSON form, that a member with any other name is refused, and JSON for values other than Int, including their versions.

The tests compare the package with slow models, for any order of storing, correcting, settling, dividing, replanning and restoring, and for edited and arbitrary snapshots. They try the steps for spaces, punctuation, case and accents on all of Unicode. The scripts in test/ and slow/ try maps of up to a million spellings. They also add the package to a new project, where they run this page's examples, use other types of value, upgrade a saved value and release programs that rely on a rule.

### Relying on a rule
Your program can rely on these rules, in a claim of its own or to show that it can't panic, as with `tags.key("Go") else panic("it was just put")`. Your release then proves some of the package's claims again, for your type of value. The first time, that takes a minute or two if the program makes plans.

**Keep such a lookup in a short function, and do the same for a write through `get` or `get_or_insert`,** wherever that is in your program. Late in a function that makes many other calls on the map, the prover may give up on either. The release then calls your lookup "unproved", or says that your function doesn't preserve a claim of SpellMap's. Move those lines into a function of their own:
```stet relying
must not panic

import local/spellmap { SpellMap }

fn show_stored(edit tags: SpellMap<Int>, typed: Str) {
  tags.put(typed, 1)
  Console.print(tags.key(typed) else panic("it was just put"))
}

fn reset(edit tags: SpellMap<Int>, typed: Str) { tags.get_or_insert(typed, 0) = 0 }

fn main() {
  var tags = SpellMap<Int>.new([])
  show_stored(edit tags, "Go")
  tags.apply(tags.plan([:fold_case]))
  tags.correct("Go", "GO")
  reset(edit tags, "go")
}
```
```console relying_runs
$ stet run
Go
```
A program that makes every call has been released with integers, floats, texts, sets, lists, records and a type with its own `equals`. But that a key is still there after you've applied a plan has only been relied on for the first three, and for sets its proof may not be found. If a proof isn't found, you can still release by not relying on it. Write `must only panic explicitly` in place of `must not panic`, and `tested claim` in place of your own `claim`.
