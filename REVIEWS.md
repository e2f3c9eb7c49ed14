# Reviews

## 2027-01-06, at 434aa50
**No bug was found.**

### What was tried
All of it was run from a separate project that added the package.
- 200,000 random calls against a new model in Python: storing, removing, correcting, planning, settling, dividing, replanning, applying, and restoring from JSON with its lists reversed. Use numbers began at 0, and just below 2^32, 2^53 and 2^63. Every snapshot, key, plan and refusal agreed.
- Each step but `:remove_accents` against Python, on every character of Unicode 14 but those for private use, and on 40,000 mixes of marks, jamo and spaces. All agreed. `:remove_accents` was tried by hand.
- JSON for nested optionals, NaN, infinity, -0.0, extreme integers, bytes, Maps, Sets, records and nested trees. All came back. JSON that was cut short or doubled, or had a repeated member or an unknown step, was refused.
- Up to a million spellings: dividing, keeping and removing one at a time, correcting to and fro, and correcting half a million into one. Each took two seconds or less, as did a letter with 1.5 million marks. The two slow cases are below.

### For the owner to decide
None of these is counted as a bug, but each could hurt a user. README.md gives the first five.
1. **A typo can't be corrected once the right word has an entry.** Store under "Pyhton" and "Python", and correcting the first to the second is refused as `:would_merge`. That's likely to be the usual typo. It's the open question in NOTES.md.
2. **An undivided split copies its value.** A tally is then counted in each part, and `apply` doesn't object.
3. **A snapshot can stop the program.** One whose `uses` is 2^63 - 1 restores, and the next use ends the program as out of memory.
4. **A given value overwrites an edit that `==` can't see.** Settle a merge with a candidate's Set of 1, 2, store it as 2, 1, and apply. The old order comes back.
5. **Two calls are slow in a loop.** Calling `key` for each of an entry's 200,000 spellings took 85 s. Calling `divide` for each of 40,000 splits that join the same two merges took 22 s, where `divide_with` took 0.03 s.
6. **The order of steps matters for more than `:trim`.** `[:fold_case, :nfkc]` turns "™" into "TM", which "tm" doesn't reach. "ᾳ" reaches "α" under `[:remove_accents, :fold_case]`, but not in the other order.
7. **`:remove_accents` only removes U+0300 to U+036F.** It leaves rarer accents, such as U+1DC4 on a Latin "a", and the ties U+FE20 and U+FE21 that library catalogs use.
8. **`:trim` leaves a byte-order mark and a zero-width space,** which Unicode doesn't count as whitespace. So a pasted label can look the same as another and not reach its entry.

### What README.md called proved
Two slips were put in a scratch copy together. All 217 claims were still proved, and 18 tests failed.
- **`share_of` returned none for every part,** so that every division was ignored. The claims find a part's value with the same helper as the code, and it has no claim. README.md called it proved that a part gets the value that you gave it.
- **`record_use` added 2 to the number of uses.** No claim says how far a use raises that number, or that `remove` and `apply` leave it alone.

From reading the claims: `apply` compares a plan's lists in order, and their order has no claim. So it's only tested that a plan isn't refused as stale when the map hasn't changed.

## 2027-01-06, at 48eb837
This review looked where the first didn't. **It found one bug,** which stops a user's release, and gives no wrong answer.

### The bug: a program that relies on a proved rule can't be released once it applies a plan
**Input.** Add the package to a new project, make this its src/main.stet, and run `stet release`:
```stet
must not panic

import local/spellmap { SpellMap }

fn main() {
  var tags = SpellMap<Int>.new([])
  tags.put("Go", 1)
  Console.print(tags.key("Go") else panic("it was just put"))
  tags.apply(tags.plan([:fold_case]))
}
```
**The right answer.** It's released, as it is without the `apply` line. README.md says that code under `must not panic` can call the package, and that it's proved for maps of Int that a spelling reaches the value that was `put` under it.

**What it did.** `release: FAILED: the claim at deps/local.spellmap/proofs/dividing.stet:95 isn't proved.` That's in the package, and not in the user's code.
- `stet prove --thorough` fails there too. So does `stet prove` for similar programs whose values are Text or Sets, after two minutes.
- A program without `must not panic` fails the same way if it applies a plan, and has a function that calls `tags.put(typed, 1)` and claims `tags.has(typed)`.
- With `else ""` in place of the panic, it's released. `stet prove deps` passes, and so does the package's own `stet prove --thorough`.

### What else was tried
All of it was run from separate projects that added the package.
- Releasing and running README.md's example of saving.
- 300 random sessions of 300 calls, built natively, for JavaScript and for WebAssembly. Their snapshots agreed.
- 200,000 texts under lists of up to six steps, with `:remove_accents` the commonest, against Python. All agreed.
- Eight tasks that made 160,000 tallies in one shared map while they changed its normalization. None was lost. Values with a cleanup were each cleaned up once, and never by a correction.
- JSON for versioned records, defaults, variants, decimals, moments, deep trees and ten million entries (1.3 GB). All came back, apart from items 2 and 3 below, and trees that were refused as too deep to write.
- Shuffled snapshots of 400,000 spellings whose use numbers were from 1 to 23 trillion apart, a value of a million items, nested maps, and three million stores and removals. Each took under four seconds.

### For the owner to decide
None of these is counted as a bug, but each could hurt a user. The first review's eight are still open.
1. **Replanning drops a division, and nothing then objects.** In README.md's example of dividing, tally "polish" once more before applying. The plan is stale, but `words.apply(words.replan(plan))` succeeds, with "polish" 4 and "Polish" 4 from four tallies. A dropped choice for a merge would be refused as `:unsettled`.
2. **A snapshot inside a user's own record loses its values' versions,** unless that record says `is_saved = true`. Take a value whose version 2 turns dollars into cents, in `data App is Json { tags: Snapshot<Item> }`. An old price of 3 dollars reads as 3 cents. A new one of 300 cents becomes 30,000 if `tags` is decoded by itself. `stet doc SCHEMAS` gives that rule, but README.md says with no condition that a value is written with its version.
3. **Loading as README.md does can erase data.** Its `json.decode` skips members that it doesn't know. So an older program drops a field that a newer one added to the values, and saves them without it. An optional value whose member is mistyped as `"valeu"` becomes none. `json.decode_saved` refuses both, and `stet doc json.decode` advises it for a file that's saved again.
4. **An empty plan can send a lookup to another entry's value.** Fold case, and store 1 under "re-sign" and 2 under "RESIGN". A plan for `[:remove_punctuation]` has no merge or split, yet it changes what "RE-SIGN" reaches from 1 to 2. NOTES.md says that a plan only covers recorded spellings, but README.md doesn't.
5. **An old plan can undo a newer normalization.** Store under "Go", plan for `[:trim]`, apply a plan for `[:fold_case]`, and then apply the first. It isn't stale, and case is no longer folded.
6. **Labels that normalize to nothing overwrite each other.** Under `[:remove_punctuation]`, storing under "#" replaces the value of "???". NOTES.md allows it, but README.md doesn't warn of it.
