# Reviews

## 2027-01-06, at 434aa50
**No bug was found.**

### What was tried
All of it was run from a separate project that added the package.
- 200,000 random calls against a new model in Python: storing, removing, correcting, planning, settling, dividing, replanning, applying, and restoring from JSON with its lists reversed. Use numbers began at 0, and just below 2^32, 2^53 and 2^63. Every snapshot, key, plan and refusal agreed.
- Each step but `:remove_accents` against Python, on every character of Unicode 14 but those for private use, and on 40,000 mixes of marks, jamo and spaces. All agreed. `:remove_accents` was tried by hand.
- JSON for nested optionals, NaN, infinity, -0.0, extreme integers, bytes, Maps, Sets, records and nested trees. All came back. JSON that was cut short or doubled, or had a repeated member or an unknown step, was refused.
- Up to a million spellings: dividing, keeping and removing one at a time, correcting to and fro, and correcting half a million into one. Each took two seconds or less, as did a letter with 1.5 million marks. The two slow cases are below.

### For the owner to decide
None of these is counted as a bug, but each could hurt a user. README.md gives the first five.
1. **A typo can't be corrected once the right word has an entry.** Store under "Pyhton" and "Python", and correcting the first to the second is refused as `:would_merge`. That's likely to be the usual typo. It's the open question in NOTES.md.
2. **An undivided split copies its value.** A tally is then counted in each part, and `apply` doesn't object.
3. **A snapshot can stop the program.** One whose `uses` is 2^63 - 1 restores, and the next use ends the program as out of memory.
4. **A given value overwrites an edit that `==` can't see.** Settle a merge with a candidate's Set of 1, 2, store it as 2, 1, and apply. The old order comes back.
5. **Two calls are slow in a loop.** Calling `key` for each of an entry's 200,000 spellings took 85 s. Calling `divide` for each of 40,000 splits that join the same two merges took 22 s, where `divide_with` took 0.03 s.
6. **The order of steps matters for more than `:trim`.** `[:fold_case, :nfkc]` turns "™" into "TM", which "tm" doesn't reach. "ᾳ" reaches "α" under `[:remove_accents, :fold_case]`, but not in the other order.
7. **`:remove_accents` only removes U+0300 to U+036F.** It leaves rarer accents, such as U+1DC4 on a Latin "a", and the ties U+FE20 and U+FE21 that library catalogs use.
8. **`:trim` leaves a byte-order mark and a zero-width space,** which Unicode doesn't count as whitespace. So a pasted label can look the same as another and not reach its entry.

### What README.md called proved
Two slips were put in a scratch copy together. All 217 claims were still proved, and 18 tests failed.
- **`share_of` returned none for every part,** so that every division was ignored. The claims find a part's value with the same helper as the code, and it has no claim. README.md called it proved that a part gets the value that you gave it.
- **`record_use` added 2 to the number of uses.** No claim says how far a use raises that number, or that `remove` and `apply` leave it alone.

From reading the claims: `apply` compares a plan's lists in order, and their order has no claim. So it's only tested that a plan isn't refused as stale when the map hasn't changed.
