# Notes

## Open questions
SPEC.md is silent on these. Each says what the package does today.
- **Which part of a split entry gets its value?** Every part gets a copy, so that each spelling still finds what it found before. If the values are tallies, their total grows: a tally of 3 that splits three ways comes back as 9, if the parts are merged again by adding. The other way is to have the user settle each split, as they do a merge.
- **Is a merge of equal values a collision?** Yes. Two tallies of 1 may have to become 2, and only the user knows.
- **Does a lookup count as seeing a spelling?** No. Only storing under a spelling, or recording a use of it, does.
- **What's a character, to `:substitute`?** A code point. So substituting "love" for ❤️ gives "lovelove", and removing 🇺🇸 makes one key of 🇸🇪 and 🇪🇸. Going by what a reader sees would mend those, and break lists such as "\r\n" or a row of Arabic vowel marks, which would each become one character.
- **May the package use an opt-out?** It uses `out_of_memory` when its count of uses is full, so that code under `must not panic` can call it. A program that bans opt-outs has to allow that one. With a plain guard instead, that program could use the package as it is, and code under `must not panic` couldn't.

## Rules that must always hold
1. Two spellings reach the same entry exactly when their normalized forms are equal.
2. The key that I'm shown is always a spelling that I supplied for that entry: the first, the latest or the most frequent, as I asked.
3. Changing the normalization never discards a value unless I have settled that collision.
4. The plan shows me every merge and every split, and what I approve is what happens.
5. Looking at a plan, or having one refused, changes nothing in my map.
6. Changing the normalization forgets none of my spellings, nor when and how often I used them.
7. Nothing that I pass the package makes it panic, short of running out of room.
8. A merge that I settle by keeping a spelling ends with exactly the value that this spelling would have had without the merge.

## Other rules
- If several spellings are the most frequent, the one that was seen first is displayed.
- Any text is a spelling. Those that normalize to the empty text share an entry like any other.
- Removing an entry forgets its spellings, so storing under one again starts a new history.
- A plan only covers spellings that were recorded. One that was only looked up may reach another entry afterward, or none.
- A plan lists its merges, splits, candidates, parts and spellings oldest first.
- Replacing a value with one that's `==` to it, such as 0.0 with -0.0, doesn't make a plan stale.
- Settling a merge again replaces the earlier choice. Settling one that isn't in the plan fails with `NoSuchMerge`.
- A `:replace` or `:substitute` step with nothing to look for changes nothing.
