# Notes

## Open questions
The owner hasn't said. Each says what the package does today.
- **Should a split wait if its entry's form has changed since it was divided?** It doesn't, since a split is known by its form. Say that I divide a split, and then apply another plan, or restore a snapshot with outdated forms, so that the entry gets a new form. Replanning finds no split at the old form, and takes the one at the new form for one that I never divided, so its value is copied. The other way is to follow the split by its spellings.

## Rules that must always hold
1. Two spellings reach the same entry exactly when their normalized forms are equal.
2. The key that I'm shown is always a spelling that I supplied for that entry: the first, the latest or the most frequent, as I asked.
3. Changing the normalization never discards a value unless I have settled that collision or divided that split.
4. The plan shows me every merge and every split, and what I approve is what happens, in whatever order I settle and divide.
5. Looking at a plan, or having one refused, changes nothing in my map.
6. Changing the normalization forgets none of my spellings, nor when and how often I used them.
7. Nothing that I pass the package makes it panic, short of running out of room.
8. A merge that I settle by keeping a spelling ends with exactly the value that this spelling would have had without the merge.
9. Every snapshot that I take restores, unedited and under the same release, to a map that answers as the original would, whatever I do with it next.
10. No snapshot, however damaged, makes restoring or planning panic, or gives me a map that breaks one of these rules.
11. Restoring never merges or splits entries, or discards a value, except by a plan that I have approved.
12. Later releases go on reading the JSON form that README.md gives.
13. A correction changes no entry's value, and the counts in my map add up to the same as before.
14. A correction that's refused changes nothing.
15. A split that loses its division in replanning is never applied until I have divided it again.
16. Loading as README.md shows never skips data that it doesn't know.

## Other rules
The owner has decided these:
- A merge of equal values has to be settled. Two tallies of 1 may have to become 2.
- A lookup isn't a use. Only storing under a spelling, or recording a use of it, is.
- Applying a plan needs values that have `==`, so a map of other SpellMaps can't change its normalization.
- To `:substitute`, a character is a code point.
- The one opt-out stays. It's `out_of_memory`, for when a map's count of uses is full.
- A part that joins a merge with a value that doesn't equal itself is refused. `divide` takes the value, and the plan is then `:incomparable` until the split is divided another way.
- Plans aren't saved, and the package touches no files.
- A corrected text counts as a spelling that I supplied, though a correction isn't a use.
- A correction may change the normalized form only for an entry's one spelling, and to a form that's free. It never merges or splits entries.

These are the package's own:
- If several spellings are the most frequent, the one that was seen first is displayed.
- Any text is a spelling. Those that normalize to the empty text share an entry like any other.
- Removing an entry forgets its spellings, so storing under one again starts a new history.
- A plan only covers spellings that were recorded. One that was only looked up may reach another entry afterward, or none.
- A plan lists its merges, splits, candidates, parts and spellings oldest first.
- Replacing a value with one that's `==` to it, such as 0.0 with -0.0, doesn't make a plan stale.
- Settling a merge again replaces the earlier choice. Settling one that isn't in the plan fails with `NoSuchMerge`.
- A code point in the ranges of accents counts as one even if Unicode hasn't assigned it yet, so that its form won't change when it does.
- A `:replace` or `:substitute` step with nothing to look for changes nothing.
- Dividing a split unsettles the merges that its parts join even if their candidates' values come out the same.
- `divide_with` stops at the first answer that has the wrong number of values, and asks about no more splits.
- `:incomparable` names a merge by its new form, and a divided split by its current form, or its saved form in a snapshot.
- If a snapshot has several faults, which of them is reported may depend on the order of its lists.
- Correcting a text to itself is refused like any other correction if the text isn't a recorded spelling.
- A correction that would both merge and split entries is refused as `:would_merge`.
