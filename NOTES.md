# Notes

## Rules that must always hold
1. Two spellings reach the same entry exactly when their normalized forms are equal.
2. The key that I'm shown is always a spelling that I supplied for that entry: the first, the latest or the most frequent, as I asked. A corrected text counts as one that I supplied.
3. Changing the normalization or restoring a snapshot only merges or splits entries by a plan that I have approved. It never discards a value unless I have settled that collision or divided that split.
4. The plan shows me every merge and every split, and what I approve is what happens, in whatever order I settle and divide. A merge that I settle by keeping a spelling ends with exactly the value that this spelling would have had without the merge.
5. A split that loses its division in replanning is never applied until I have divided it again. This goes by the split's form, so a split whose entry has a new form counts as one that I never divided.
6. Changing the normalization forgets none of my spellings, nor when and how often I used them.
7. Looking at a plan, or having a plan or a correction refused, changes nothing in my map.
8. A correction changes no entry's value, and the counts in my map add up to the same as before.
9. Nothing that I pass the package, not even a damaged snapshot, gives me a map that breaks one of these rules, or makes the package panic, short of running out of room.
10. Every snapshot that I take restores, unedited and under the same release, to a map that answers as the original would, whatever I do with it next.
11. Later releases go on reading the JSON form that README.md gives.
12. Loading as README.md shows never skips data that it doesn't know.

## Other rules
Neither SPEC.md nor README.md gives these.

**Spellings and steps**
- If several spellings are the most frequent, the one that was seen first is displayed.
- Storing under a spelling of a removed entry starts a new history.
- A `:replace` or `:substitute` step with nothing to look for changes nothing.
- A code point in the ranges of accents counts as one even if Unicode hasn't assigned it yet, so that its form won't change when it does.
- Correcting a text to itself is refused like any other correction if the text isn't a recorded spelling.

**Plans**
- A plan lists its merges, splits, candidates, parts and spellings oldest first.
- A merge of equal values has to be settled. Two tallies of 1 may have to become 2.
- Settling a merge again replaces the earlier choice. Settling one that isn't in the plan fails with `NoSuchMerge`.
- Dividing a split unsettles the merges that its parts join even if their candidates' values come out the same.
- `divide_with` stops at the first answer that has the wrong number of values, and asks about no more splits.
- `:incomparable` names a merge by its new form, and a divided split by its current form, or its saved form in a snapshot.
- A SpellMap has no `==`, so a map of other SpellMaps can't change its normalization.

**Saving**
- A plan can't be saved.
- If a snapshot has several faults, which of them is reported may depend on the order of its lists.
