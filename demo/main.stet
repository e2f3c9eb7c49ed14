// Tallies the tags that people typed, and then tries out a new normalization for them.
import spellmap { Plan, SpellMap }

fn main() {
  var tags = SpellMap<Int>.new([:trim, :fold_case], :most_frequent)
  for typed in ["sci-fi", "Sci-Fi", "Sci-Fi", "SciFi", "Café", "cafe", "Poetry", " poetry"] {
    tags.get_or_insert(typed, 0) += 1
  }

  print_tags(tags)

  var plan = tags.plan([:fold_case, :remove_accents, :remove_punctuation, :trim])
  print_plan(plan)
  tags.apply(plan) catch refusal { Console.print("refused: {refusal}") }

  // A total that's too large for an Int would leave its merge unsettled.
  plan.settle_with(candidates => Int.of(candidates.sum(candidate => i128(candidate.value))))
  tags.apply(plan)
  print_tags(tags)

  // Minding accents again splits Café from cafe, and each takes its own share of the tally.
  plan = tags.plan([:fold_case, :remove_punctuation, :trim])
  print_plan(plan)
  plan.divide_with((_, parts) => parts.map(part => part.total))
  tags.apply(plan)
  print_tags(tags)
}

fn print_tags(tags: SpellMap<Int>) {
  Console.print("tags: {tags.items().map(tag => "{tag.key} ({tag.value})").join(", ")}")
}

fn print_plan(plan: Plan<Int>) {
  for _, candidates in plan.merges {
    shown = candidates.map(candidate => "{candidate.spellings.join("/")} ({candidate.value})")
    Console.print("merge: {shown.join(" + ")}")
  }

  for _, split in plan.splits {
    shown = split.parts.map(part => "{part.spellings.join("/")} ({part.total})")
    Console.print("split of {split.value}: {shown.join(" | ")}")
  }
}
