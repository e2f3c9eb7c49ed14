// These tests see only what a user of the package does.
import spellmap { Candidate, NoSuchMerge, Part }
import ./helpers { listing, numbered }

test "a plan shows the entries that would merge, and changes nothing" {
  map = numbered([:trim], ["Go", "Zig", "go", " Go"])
  plan = map.plan([:trim, :fold_case])
  expect plan.merges.keys() == ["go"] and plan.splits.is_empty()
  expect plan.merges["go"]
    == [Candidate { spellings: ["Go", " Go"], value: 4 }, Candidate { spellings: ["go"], value: 3 }]
  expect listing(map) == "Go=4,Zig=2,go=3"
}

test "a plan shows the entries that would split" {
  plan = numbered([:trim, :fold_case], ["US", "us", "US ", "Them"]).plan([:trim])
  expect plan.splits.keys() == ["us"] and plan.merges.is_empty()
  expect plan.splits["us"].value == 3
  expect plan.splits["us"].parts == [
    Part { form: "US", spellings: ["US", "US "], total: 2 },
    Part { form: "us", spellings: ["us"], total: 1 },
  ]
}

test "a split lists each spelling once, however often it was used, and none of another entry's" {
  plan = numbered([:fold_case], ["us", "US", "us", "U.S.", "Us", "US"]).plan([:remove_punctuation])
  expect plan.splits.keys() == ["us"]
  expect plan.splits["us"].parts == [
    Part { form: "us", spellings: ["us"], total: 2 },
    Part { form: "US", spellings: ["US"], total: 2 },
    Part { form: "Us", spellings: ["Us"], total: 1 },
  ]
}

test "one part of a split can merge with another entry" {
  plan = numbered([:fold_case], ["us", "US", "U.S."]).plan([:remove_punctuation])
  expect plan.splits.keys() == ["us"] and plan.merges.keys() == ["US"]
  expect plan.merges["US"]
    == [Candidate { spellings: ["US"], value: 2 }, Candidate { spellings: ["U.S."], value: 3 }]
}

test "an entry is one candidate, with just the spellings that would join the merge" {
  plan = numbered([:fold_case], ["a-b", "ab", "A-b", "a-B", "a-b"])
    .plan([:remove_punctuation, :replace("B", "b")])
  expect plan.merges.keys() == ["ab"]
  expect plan.merges["ab"] == [
    Candidate { spellings: ["a-b", "a-B"], value: 5 },
    Candidate { spellings: ["ab"], value: 2 },
  ]
}

test "entries that trade forms neither merge nor split" {
  plan = numbered([], ["a", "b"]).plan([:replace("a", "_"), :replace("b", "a"), :replace("_", "b")])
  expect plan.merges.is_empty() and plan.splits.is_empty()
}

test "a merge is settled by keeping a value or giving a new one, and the last choice stands" {
  var plan = numbered([], ["Go", "go", "Zig", "ZIG"]).plan([:fold_case])
  expect plan.unsettled() == ["go", "zig"]
  plan.keep("ZIG")
  expect plan.unsettled() == ["go"]
  plan.keep("Go")
  plan.settle("go", 99)
  expect plan.unsettled() == []
    and plan.settled["go"] == :given(99)
    and plan.settled["zig"] == :kept("ZIG")
}

test "only a merge that's in the plan can be settled" {
  var plan = numbered([], ["Go", "go", "Zig"]).plan([:fold_case])
  expect plan.settle("zig", 0) fails NoSuchMerge { name: "zig" }
  expect plan.keep("Zig") fails NoSuchMerge { name: "Zig" }

  // This has the merge's form, but doesn't say whose value to keep.
  expect plan.keep("GO") fails NoSuchMerge { name: "GO" }
  expect plan.settled.is_empty()
}

test "settle_with leaves alone what's settled, and what it declines" {
  var plan = numbered([], ["a", "A", "b", "B", "cc", "Cc", "CC"]).plan([:fold_case])
  plan.keep("a")
  plan.settle_with(candidates => if candidates.size == 2 {
    candidates.sum(each => each.value)
  } else {
    none
  })

  expect plan.settled["a"] == :kept("a") and plan.settled["b"] == :given(7)
  expect plan.unsettled() == ["cc"]
}

test "settle_with asks once about each unsettled merge, oldest first" {
  var plan = numbered([], ["c", "a", "b", "A", "B", "C"]).plan([:fold_case])
  plan.keep("a")
  var asked = List<Text>()
  plan.settle_with(candidates => {
    asked.push(candidates[0].spellings[0])
    if asked.size == 1 { none } else { 9 }
  })

  expect asked == ["c", "b"]
  expect plan.settled.into_list() == [("a", :kept("a")), ("b", :given(9))]
}

expect "{NoSuchMerge { name: "zig" }}" == `the plan has no merge for "zig"`
