fn signs(levels: [Level], percent: Percent) -> Topic {
  var all = levels.map(level => Standing { question: "q", topic: "signs", level, due: none })
  all.push(Standing { question: "other", topic: "rules", level: 3, due: none })
  summarize("signs", all, 3, Mastery { level: 2, percent })
}

test "a topic counts its own questions by level" {
  expect signs([0, 2, 3, 2], 75) == Topic {
    name: "signs",
    questions: 4,
    by_level: [1, 0, 2, 1],
    mastered: 3,
    needed: 3,
    is_current: true,
  }
}

test "the number needed is rounded up" {
  expect signs([1, 2, 2], 66).is_current
  expect not signs([1, 2, 2], 67).is_current
}

test "a topic with no questions is never current" { expect not signs([], 1).is_current }
