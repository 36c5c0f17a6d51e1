import ./helpers { day, survey }

test "a stand is healthy until a survey finds beetles" {
  expect Infestation.of([]) is none
  expect Infestation.of([survey(20, []), survey(30, [("B", 0)])]) is none
  expect Infestation.of([Survey { ..survey(20, []), infested_since: day(15) }])
    == Infestation { began: day(15), first_graded: none }
}

test "the first damage dates from the earliest estimate, and the rest from when it's found" {
  infestation = Infestation.of([
    Survey { ..survey(80, [("B", 20)]), infested_since: day(40) },
    survey(50, [("B", 10)]),
    survey(20, []),
  ]) else panic("two surveys found damage")
  expect [45, 50, 51].map(found => infestation.date_of_loss(day(found), []))
    == [day(40), day(40), day(51)]
}

test "later damage dates from the earliest estimate of the day it's found" {
  infestation = Infestation { began: day(40), first_graded: day(50) }
  visits = [
    Survey { ..survey(80, [("B", 20)]), infested_since: day(70) },
    survey(80, []),
    Survey { ..survey(80, []), infested_since: day(60) },
  ]

  expect infestation.date_of_loss(day(80), visits) == day(60)
}
