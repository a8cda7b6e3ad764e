import ./samples { at, broken, finished, lesson }

fn remaining(attempts: [Attempt], can_resume: Bool, now: Minute = at(0, "09:00")) -> List<Int> {
  film = lesson("film", 1000, at(2, "10:00"), can_resume: can_resume)
  linked = attempts.map(attempt => Attempt { ..attempt, file_id: "film" })
  needs([film], linked + [finished(at(-1, "08:00"), 9, 9)], now).map(need => Int(need.remaining))
}

test "a file that resumes keeps what it had when its latest attempt began, if that broke unseen" {
  attempts = [
    broken(at(-2, "08:00"), 60, 300),
    broken(at(-3, "08:00"), 60, 900),
    Attempt { ..broken(at(-1, "08:00"), 60, none), resumed_from: 300_000 },
  ]

  expect remaining(attempts, true) == [700_000] and remaining(attempts[..2], true) == [700_000]
  expect remaining(attempts, false) == [1_000_000]
}

test "nothing is needed once the file has come, or the lesson has begun" {
  expect remaining([finished(at(-1, "08:00"), 60, 1000)], true) == []
  expect remaining([], true, now: at(2, "10:00")) == []
}

test "of two attempts in one minute, the one that resumed from further on is the later" {
  first = broken(at(-1, "08:00"), 1, 300)
  second = Attempt { ..broken(at(-1, "08:00"), 1, 400), resumed_from: 300_000 }
  expect remaining([first, second], true) == [600_000]
  expect remaining([second, first], true) == [600_000]
}

test "an attempt that reached the whole size and didn't finish leaves nothing to resume from" {
  attempts = [broken(at(-2, "08:00"), 60, 300), broken(at(-1, "08:00"), 60, 1000)]
  expect remaining(attempts, true) == [1_000_000]
}

test "a file that started over, and then broke unseen, has nothing to resume from" {
  attempts = [broken(at(-2, "08:00"), 60, 900), broken(at(-1, "08:00"), 5, none)]
  expect remaining(attempts, true) == [1_000_000]
}
