fn entry(tenths: Int, has_tea: Bool = false, marble: Int? = none) -> Entry {
  Entry { tenths, has_tea, has_tiptoe: true, marbles: [marble == 0, marble == 1, marble == 2] }
}

fn standings(verdict: Verdict) -> List<Standing> {
  Rosette.all.map(rosette => verdict.standing(rosette))
}

test "a faster visit adds Tea and a best time, and a slower one changes nothing" {
  first = Verdict { earned: entry(416), earlier: none }
  expect standings(first) == [:missed, :newly_won, :missed] and first.is_new_best()

  faster = Verdict { earned: entry(356, has_tea: true), earlier: first.entry() }
  expect standings(faster) == [:newly_won, :won_again, :missed] and faster.is_new_best()

  slower = Verdict { earned: entry(666), earlier: faster.entry() }
  expect standings(slower) == [:missed, :won_again, :missed] and not slower.is_new_best()
  expect slower.entry() == entry(356, has_tea: true)
}

test "an equal time isn't a new best" {
  expect not Verdict { earned: entry(356), earlier: entry(356) }.is_new_best()
  expect Verdict { earned: entry(355), earlier: entry(356) }.is_new_best()
}

test "a marble counts once, and Marbles is won by the arrival that brings the last" {
  var earlier: Entry? = none, told = List<(Int, Standing)>()
  for marble in [0, 0, 1, 2, 1] {
    verdict = Verdict { earned: entry(500, marble: marble), earlier }
    told.push((verdict.entry().marbles_collected(), verdict.standing(:marbles)))
    earlier = verdict.entry()
  }

  expect told == [(1, :missed), (1, :missed), (2, :missed), (3, :newly_won), (3, :won_again)]
}
