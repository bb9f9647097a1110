import ./units { Hours }

fn parts(available: Hours, taken: Hours, wanted: Hours) -> List<Hours> {
  shares = split(available, taken, wanted)
  [shares.claimable, shares.twice, shares.other_grants, shares.other_work]
}

expect parts(140, 40, 70) == [70, 0, 40, 30]
expect parts(140, 40, 100) == [100, 0, 40, 0]
expect parts(140, 60, 100) == [80, 20, 40, 0]
expect parts(140, 60, 200) == [80, 60, 0, 0]
expect parts(0, 0, 10) == [0, 0, 0, 0]
