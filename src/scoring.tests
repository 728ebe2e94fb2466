test score {
  []                 => Score { total: 0, bonus: 0, streak: 0 }
  [5]                => Score { total: 5, bonus: 0, streak: 1 }
  [5, 5, 5]          => Score { total: 18, bonus: 3, streak: 3 }
  [5, 5, none]       => Score { total: 11, bonus: 1, streak: 0 }
  [5, 5, none, 5]    => Score { total: 16, bonus: 1, streak: 1 }
  [1, 1, 1, 1, 1, 1] => Score { total: 18, bonus: 12, streak: 6 }
}

fn ranks(totals: [Int]) -> List<Int> {
  ranked(totals.map(total => Score { total })).map(standing => standing.rank)
}

expect ranks([3, 7, 0, 7]) == [3, 1, 4, 1]
expect ranks([]) == []
