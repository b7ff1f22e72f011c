const least = Int.min_value()
const greatest = Int.max_value()

test "a bucket has its start and not the next one's, before 1970 too" {
  expect [-11, -10, -1, 0, 9, 10].map(time => Buckets.stepped(10).time_of(time))
    == [-20, -10, -10, 0, 0, 10]
}

test "a start below the least time is given as that time" {
  expect [least, least + 807, least + 808].map(time => Buckets.stepped(1000).time_of(time))
    == [least, least, least + 808]
}

test "the greatest step cuts time into four buckets" {
  times = [least, least + 1, -1, 0, greatest - 1, greatest]
  expect times.map(time => Buckets.stepped(greatest).time_of(time))
    == [least, -greatest, -greatest, 0, 0, greatest]
}

test "a single bucket has every time" (time: Int) { expect Buckets.single(7).time_of(time) == 7 }
