test "a job is freed once, by the last of its waits, even one that's named twice" {
  var walk = Walk([[3, 1], [], [1, 1], [], [3]]), freed = List<Size>()
  expect walk.first_jobs() == [1, 3]

  walk.mark_done(1, at => freed.push(at))
  expect freed == [2]

  walk.mark_done(3, at => freed.push(at))
  expect freed == [2, 0, 4]
}
