fn finishes(times: [Milliseconds]) -> List<Finish> {
  Rider.all.map(rider => Finish { rider, time: times[Int(rider)] })
}

expect counting_finish(finishes([60, 40, 10, 50, 30, 20])) == Finish { rider: :bastien, time: 40 }

test "a dead heat for fourth gives that time" {
  expect counting_finish(finishes([7, 7, 1, 9, 7, 2])).time == 7
  expect counting_finish(finishes([5, 5, 5, 5, 5, 5])).time == 5
}
