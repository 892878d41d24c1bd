test "the line turns over without a dropped rider, who rejoins at the back" {
  var rotation = Rotation()
  rotation.drop(:camilo)
  rotation.swing_off()
  expect rotation.line == [:bastien, :dario, :eyob, :finn, :anders]
  expect rotation.dropped == [:camilo]

  rotation.rejoin(:camilo)
  expect rotation.line == [:bastien, :dario, :eyob, :finn, :anders, :camilo]
}

test "riders of the same rank keep their order" {
  var rotation = Rotation()
  rotation.arrange(rider => if rider is :anders | :dario { 1 } else { 0 })
  expect rotation.line == [:bastien, :camilo, :eyob, :finn, :anders, :dario]
}

test "the last rider left keeps riding" {
  var rotation = Rotation()
  for rider in Rider.all { rotation.drop(rider) }
  rotation.swing_off()
  expect rotation.line == [:anders]
}
