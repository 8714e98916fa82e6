fn poured(edit basket: Basket, is_held: Bool, ticks: Int) -> Int {
  var count = 0
  for _ in 0..ticks { count += basket.tick(is_held) }
  count
}

test "the stream thickens for three seconds, and then holds steady" {
  var basket = Basket()
  var seconds = List<Int>()
  for _ in 0..5 { seconds.push(poured(edit basket, true, 60)) }
  expect 0 < seconds[0] < seconds[1] < seconds[2] < seconds[3]
  expect seconds[3..] == [330, 330]
}

test "letting go stops the stream at once, and the next one starts thin" {
  var basket = Basket()
  _ = poured(edit basket, true, 200)
  expect poured(edit basket, false, 45) == 0 and basket.tilt == 0.0
  expect poured(edit basket, true, 10) == 14
}
