import ./eye

test "as the wind rises, the grass turns from green to lime, gold, silver and violet" {
  var names = List<Text>()
  for tenths in 0..=95 {
    name = eye.name_of(color_in(F64(tenths) / 10.0))
    if name != "another color" and names.last() != name { names.push(name) }
  }

  expect names == ["green", "lime", "gold", "silver", "violet"]
}
