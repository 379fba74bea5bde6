import ../test/keys { down, escape, left, right }
import ./player { browsing }

test "the table shows the traits, help and results of each person in the slice" {
  var player = browsing()
  lines = player.press("{down}{right}{right}t").lines()
  expect lines[1].contains("Brill: 20 people")
  expect lines[2] == "Age Town Season Pet Drink Travel Helped Braver Got a job Slept"
  expect lines[3] == "18-24 Brill Spring Cat Tea Foot yes yes no no"
  expect lines[22] == "18-24 Brill Spring Cat Tea Foot no no no no"
  expect player.press("{down}{escape}").contains("This year: 20 of 360 people")
}

test "an empty slice has an empty table" {
  var player = browsing()
  expect player.press("{left}t{down}").contains("65+: 0 people")
}
