import ../test/keys { bookmark_crumley, down, end, escape, left, right }
import ./player { browsing, seed_5_after }

test "the table shows the traits, help and results of each person in the slice" {
  var player = browsing()
  lines = player.press("{down}{right}{right}t").lines()
  expect lines[1].contains("Brill: 20 people")
  expect lines[2] == "Age Town Season Pet Drink Travel Helped Braver Got a job Slept"
  expect lines[3] == "18-24 Brill Spring Cat Tea Foot yes yes no no"
  expect lines[22] == "18-24 Brill Spring Cat Tea Foot no no no no"
  expect player.press("{down}{escape}").contains("This year: 20 of 360 people")
}

test "an empty slice has an empty table" {
  var player = browsing()
  expect player.press("{left}t{down}").contains("65+: 0 people")
}

test "End shows the last person, and the table opens at the top again" {
  var player = seed_5_after(bookmark_crumley)
  top = player.press("t")
  expect top.contains("Crumley: 397 people")
  expect top.lines()[3].starts_with("65+ Crumley Winter Ferret Tea Foot yes yes no no")
  expect player.press(end).lines()[22].starts_with("25-44 Crumley Autumn Cat Tea Bus yes no no no")
  expect player.press("tt") == top
}
