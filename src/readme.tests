// README.md's example has to run as it's shown.
import ../test/keys { bookmark_crumley, send_and_open, to_recap }
import ./player { seed_5_after }

const readme: [u8] = embed "../README.md"

test "each screen in README.md's example has the lines that are shown for it" {
  shown = readme.utf8_lossy()
    .split_text("```text\n")
    .list()[1..]
    .map(part => Text(part.cut_text("```").0))
  steps: List<Text> = [bookmark_crumley, send_and_open(1), to_recap]
  expect shown.size == steps.size

  var player = seed_5_after("")
  for index, step in steps {
    screen = player.frame_after(step).text()
    drawn = screen.lines().map(line => Text(line.trim_end()))
    for line in shown[index].lines() { expect drawn.has(line) }
  }
}
