import ./samples { example }
import ./screens { frame_after }

const readme: [u8] = embed "../README.md"

test "the screens in README.md are what its keys show" {
  (lead_in, keys) = each(("one is left:", "/grandpa\r"), ("open its history:", "/grandpa\r\r"))
  text = readme.utf8_lossy()
  rest = text.cut_text("{lead_in}\n\n").1 else panic("README.md has the example")
  printed = rest.cut_text("\n\n").0.lines().map(row => row.trim_prefix("    "))
  screen = frame_after(example(), [keys]).text()
  expect printed.size >= 2
  expect screen.lines().map(row => row.trim_end()).join("\n").contains(printed.join("\n"))
}
