import system { FakeLog, FakeStdout }

test "the demo recovers the six rules, and finds the hidden dependency" {
  var stdout = FakeStdout.new()
  code = with Console = edit stdout, Log = FakeLog.new() { main() }
  expect code == 0

  text = stdout.out.utf8_lossy()
  rules = text.lines()[1..7].map(line => {
    words = line.words().list()
    words[1..words.size - 1].map(word => copy word).join(" ")
  })

  expect rules == [
    "<= 20 hatchback, estate, van any decline",
    "<= 29 coupe, roadster any decline",
    "21 to 74 hatchback, estate, van <= 85000 standard",
    ">= 21 hatchback, estate, van >= 85001 refer",
    ">= 30 coupe, roadster any high",
    ">= 75 hatchback, estate, van <= 85000 high",
  ]

  expect text.contains(`which gave ["high", "standard"]`)
}
