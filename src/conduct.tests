import ./candump
import ./channel { Limits }
import ./fixtures { bytes_of, first, go, observe_script, one, standard, three, two, wait }

// The term binds both sides. The result has a word for each of the script's frames: - if it isn't
// judged, ok if it keeps the term, and otherwise what's shown.
fn rulings(term: Str, script: Str, limits: Limits = standard) -> Text {
  var file = terms.Terms(), words = List<Text>()
  terms.add_line(edit file, "7E0 {term}")
  rule = file.value_at(0)[0].rule
  seen = observe_script(script, limits)
  for index, hex in script.words().filter(word => not word.starts_with("+")) {
    ruling =
      seen[index].conduct.map(conduct => conduct.judge(rule, bytes_of(hex), limits.tolerance))
    words.push(match ruling else :unjudged {
      :unjudged => "-"
      :kept => "ok"
      :broken(:time(number) | :number(number)) => "{number}"
      :broken(:bytes(bytes)) => candump.format_bytes(bytes)
    })
  }

  words.join(" ")
}

test "a reply has its delay and the tolerance, since the latest step" {
  (limits, pause) = each((standard, 4000), (Limits { ..standard, tolerance: 200 }, 4200))
  reply = each(go, wait, "320000")
  expect rulings("delay=5ms", "{first} +{pause} {wait} +{pause} {reply}", limits) == "- ok ok"
  expect rulings("delay=5ms", "{first} 300105 {one} +{pause + 1} {reply}", limits)
    == "- ok ok {pause + 1001}"
}

test "a piece has the gap on top, even where it needn't keep it" {
  limits = Limits { ..standard, gap_within_blocks: each(false, true) }
  expect rulings("delay=5ms", "{first} 300002 +6000 {one} +6001 {two}", limits) == "- ok ok 7001"
  expect rulings("delay=5ms", "{first} 300080 +131000 {one} +131001 {three}", limits)
    == "- ok ok 132001"
}

test "a frame that's ignored isn't a step, and doesn't end a run of waits" {
  expect rulings("delay=1ms", "{first} {go} {wait} {one}") == "- ok - 2000"
  expect rulings("delay=1ms", "{first} 30 {go}") == "- - 2000"
  expect rulings("waits=1", "{first} {wait} 30 {wait}") == "- ok - 2"
}

test "a run of waits ends with a grant, or with its message" {
  expect rulings("waits=1", "{first} {wait} {wait} {wait} 300100 {wait} {one} {wait} {wait}")
    == "- ok 2 3 ok - - ok 2"
  expect rulings("waits=1", "{first} {wait} {each("320000", "+1000000")} {first} {wait}")
    .ends_with("- ok")
}

test "neither is judged once a message has timed out or is out of step" {
  term = each("delay=0", "waits=0")
  opening = each(
    "{first} +1000000",
    "{first} {first}",
    "{first} 013E {first}",
    "{first} {one}",
    "{first} FF",
    "013E",
  )
  expect rulings(term, "{opening} {wait} {wait} {go} {two}").words().all(word => word == "-")
}

test "a piece that came too soon excuses the delay of the next reply, and nothing else" {
  hurried = "{first} 300205 {one} {two} +9000 {wait} +9000 {wait}"
  expect rulings("delay=5ms", hurried) == "- ok ok ok - 10000"
  expect rulings("waits=0", hurried) == "- ok - - 1 2"
  expect rulings("delay=5ms", "{first} 300005 {one} {two} +10000 {three}") == "- ok ok ok 11000"
}

test "every grant's size and gap are judged, wherever it is" {
  opening = each("", "013E", first, "{first} {first}", "{first} +1000000")
  grants = "300400 3010F5 3003F4 30110A 30000B {wait} 3008"
  expect rulings("block=4..16", "{opening} {grants}").ends_with("ok ok 3 17 0 - -")
  expect rulings("gap=500us..10ms", "{opening} {grants}").ends_with("0 ok 400 ok 11000 - -")
  expect rulings("gap=127ms", "{opening} 3000FA").ends_with("ok")
  expect rulings("gap=0ms..126ms", "{opening} 300080").ends_with("127000")
}

test "padding follows a single frame's payload, a reply's third byte and a message's end" {
  expect rulings("padding=AA", "023E00AAAAAAAAAA 0701020304050607 {first} 300000AAAAAAAAAA")
    == "ok ok ok ok"
  bad = each("023E0055AAAAAAAA", "023E00AAAAAAAA55", "023E00AAAAAAAA", "31000055AAAAAAAA", go)
  expect rulings("padding=AA", bad) == bad
  expect rulings("padding=AA", "{first} {one} {two} {three}") == "ok ok ok ok"
  expect rulings("padding=AA", "{first} {one} {two} 23151655AAAAAAAA")
    == "ok ok ok 23151655AAAAAAAA"
}

test "a piece that delivers nothing only needs its eight bytes, and a malformed frame doesn't" {
  expect rulings("padding=55", "{first} {one} {two} 241516AAAAAAAAAA {three}") == "ok ok ok ok ok"
  expect rulings("padding=55", "{first} 2107 2208 FF 30 1016") == "ok 2107 2208 - - -"
}
