fn Sources.send(edit self, file: FileName, size: Size) -> Bool {
  @put(Script { file, lines: ["", "hello"], size })
}

fn Sources.has(self, file: FileName) -> Bool { @land(Place { file, line: 1 }, "hello") != :as_set }

test "a breakpoint only moves if it has a text, and by its own file's latest source" {
  var sources = Sources()
  at = Place { file: "inn.ink", line: 1 }
  expect sources.send("Inn.ink", 1) and sources.land(at, "hello") == :as_set
  expect sources.send("inn.ink", 1) and sources.land(at, "hello") == :found(2)
  expect sources.land(at, none) == :as_set
  expect sources.put(Script { file: "inn.ink", lines: [] })
  expect sources.land(at, "hello") == :text_gone
}

test "there's room for 1,000 files, and each can still be replaced" {
  var sources = Sources()
  for number in 1..=1000 { expect sources.send("{number}.ink", 50) }
  expect not sources.send("inn.ink", 50) and not sources.has("inn.ink")
  expect sources.send("7.ink", 60) and sources.has("7.ink")
}

test "there's room for 16 MiB, and a source that's refused frees what its file had" {
  var sources = Sources()
  expect sources.send("inn.ink", 100) and sources.send("cave.ink", (16 << 20) - 100)
  expect not sources.send("road.ink", 1)
  expect sources.send("inn.ink", 100)

  expect not sources.send("inn.ink", 101)
  expect not sources.has("inn.ink") and sources.has("cave.ink")
  expect sources.send("road.ink", 100)
}
