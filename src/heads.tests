test "nothing after a head is used" {
  rest = each(`"body"`, `"body":`, `"b\u006fdy":NaN}`, `"variables":1}`, `"body":1,"id":8}`)
  expect read_head(`{"id":7,"type":"answer",` + rest) == :answer(7)
}

test "a head is read as strictly as any message" {
  head = each(
    `{"type":"answer"`,
    `{"id":7`,
    `{"type":"answer","id":7.0`,
    `{"type":"answer","id":7,"id":7`,
    `{"type":"answer","id":7,"thread":1`,
    `{"type":"answer","id":7,"more":{"a":1`,
    `{"type":"answer","id":7,`,
    `{"type":"answer","id":7}`,
    `{"body":1,"type":"answer","id":7`,
    `log: {"type":"answer","id":7`,
    `{"type":"installed","at":{"file":"a","line":1}`,
  )
  expect read_head(head + each(`,"body":NaN}`, `,"variables":NaN}`)) is none
}

test "a line with neither a body nor variables has no head, since its id may have been cut short" {
  expect read_head(`{"type":"answer","id":7` + each("", "}", ",", `,"bod`, `,"bodie":1}`)) is none
}

test "a head may end at 4 KiB, and no later" {
  start = `{"type":"answer","id":`
  gap = " ".repeat(each(0, 1, 5000))
  rest = "7{gap},{gap}\"body\":NaN}"
  expect read_head(start.pad_end(4095) + rest) == :answer(7)
  expect read_head(start.pad_end(4096) + rest) is none
}

test "a head doesn't end inside a file's name" (place: messages.Place) {
  ending = each("", ",", `\`, `","variables":`, `,"body"`, "},", "é")
  file = messages.FileName.of(place.file.first_bytes(400) + ending) else panic("it's a valid name")
  stop = Stop { cause: :breakpoint, at: messages.Place { ..place, file } }
  good = json.encode(Report.stopped(stop))
  expect read_head(good[..good.size - 1] + `,"variables":NaN}`) == :stopped(stop)
}
