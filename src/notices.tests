test "any notice is one line, which reads back the same" (notice: Notice) {
  line = notice.line(Moment.epoch())
  expect line.find('\n') == line.size - 1
  expect json.decode_strict<Line>(line).notice.value == notice
}
