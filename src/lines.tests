fn span(start: Size, end: Size) -> Span { Span { start, end, owner: :uncertain(:unseen), step: 0 } }

fn line(number: Int, text: Str, is_whole: Bool) -> Line {
  Line { number, text: text.bytes, is_whole }
}

expect count("") == 0
expect count("a\n\n") == 2
expect count("a\nb") == 2

test "a span that ends inside a line takes only part of it" {
  expect touched_by("one\ntwo\nthree\nfour", [span(4, 10)])
    == [line(2, "two", is_whole: true), line(3, "three", is_whole: false)]
}

test "a line keeps the CR of a CR LF, and needn't have a newline" {
  expect touched_by("a\r\nb", [span(0, 4)])
    == [line(1, "a\r", is_whole: true), line(2, "b", is_whole: true)]
}

test "agrees with a count that goes byte by byte" (cells: List<(Bool, Bool)>) {
  var contents = List<u8>(), spans = List<Span>(), taken_by_line: List<List<Bool>> = [[]]
  for at, (is_newline, is_taken) in cells {
    contents.push(if is_newline { '\n' } else { 'x' })
    if is_taken { spans.push(span(at, at + 1)) }
    taken_by_line[taken_by_line.size - 1].push(is_taken)
    if is_newline { taken_by_line.push([]) }
  }

  var expected = List<(Int, Bool)>()
  for index, taken in taken_by_line {
    if taken.has(true) { expected.push((index + 1, not taken.has(false))) }
  }

  expect touched_by(contents, spans).map(found => (found.number, found.is_whole)) == expected
}
