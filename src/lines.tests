fn whole(text: Str) -> Line { Line { bytes: copy text.bytes } }

test "a line ends at LF, CR or both, wherever the chunks end" {
  output = "one\ntwo\r\n\nthree\rfour"
  at = each(0..=output.size)
  var splitter = Splitter()
  lines = splitter.split(output.bytes[..at]) + splitter.split(output.bytes[at..])
  expect lines == [whole("one"), whole("two"), whole("three")]
  expect splitter.finish() == Line { ..whole("four"), is_cut: true }
}

test "an overlong line is cut, and the next one isn't" {
  var splitter = Splitter()
  longest = "x".repeat(max_line_bytes)
  expect splitter.split("{longest}\n{longest}y\nnext\n")
    == [whole(longest), Line { ..whole(longest), is_cut: true }, whole("next")]
}
