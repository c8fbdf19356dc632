import ./stroke { outline_notation }

test "strokes are separated by spaces, slashes or lines" {
  expect outline_notation(parse_strokes("\u{feff}KAT/A  HROG\r\n\n\t* -T\n")) == "KAT/A/HROG/*/-T"
  expect parse_strokes("").is_empty()
}

expect outline_notation(parse_strokes("A KAT 20")) == "A/KAT/20"

test "a word that isn't a stroke is given with its line, however lines end" {
  text = "KAT{each("\n", "\r\n", "\r")}A dog"
  expect parse_strokes(text) fails :not_a_stroke(2, "dog")
}

test "a file that isn't UTF-8 is refused as that, whatever words it has" {
  expect parse_strokes(concat([each("", "KAT ", "dog\n"), "ß".bytes[..1]])) fails :not_utf8
}
