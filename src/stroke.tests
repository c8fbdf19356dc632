fn respelled(text: Str) -> Text? { Stroke.parse(text).map(stroke => stroke.notation()) }

test "a stroke in its usual spelling reads back the same" {
  text = each("KAT", "-G", "TP-PL", "*", "KPA*", "S", "-S", "1-9", "50", "#", "#K", "12K")
  expect respelled(text) == text
}

test "other spellings of a stroke mean the same keys" {
  expect respelled("KA-T") == "KAT" and respelled("S-") == "S" and respelled("-E") == "E"
  expect respelled("#S-T") == "1-9" and respelled("#1") == "1" and respelled("TPPL") == "TP-PL"
}

expect Stroke.parse("*") == correction
expect Stroke.parse("T") != Stroke.parse("-T")

test "text that isn't in steno order isn't a stroke" {
  expect Stroke.parse(each("", "-", "TAK", "kat", "K--T", "AT-S", "ZZ", "K T", "21", "É")) is none
}

test "any keys can be written and read back" (bits: u32) {
  stroke = Stroke(bits % ((1 << key_count) - 1) + 1)
  expect Stroke.parse(stroke.notation()) == stroke
}

fn digits_of(text: Str) -> Text? { Stroke.parse(text)?.digits() }

test "a number stroke has its digits, however it's spelled" {
  expect digits_of(each("1-9", "19", "#S-T", "#1-T")) == "19"
  expect digits_of("-7") == "7" and digits_of("#STPHAO-FPLT") == "1234506789"
  expect digits_of(each("12K", "1*9", "#", "#K", "1E", "-9D", "S-T")) is none
}

test "any digit keys make a number with the bar, and none without it or with another key" {
  digit_keys = [1, 2, 4, 6, 8, 9, 13, 15, 17, 19]
  for chosen in 1..1 << digit_keys.size {
    var keys: u32 = 0, digits = ""
    for at, key in digit_keys {
      if (chosen >> at) & 1 == 0 { continue }
      keys |= u32(1) << key
      digits.push_char(Char("1234506789"[at]))
    }

    expect Stroke(keys | 1).digits() == digits and Stroke(keys).digits() is none
    for other in 1..key_count {
      if not digit_keys.has(other) { expect Stroke(keys | 1 | (u32(1) << other)).digits() is none }
    }
  }
}

test "the tape gives each key its own column" {
  expect Stroke.parse("KAT")?.tape_row() == "   K    A          T   "
  expect Stroke.parse("1-9")?.tape_row() == "#S                 T   "
}

test "an outline has a stroke on both sides of each slash" {
  expect parse_outline("KAT/A/HROG")?.size == 3
  expect parse_outline(each("", "KAT/", "/KAT", "KAT//A")) is none
}

expect SuffixKey.all.map(key => key.stroke.notation()) == ["-Z", "-D", "-S", "-G"]

// What's left of the stroke without each of the suffix keys that can be taken out.
fn rests(text: Str) -> List<Text> {
  stroke = Stroke.parse(text) else panic("{text} isn't steno")
  SuffixKey.all.filter_map(key => stroke.without(key)?.notation())
}

test "a suffix key is taken out of a stroke wherever it sits" {
  expect rests("KAGT") == ["KAT"] and rests("1-S") == ["1"] and rests("K*S") == ["K*"]
  expect rests("-GSDZ") == ["-GSD", "-GSZ", "-GDZ", "-SDZ"]
}

test "a left-hand S isn't a suffix key, and the rest can't be nothing or a lone *" {
  expect rests(each("SKAT", "-Z", "-D", "-S", "-G", "*Z", "*D", "*S", "*G")).is_empty()
}
