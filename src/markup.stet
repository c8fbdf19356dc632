// The commands that a translation can hold in braces, as in "{^ing}" or "Mr.{-|}".
import unicode

pub table Case | description: Str {
  capital      | "a capital"
  lower        | "a small letter"
  upper        | "all capitals"
}

// Text that's written with no space before it, after it or both. If it `carries_case`, as an
// opening quotation mark does, a pending capital waits for the next word.
pub data Affix { text: Text, attaches_before: Bool, attaches_after: Bool, carries_case: Bool }

pub type Part =
  | words(Text)
  | affix(Affix)     // {^ing} {re^} {^-^} {^} {~|"^}
  | glue(Text)       // {&a}, or digits. It attaches to other glue.
  | full_stop(Text)  // {.} {?} {!}
  | pause(Text)      // {,} {:} {;}
  | case(Case)       // {-|} {>} {<}
  | recase(Case)     // {*-|} {*>} {*<}
  | reset            // {}

// Every text is a translation. An unknown command, or a brace that's never closed, is read as
// words, so that it can be seen in the transcript.
pub fn parse(translation: Str) -> List<Part> {
  var parts = List<Part>(), piece = "", is_in_braces = false, is_escaped = false
  for char in translation.chars {
    if is_escaped and char is '{' | '}' {
      _ = piece.pop()
      piece.push_char(char)
    } else if char == '{' and not is_in_braces {
      add_words(edit parts, replace(edit piece, ""))
      is_in_braces = true
    } else if char == '}' and is_in_braces {
      parts.push(parse_command(replace(edit piece, "")))
      is_in_braces = false
    } else {
      piece.push_char(char)
    }

    is_escaped = char == '\\'
  }

  add_words(edit parts, if is_in_braces { "\{{piece}" } else { piece })
  parts
}

fn add_words(edit parts: List<Part>, piece: Str) {
  text = piece.trim_chars(" ")
  if text.is_empty() { return }
  parts.push(if text.bytes.all(byte => byte.is_digit()) { :glue(text) } else { :words(text) })
}

fn parse_command(command: Str) -> Part {
  match command {
    "" => :reset
    "-|" => :case(:capital)
    ">" => :case(:lower)
    "<" => :case(:upper)
    "*-|" => :recase(:capital)
    "*>" => :recase(:lower)
    "*<" => :recase(:upper)
    "." | "?" | "!" => :full_stop(command)
    "," | ":" | ";" => :pause(command)
    _ if command.starts_with("&") => :glue(command.trim_prefix("&"))
    else => if parse_affix(command) is some(affix) { :affix(affix) } else { :words("\{{command}}") }
  }
}

// Tells Plover's named commands, such as {:attach:re^}, from a colon that's text, as in {:^}.
fn is_named(command: Str) -> Bool {
  command.strip_prefix(":")?.chars.first() is some(first) and unicode.is_letter(first)
}

fn parse_affix(command: Str) -> Affix? {
  if is_named(command) { return none }
  attaches_before = command.starts_with("^")
  attaches_after = command.ends_with("^")
  inside = command.trim_prefix("^").trim_suffix("^")
  carries_case = inside.starts_with("~|")
  if not (attaches_before or attaches_after or carries_case) { return none }
  Affix { text: inside.trim_prefix("~|"), attaches_before, attaches_after, carries_case }
}

test "a translation is split into words and commands" {
  expect parse(`Mr. {-|}`) == [:words("Mr."), :case(:capital)]
  expect parse(`{,}you know{?}`) == [:pause(","), :words("you know"), :full_stop("?")]
  expect parse(`12{&a}`) == [:glue("12"), :glue("a")]
  expect parse(`{*-|}Street{*<}`) == [:recase(:capital), :words("Street"), :recase(:upper)]
  expect parse("").is_empty()
}

test "what isn't a known command is read as words" {
  text = each(`{#Return}`, `{PLOVER:TOGGLE}`, `{^ing`, `a}b`, `C:\steno`, `{*!}`, `{*}`, `{*<<}`)
  expect parse(text) == [:words(text)]
  expect parse(`\{^a\}`) == [:words(`{^a}`)]
}

const command_fragments: List<Text> = [":", "^", "~|", "-|", "&", ".", " ", "re", "7"]

test "a command that begins with a colon and a letter is read as words, however it goes on" (
  picks: List<u8>,
) {
  rest = picks.map(pick => command_fragments[pick % command_fragments.size]).join("")
  text = "\{:{each("a", "z", "A", "Z", "é", "Ж")}{rest}}"
  expect parse(text) == [:words(text)]
}

test "a colon that no letter follows can begin a prefix" {
  text = ":" + each("", ":", "0", " a", "-a", "_a", "—")
  expect parse("\{{text}^}")
    == [:affix(Affix { text, attaches_before: false, attaches_after: true, carries_case: false })]
}
