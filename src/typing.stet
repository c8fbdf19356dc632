// Turns one translation into text: its spaces, its capitals and the spelling of its suffixes.
//
// The end of the text is measured in three ways. Of `"re-hope`:
// - the token is all of it, since a token is the text between two spaces;
// - the last word, whose case a command changes, is re-hope;
// - the letters, which a suffix may respell, are hope.
import unicode
import ./casing { Change, Tail, in_case, joined_bytes, last_chars, letters_bytes }
import ./markup { Affix, Case, Part }
import ./spelling { Rule }

// All that the text so far passes on to the next translation.
pub data Pending {
  case: Case? = none,
  attaches: Bool = false,
  is_glue: Bool = false,
  // After {^}, a suffix is attached as it is. The letters are kept, for a further one to respell.
  keeps_spelling: Bool = false,
  // The letters at the end of the text that a suffix may respell, as they were typed.
  letters: Text = "",
  tail: Tail = Tail {},
}

// Those letters as they now read, since a command may have changed their case.
pub fn Pending.cased_letters(self) -> Str { last_chars(@tail.text, @letters.char_count()) }

// The last token, or the end of a long one: those letters, and some of what's joined on before
// them. It's only for showing.
fn Pending.token_end(self) -> Str { @tail.text.last_bytes(@letters.size + joined_bytes) }

// A transcript begins with a capital, and with no space.
pub const at_start = Pending { case: :capital, attaches: true }

// A suffix that was attached, such as carry, ed and carried. Of a long token, `token` and `result`
// have just the end. `token_start` is where all of it starts on the page.
pub data Attachment { token: Text, suffix: Text, result: Text, rule: Rule, token_start: Size }

// What a translation does: it takes `erased` bytes off the end of the text, adds `text`, and then
// makes `changes` to the case of the page.
pub data Output {
  erased: Size,
  text: Text,
  changes: List<Change> = [],
  // The start of the word that its first {*-|}, {*>} or {*<} acts on, even to no effect. If that
  // command found no last word, it's where the page then ended. It's none if there's no command.
  target: Size? = none,
  attachments: List<Attachment>,
  pending: Pending,
}

// Where its text goes on the page.
pub fn Output.start(self) -> Size { @pending.tail.size - @text.size }

// It erases only from the letters before it, which have `letters_size` bytes, and the letters that
// it leaves to be respelled don't begin any earlier than those.
pub spec fn Output.stays_within(self, letters_size: Int) -> Bool {
  @erased <= letters_size and @pending.letters.size <= letters_size - @erased + @text.size
}

// The size of the page that it was typed on.
pub spec fn Output.size_before(self) -> Int { @pending.tail.size - @text.size + @erased }

spec fn Output.applied_to(self, page: [u8]) -> [u8] {
  page[..max(page.size - @erased, 0)] + @text.bytes
}

// A stroke with no translation is written as it is. It leaves no letters for a suffix to respell.
pub fn type_raw(before: Pending, notation: Str) -> Output {
  claim result.text.ends_with(notation)
  claim result.erased == 0
    and result.text.size == notation.size + if before.attaches { 0 } else { 1 }

  text = if before.attaches { Text(notation) } else { " " + notation }
  var pending = Pending { tail: before.tail }
  pending.tail.add(text, is_steno: true)
  Output { erased: 0, text, attachments: [], pending }
}

// A number stroke with no entry is glue, as an entry's digits are. No case or suffix changes them.
pub fn type_number(before: Pending, digits: Str) -> Output {
  claim result.text.ends_with(digits) and result.erased == 0

  var output = type_raw(Pending { ..before, attaches: before.attaches or before.is_glue }, digits)
  output.pending.is_glue = true
  output
}

pub fn type_translation(before: Pending, translation: Str) -> Output {
  claim result.stays_within(before.letters.size) and result.size_before() == before.tail.size

  var output = Output { erased: 0, text: "", attachments: [], pending: before }
  for part in markup.parse(translation) { output.add(part) }
  output
}

// Types two translations as one output. The stem's own letters don't count as erased.
pub fn type_fold(before: Pending, stem: Str, suffix: Str) -> Output {
  claim result.stays_within(before.letters.size) and result.size_before() == before.tail.size

  // It does just what the two would do as translations of their own.
  spec first = type_translation(before, stem)
  spec second = type_translation(first.pending, suffix)
  claim every page: [u8] {
    result.applied_to(page) == second.applied_to(first.applied_to(page))
  }

  // The stem's changes of case stop where the suffix's text starts.
  claim result.changes.size == first.changes.size + second.changes.size
    and result.changes[first.changes.size..] == second.changes
  claim every at, change in first.changes {
    result.changes[at]
      == Change { ..change, end: min(change.end, first.pending.tail.size - second.erased) }
  }

  claim result.pending == second.pending
    and result.attachments == first.attachments + second.attachments
    and result.target == (first.target else second.target)

  var output = type_translation(before, stem)
  ending = type_translation(output.pending, suffix)
  output.erase(ending.erased)
  output.text.add(ending.text)
  output.changes.extend(ending.changes)
  output.target = output.target else ending.target
  output.attachments.extend(ending.attachments)
  output.pending = ending.pending
  output
}

fn Output.add(edit self, part: Part) {
  claim @size_before() == old @size_before()

  // A change of case adds no text, erases none, and leaves all that was pending.
  claim if part is :recase(_) {
    (@erased, @text, @attachments) == old (@erased, @text, @attachments)
      and @pending == Pending { ..old @pending, tail: @pending.tail }
  }

  match part {
    :words(text) => @write(text, attaches: false)
    :affix(affix) => @add_affix(affix)
    :glue(text) => {
      letters = if @pending.is_glue { copy @pending.letters } else { "" }
      @write(text, attaches: @pending.is_glue, letters_so_far: letters)
      @pending.is_glue = true
    }
    :full_stop(mark) => {
      @write(mark, attaches: true)
      @pending.case = :capital
    }
    :pause(mark) => @write(mark, attaches: true)
    :case(case) => @pending.case = case
    :recase(case) => {
      if @target is none {
        @target = @pending.tail.last_word?.start else @pending.tail.size
      }

      @changes.extend(@pending.tail.recase(case))
    }
    :reset => @pending = Pending { letters: @pending.letters, tail: @pending.tail }
  }
}

fn Output.add_affix(edit self, affix: Affix) {
  if affix.text.is_empty() {
    @pending.attaches = @pending.attaches or affix.attaches_before or affix.attaches_after
    if not affix.carries_case { @pending.keeps_spelling = true }
    return
  }

  carried = if affix.carries_case { @pending.case.take() } else { none }
  if affix.attaches_before and is_suffix(affix.text) {
    @add_suffix(affix.text)
  } else {
    @write(affix.text, attaches: affix.attaches_before)
  }

  @pending.case = carried
  @pending.attaches = affix.attaches_after
}

// Tells {^ing} and {^'s} from attached punctuation, such as {^-^} or {^"}.
fn is_suffix(text: Str) -> Bool {
  text.trim_prefix("'").chars.first() is some(first) and unicode.is_letter(first)
}

fn Output.add_suffix(edit self, written: Str) {
  claim @size_before() == old @size_before()
  claim every size: Int {
    if (old self).stays_within(size) { @stays_within(size) }
  }

  // After {^}, it takes off no letter.
  claim if old @pending.keeps_spelling {
    @erased == old @erased and (old @text).bytes.is_prefix_of(@text.bytes)
  }

  token = Text(@pending.token_end())
  token_start = @pending.tail.token_start
  suffix = in_case(written, @pending.case.take())
  var join =
    spelling.join(if @pending.keeps_spelling { "" } else { @pending.cased_letters() }, suffix)

  // In capitals, a ligature such as ﬁ reads as two letters, and one can't be dropped alone.
  if unicode.upper(last_chars(@pending.letters, join.dropped)).char_count() > join.dropped {
    join = spelling.join("", suffix)
  }

  @erase(last_chars(@pending.letters, join.dropped).size)
  result = @pending.token_end() + join.ending
  @write(join.ending, attaches: true, letters_so_far: copy @pending.letters)
  @attachments.push(Attachment { token, suffix, result, rule: join.rule, token_start })
}

// Erases from this translation's own text first, and then from the text before it.
fn Output.erase(edit self, count: Size) {
  own = min(count, @text.size)
  @text.truncate(@text.size - own)
  @erased += count - own
  kept = @pending.letters.size - count
  @pending.tail.erase(@pending.letters[kept..])
  @pending.letters.truncate(kept)

  // What's typed in the place of those letters doesn't take on their case.
  for edit change in @changes { change.end = min(change.end, @pending.tail.size) }
}

// Writes text in the pending case, which uses up all that was pending.
fn Output.write(edit self, text: Str, attaches: Bool, letters_so_far: Str = "") {
  claim @size_before() == old @size_before()
  claim @erased == old @erased and (old @text).bytes.is_prefix_of(@text.bytes)
  claim @pending.letters.size <= letters_so_far.size + @text.size - old @text.size

  cased = in_case(text, @pending.case)
  spaced = if attaches or @pending.attaches { copy cased } else { " " + cased }
  @text.add(spaced)
  joined = letters_so_far + cased
  (_, letters) = unicode.split_suffix_where(joined, char => unicode.is_letter(char))
  @pending.tail.add(spaced)
  @pending = Pending { letters: letters.last_bytes(letters_bytes), tail: @pending.tail }
}
