fn joined(word: Str, suffix: Str) -> Text {
  result = join(word, suffix)
  word[..word.size - result.dropped] + result.ending
}

const examples = """
  walk ing walking, make ing making, free ed freed, see ing seeing, be ing being
  argue ing arguing, notice able noticeable, shine y shiny, hope ful hopeful, die ed died
  stop ed stopped, Run ing Running, quit ing quitting, sun y sunny, fix ed fixed, rain ed rained
  open ed opened, visit ing visiting, begin ing beginning, refer ence reference, début ed débuted
  carry ed carried, carry s carries, carry ing carrying, play ed played, happy ness happiness
  biology ist biologist, baby hood babyhood, city 's city's, die ing dying
  witness s witnesses, watch s watches, cat s cats, humble ly humbly, sole ly solely
  basic ly basically, public ly publicly, FBI s FBIs, SPY ed SPYed, café s cafés
  occur ence occurrence, forbid en forbidden, rebut al rebuttal, refer al referral
  vomit ed vomited, omit ed omitted, yap ing yapping, full ly fully, witness s' witnesses'
  """

test "English words take their suffixes" {
  for example in examples.replace("\n", ",").split(',') {
    [word, suffix, expected] = example.words().list() else panic("{example} isn't three words")
    expect joined(word, suffix) == expected
  }
}

test "with no word or no suffix, nothing is respelled" (text: Text) {
  expect joined("", text) == text and joined(text, "") == text
}

test "any word can take a suffix" (word: Text) {
  expect joined(word, each("s", "ed", "ing", "ly")).size > word.size - 2
}
