fn joined(word: Str, suffix: Str) -> Text {
  result = join(word, suffix)
  word[..word.size - result.dropped] + result.ending
}

const examples = """
  walk ing walking, make ing making, free ed freed, see ing seeing, be ing being
  argue ing arguing, notice able noticeable, shine y shiny, hope ful hopeful, die ed died
  stop ed stopped, Run ing Running, quit ing quitting, sun y sunny, fix ed fixed, rain ed rained
  open ed opened, visit ing visiting, begin ing beginning, refer ence reference, début ed débuted
  carry ed carried, carry s carries, carry ing carrying, play ed played, happy ness happiness
  biology ist biologist, baby hood babyhood, city 's city's, die ing dying
  witness s witnesses, watch s watches, cat s cats, humble ly humbly, sole ly solely
  basic ly basically, public ly publicly, FBI s FBIs, SPY ed SPYed, café s cafés
  occur ence occurrence, forbid en forbidden, rebut al rebuttal, refer al referral
  vomit ed vomited, omit ed omitted, yap ing yapping, full ly fully, witness s' witnesses'
  """

test "English words take their suffixes, whatever punctuation comes with them" {
  mark = each("", "'", ",", " of")
  for example in examples.replace("\n", ",").split(',') {
    [word, suffix, expected] = example.words().list() else panic("{example} isn't three words")
    expect joined(word, suffix + mark) == expected + mark
  }
}

const vowel_suffixes: List<Text> = ["able", "al", "ance", "ed", "ee", "en", "er", "ing", "ish", "y"]

test "a word of one short syllable doubles its consonant before any vowel" {
  for start in "b ch d fl g h j k m n p qu r st thr v w y z".words() {
    for end in "ab ed ig om un ap ar et".words() {
      for suffix in vowel_suffixes {
        expect joined(start + end, suffix) == start + end + end.last_bytes(1) + suffix
      }
    }
  }
}

test "a word that keeps its stress on its last syllable doubles before any vowel too" {
  for word in "admit begin commit control forget omit recur regret resubmit".words() {
    for suffix in vowel_suffixes {
      expect joined(word, suffix) == word + word.last_bytes(1) + suffix
    }
  }
}

test "no common suffix leaves a letter three times in a row" {
  for word in "agree add buzz dull free full kiss odd shrill stuff witness".words() {
    for suffix in vowel_suffixes + ["est", "ly", "s", "s'"] {
      if word.ends_with("ee") and suffix == "ee" { continue }  // English has no such word.
      letters = joined(word, suffix).char_list()
      for at in 2..letters.size {
        expect not (letters[at - 2] == letters[at - 1] == letters[at])
      }
    }
  }
}

test "with no word or no suffix, nothing is respelled" (text: Text) {
  expect joined("", text) == text and joined(text, "") == text
}

test "any word can take a suffix" (word: Text) {
  expect joined(word, each("s", "ed", "ing", "ly")).size > word.size - 2
}
