// Tries an entry on all of the strokes, without saving it.
import ./dictionary { Library }
import ./passages { Passage }
import ./stroke { Outline, correction, parse_outline }
import ./transcript { Transcript }

// `dictionary` is the position in the Library of the one that would get the entry.
pub data Proposal { dictionary: Size, outline: Outline, translation: Text }

pub table Refusal | message: Str {
  not_steno       | "Write the outline in steno order, as in KAT/A/HROG."
  has_correction  | "A lone * is the correction stroke, so it can't be in an entry."
  no_translation  | "Type the text that these strokes should write."
}

// Reads what was typed. As in Plover's own form, \n stands for a line break.
pub fn Proposal.parse(dictionary: Size, outline_text: Str, translation: Str) -> Proposal {
  notation = outline_text.upper_ascii().words().list().join("/")
  outline = parse_outline(notation) else fail Refusal.not_steno
  if outline.has(correction) { fail Refusal.has_correction }
  if translation.is_blank() { fail Refusal.no_translation }
  Proposal { dictionary, outline, translation: translation.trim().replace(`\n`, "\n") }
}

// How things would be with the entry. Only `Trial.run` makes one, and saving needs one.
pub type Trial {
  pub readonly proposal: Proposal,
  pub readonly transcript: Transcript,
  pub readonly passages: List<Passage>,
}

// The trial's dictionaries are `known` with the proposed entry, and differ in no other entry.
spec fn Trial.starts_from(self, known: Library) -> Bool {
  @proposal.dictionary < known.dictionaries.size
    and @transcript.library.dictionaries.size == known.dictionaries.size
    and every rank, dictionary in @transcript.library.dictionaries {
      every outline: Outline {
        dictionary.entries.get(outline)
          == if rank == @proposal.dictionary and outline == @proposal.outline {
            @proposal.translation
          } else {
            known.dictionaries[rank].entries.get(outline)
          }
      }
    }
}

// It compares today's transcript with the one that the same strokes give with the entry.
pub spec fn Trial.is_preview_of(self, current: Transcript) -> Bool {
  @starts_from(current.library)
    and @transcript.replay.strokes() == current.replay.strokes()
    and @transcript.replay.folds == current.replay.folds
    and @passages == passages.changed(current.finished.value, @transcript.finished.value)
}

pub fn Trial.run(take proposal: Proposal, current: Transcript) -> Trial {
  claim result.proposal == proposal and result.is_preview_of(current)

  var library = current.library
  library.dictionaries[proposal.dictionary].edit_value(
    dictionary => dictionary.define(proposal.outline, proposal.translation)
  )
  transcript = current.with_library(library)
  changed = passages.changed(current.finished.value, transcript.finished.value)
  Trial { proposal, transcript, passages: changed }
}

// `out_of_date` has the dictionaries as they are now, if they changed since the trial was run.
// After `in_doubt`, the file may have the entry or not. After `failed`, it's as it was.
pub type SaveResult = saved | out_of_date(Library) | in_doubt(Text) | failed(Text)
