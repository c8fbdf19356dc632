// Tries an entry on all of the strokes, without saving it.
import ./dictionary { Library }
import ./passages { Passage }
import ./replay { Replay, Span }
import ./stroke { Outline, correction, parse_outline }

// `dictionary` is the position in the Library of the one that would get the entry.
pub data Proposal { dictionary: Size, outline: Outline, translation: Text }

pub table Refusal | message: Str {
  not_steno       | "Write the outline in steno order, as in KAT/A/HROG."
  has_correction  | "A lone * is the correction stroke, so it can't be in an entry."
  no_translation  | "Type the text that these strokes should write."
}

// Reads what was typed. As in Plover's own form, \n stands for a line break.
pub fn Proposal.parse(dictionary: Size, outline_text: Str, translation: Str) -> Proposal {
  notation = outline_text.upper_ascii().words().list().join("/")
  outline = parse_outline(notation) else fail Refusal.not_steno
  if outline.has(correction) { fail Refusal.has_correction }
  if translation.is_blank() { fail Refusal.no_translation }
  Proposal { dictionary, outline, translation: translation.trim().replace(`\n`, "\n") }
}

// How things would be with the entry. Only `Trial.run` makes one, and saving needs one.
pub type Trial {
  pub readonly proposal: Proposal,
  pub readonly library: Library,
  pub readonly replay: Frozen<Replay>,
  pub readonly finished: Frozen<List<Span>>,
  pub readonly passages: List<Passage>,
}
  claim @replay.value == Replay.new(@library, @replay.strokes(), @replay.folds)
  claim @finished.value == @replay.finished_page()

// The trial's dictionaries are `known` with the proposed entry, and differ in no other entry.
pub spec fn Trial.starts_from(self, known: Library) -> Bool {
  @proposal.dictionary < known.dictionaries.size
    and @library.dictionaries.size == known.dictionaries.size
    and every rank, dictionary in @library.dictionaries {
      every outline: Outline {
        dictionary.entries.get(outline)
          == if rank == @proposal.dictionary and outline == @proposal.outline {
            @proposal.translation
          } else {
            known.dictionaries[rank].entries.get(outline)
          }
      }
    }
}

pub fn Trial.run(take proposal: Proposal, take library: Library, current: Replay) -> Trial {
  proved require current == Replay.new(library, current.strokes(), current.folds)

  // It compares today's transcript with the one that the same strokes give with the entry.
  claim result.proposal == proposal and result.starts_from(old library)
  claim result.replay.strokes() == current.strokes() and result.replay.folds == current.folds
  claim result.passages == passages.changed(current.finished_page(), result.finished.value)

  library.dictionaries[proposal.dictionary].edit_value(
    dictionary => dictionary.define(proposal.outline, proposal.translation)
  )
  replay = Frozen.of(Replay.new(library, current.strokes(), current.folds))
  finished = Frozen.of(replay.finished_page())
  changed = passages.changed(current.finished_page(), finished.value)
  Trial { proposal, library, replay, finished, passages: changed }
}

// `out_of_date` has the dictionaries as they are now, if they changed since the trial was run.
// After `in_doubt`, the file may have the entry or not. After `failed`, it's as it was.
pub type SaveResult = saved | out_of_date(Library) | in_doubt(Text) | failed(Text)
