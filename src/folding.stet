// A suffix key that's pressed in the same stroke as its word, as -D is in WAUBGD.
import ./dictionary { Entry }
import ./stroke { Outline, Stroke, SuffixKey }

// A suffix key, and the entry for that key alone.
pub data Suffix { key: SuffixKey, entry: Entry }

// The two entries that a run is read with, when a key is taken out of its last stroke.
pub data Fold { stem: Entry, suffix: Suffix }

pub fn Fold.translations(self) -> Text { "{@stem.translation} + {@suffix.entry.translation}" }

// Returns the run with the key taken out of its last stroke, if it can be.
pub fn stem_of(outline: [Stroke], key: SuffixKey) -> Outline? {
  rest = try outline.last()?.without(key)
  outline[..outline.size - 1] + [rest]
}
