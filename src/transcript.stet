// Some dictionaries, and what they make of the strokes.
import ./dictionary { Library }
import ./replay { Replay, Span }
import ./stroke { Stroke }

// It's copied for each key, so its large parts are Frozen. Freezing them one at a time takes less
// memory than freezing the whole.
pub type Transcript {
  pub readonly library: Library,
  pub readonly replay: Frozen<Replay>,
  // The page after the last stroke.
  pub readonly finished: Frozen<List<Span>>,
}
  // The replay and the finished page are never out of date with the dictionaries.
  claim @replay.value == Replay.new(@library, @replay.strokes(), @replay.folds)
  claim @finished.value == @replay.finished_page()

pub fn Transcript.new(take library: Library, strokes: [Stroke], folds: Bool = true) -> Transcript {
  claim result.replay.strokes() == strokes and result.replay.folds == folds
  claim identical(result.library, old library)

  replay = Frozen.of(Replay.new(library, strokes, folds))
  finished = Frozen.of(replay.finished_page())
  Transcript { library, replay, finished }
}

// What other dictionaries make of the same strokes, with folding on or off as it is here.
pub fn Transcript.with_library(self, take library: Library) -> Transcript {
  Transcript.new(library, @replay.strokes(), @replay.folds)
}

// The position in `finished` of the phrase that stroke `at` ended up in. For a correction or a
// canceled stroke, it's the next phrase, or the size of `finished` if there's none.
pub fn Transcript.finished_index(self, at: Size) -> Size {
  @finished.value.partition_point(span => @replay.phrases[span.phrase].at < at)
}
