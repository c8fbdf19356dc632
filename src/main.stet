// steno STROKES -d DICTIONARY... [--no-fold]
//
// Replays a stenographer's strokes through her dictionaries, on the whole terminal.
import cli
import io
import screen_io { ScreenIo }
import system
import terminal
import extra/term_ui as ui
import ./app { App }
import ./files
import ./view

// Steps through a file of steno strokes, and shows what the dictionaries make of each.
data Options {
  strokes: cli.File,
  dictionaries: List<cli.File>,  // a JSON dictionary. Give the highest priority first
  no_fold: Bool,                 // don't read a suffix key that's folded into a stroke
} where not dictionaries.is_empty(), "name at least one dictionary with -d"

Options is cli.Cli { strokes as "STROKES", dictionaries as "-d --dictionary" }

// Only a save writes a file.
claim never uses files except [files.read, files.save]

// How long the program has to finish after a signal such as SIGTERM.
const time_to_stop = 5s

// Takes over the terminal, runs the view until it ends, and then puts the terminal back.
fn run_on_screen(edit state: App, dictionary_paths: [Path]) -> ui.Ending {
  (ending, received) = terminal.full_screen(time_to_stop, screen => with ScreenIo = screen.io() {
    ui.run(edit state, (edit draft, edit provider) => with ui.View = edit provider {
      view.show(edit draft, (known, trial) => files.save(dictionary_paths, known, trial))
    })
  })

  // If a signal stopped the program, it exits by that signal once main has returned.
  if received is some(signal) { Signals.exit_with_signal(signal) }
  ending
}

fn load(strokes_path: Path, dictionary_paths: [Path], folds: Bool) -> App {
  strokes = files.read_strokes(strokes_path)
  App.new(files.file_name(strokes_path), files.read_library(dictionary_paths), strokes, folds)
}

fn main() -> u8 {
  options = cli.read<Options>("steno") catch e { return cli.report(e) }
  dictionary_paths = options.dictionaries.map(file => file.path())
  var state = load(options.strokes.path(), dictionary_paths, not options.no_fold) catch problem {
    return io.report(1, "steno: {system.unquoted_line(problem.message)}")
  }

  ending = run_on_screen(edit state, dictionary_paths) catch e {
    return io.report(1, "steno: can't use the terminal: {e}")
  }

  match ending {
    :quit => 0
    :interrupted => 130  // as a shell reports Ctrl-C
  }
}
