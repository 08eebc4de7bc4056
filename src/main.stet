// waterbrush [PHRASE...]
//
// Writes the time, or the phrases, in water on stone until the user quits.
import cli
import io
import screen_io { ScreenIo }
import system
import terminal
import zone { Zone }
import extra/term_ui as ui
import ./phrase { Page }
import ./studio { Studio }
import ./turns { Turns }
import ./view { Scene }

// Writes the time in Korean, in water on stone, or else each PHRASE in turn. A phrase is made of
// Korean syllables and spaces. The arrow keys change the sun and the breeze, and q quits.
data Options { phrases: List<Text> = [] }

Options is cli.Cli { phrases as "PHRASE" }

// How long the program has to finish after a signal such as SIGTERM.
const time_to_stop = 5s

// Takes over the terminal, runs the view until it ends, and then puts the terminal back.
fn run_on_screen(edit scene: Scene, local: Zone) -> ui.Ending {
  (ending, received) = terminal.full_screen(time_to_stop, screen => with ScreenIo = screen.io() {
    palette = ScreenIo.palette()
    options = ui.Options { uses_mouse: false }
    ui.run(edit scene, options, (edit draft, edit provider) => with ui.View = edit provider {
      view.show(edit draft, local.to_local(Clock.now()), palette)
    })
  })

  // If a signal stopped the program, it exits by that signal once main has returned.
  if received is some(signal) { Signals.exit_with_signal(signal) }
  ending
}

fn explain(problem: phrase.Problem) -> LogLine {
  match problem {
    :blank => "a phrase needs at least one Korean syllable"
    :not_a_syllable(char) => {
      shown: Text = "{char}"
      "can't write {shown}: a phrase can have only Korean syllables and spaces"
    }
  }
}

fn main() -> u8 {
  options = cli.read<Options>("waterbrush") catch e { return cli.report(e) }
  var pages = List<Page>()
  for text in options.phrases {
    pages += phrase.pages(text) catch e { return io.report(2, "waterbrush: {explain(e)}") }
  }

  local = zone.local(system.time_zone()) catch e { return io.report(2, "waterbrush: {e}") }
  var scene = Scene.new(Studio.new(Turns.of_pages(pages)))
  ending = run_on_screen(edit scene, local) catch e {
    return io.report(1, "waterbrush: can't use the terminal: {e}")
  }

  match ending {
    :quit => 0
    :interrupted => 130  // as a shell reports Ctrl-C
  }
}
