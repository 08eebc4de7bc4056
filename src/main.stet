// waterbrush [PHRASE...]
// waterbrush --notices FILE [--at MOMENT]
//
// Writes the time, the phrases or the notices in water on stone until the user quits.
import cli
import io
import screen_io { ScreenIo }
import system
import tasks
import terminal
import zone { Zone }
import extra/term_ui as ui
import ./ahead
import ./end_mark
import ./notice { Notice, Parts }
import ./notice_file { Fault }
import ./phrase
import ./studio { Studio }
import ./turns { Turns }
import ./view { Scene }
import ./watch { InForce, Watched }

// Writes the time in Korean, in water on stone, or else each PHRASE in turn. A phrase is made of
// Korean syllables and spaces, and may have one !, ? or . directly after its last syllable. The
// arrow keys change the sun and the breeze, and q quits.
//
// Each line of a file of notices is a phrase or the word time. Conditions and a | may stand before
// it: days (토일), hours (10:00-19:00), dates (2027-02-06 or 2027-02-06..2027-02-09), and only,
// which puts the other notices aside while this one is due. A line that begins with # is skipped.
data Options {
  phrases: List<Text> = [],
  notices: cli.File?,  // write this file's notices in turn, each when it's due
  at: Text?,           // just print the notices due at a local time, such as "2027-01-09 10:00"
}
  where notices is none or phrases.is_empty(), "--notices can't be given together with phrases",
    at is none or notices is not none, "--at needs --notices"

Options is cli.Cli {
  phrases as "PHRASE", notices as "--notices FILE", at as "--at MOMENT"
}

// How long the program has to finish after a signal such as SIGTERM.
const time_to_stop = 5s

// Takes over the terminal, runs the view until it ends, and then puts the terminal back.
fn run_on_screen(
  edit scene: Scene,
  local: Zone,
  in_force: concurrent fn() -> InForce?,
) -> ui.Ending {
  (ending, received) = terminal.full_screen(time_to_stop, screen => with ScreenIo = screen.io() {
    palette = ScreenIo.palette()
    options = ui.Options { uses_mouse: false }
    ui.run(edit scene, options, (edit draft, edit provider) => with ui.View = edit provider {
      if in_force() is some(latest) { draft.follow(latest) }
      view.show(edit draft, local.to_local(Clock.now()), palette)
    })
  })

  // If a signal stopped the program, it exits by that signal once main has returned.
  if received is some(signal) { Signals.exit_with_signal(signal) }
  ending
}

const where_a_mark_stands: LogLine =
  "one !, ? or . may stand directly after a phrase's last syllable"

fn explain(problem: phrase.Problem) -> LogLine {
  match problem {
    :blank => "a phrase needs at least one Korean syllable"
    :not_a_syllable(char) => {
      shown: Text = "{char}"
      if end_mark.of_char(char) is not none {
        "can't write {shown} there: {where_a_mark_stands}"
      } else {
        "can't write {shown}: a phrase can have only Korean syllables and spaces, and {where_a_mark_stands}"
      }
    }
  }
}

fn explain_fault(fault: Fault) -> LogLine {
  match fault {
    :not_utf8 => "it isn't UTF-8"
    :no_condition => "there's no condition before the |"
    :not_a_condition(word) => "{word} isn't days such as 토일, hours, dates or only"
    :repeated_kind(word) => "{word} is a second condition of its kind"
    :bad_hours(word) => "{word} isn't hours such as 09:00-17:00, and only their end may be 24:00"
    :empty_hours(word) => "{word} ends when it starts"
    :bad_date(word) => "{word} isn't a real date such as 2027-02-06, or two with .. between them"
    :backward_dates(word) => "{word} ends before it starts"
    :mark_after_time => "time can't have a mark: {where_a_mark_stands}"
    :bad_phrase(problem) => explain(problem)
  }
}

fn explain_file(problem: watch.Problem) -> LogLine {
  match problem {
    :unreadable(error) => "the file of notices can't be read: {error}"
    :too_large => "the file of notices is too large: it may have at most {watch.max_bytes} bytes"
    :bad_line(bad) => "line {bad.number} of the notices is bad: {explain_fault(bad.fault)}"
  }
}

fn main() -> u8 {
  options = cli.read<Options>("waterbrush") catch e { return cli.report(e) }
  path = options.notices?.path() else return write_phrases(options.phrases)
  file = watch.load(path) catch e { return io.report(2, "waterbrush: {explain_file(e)}") }
  if options.at is some(moment) { return print_due(file.notices, moment) }
  with Watched = InForce.new(file) {
    tasks.cancel_when(() => open_window([], () => Watched.latest()), () => watch.keep_up(path))
  }
}

fn print_due(notices: [Notice], moment: Str) -> u8 {
  now = ahead.parse_moment(moment) else return io.report(
    2,
    "waterbrush: --at takes a real date and time, such as \"2027-01-09 10:00\"",
  )

  for line in ahead.report(notices, now) { Console.print(line) }
  0
}

fn write_phrases(texts: [Text]) -> u8 {
  var phrases = List<Parts>()
  for text in texts {
    phrases.push(phrase.pages(text) catch e { return io.report(2, "waterbrush: {explain(e)}") })
  }

  open_window(phrases, () => none)
}

// Returns the exit code. `in_force` gives the file of notices as it is by now, if there is one.
fn open_window(phrases: [Parts], in_force: concurrent fn() -> InForce?) -> u8 {
  local = zone.local(system.time_zone()) catch e { return io.report(2, "waterbrush: {e}") }
  var scene = Scene.new(Studio.new(Turns.of_phrases(phrases)))
  ending = run_on_screen(edit scene, local, in_force) catch e {
    return io.report(1, "waterbrush: can't use the terminal: {e}")
  }

  match ending {
    :quit => 0
    :interrupted => 130  // as a shell reports Ctrl-C
  }
}
