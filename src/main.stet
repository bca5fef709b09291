// slides deck|read [--notes]|present SCRIPT
import cli
import io
import system
import ./deck
import ./mistake { Mistake }
import ./presenter
import ./reading_copy
import ./script
import ./talk { Talk }

// Makes slides from the marked phrases of a talk. SCRIPT is a file, or - for standard input.
type Command =
  | deck(script: cli.FileOrDash)  // print every screen, one for each advance
  // print the reading copy, with a numbered cue for each advance
  | read(script: cli.FileOrDash, ReadOptions)
  | present(script: cli.FileOrDash)  // show the slides: space advances, left goes back and q quits

data ReadOptions {
  notes: Bool,  // say above each cue what it puts, dims, hides or shows
}

Command is cli.Cli

const exit_mistake: u8 = 1
const exit_unreadable: u8 = 2
const exit_output_lost: u8 = 3
const exit_interrupted: u8 = 130  // as a shell reports Ctrl-C

fn main() -> u8 {
  command = cli.read<Command>("slides") catch e { return cli.report(e) }
  file = match command {
    :deck(named) | :read(named, _) | :present(named) => named
  }

  played = load(file) catch e {
    return match e {
      Mistake(found) => io.report(exit_mistake, message_at(file, found.line, found.problem.message))
      io.Error(reason) => io.report(exit_unreadable, "slides: {reason}")
    }
  }

  match command {
    :deck(_) => print(deck.format(played))
    :read(_, options) => print(reading_copy.format(played, with_notes: options.notes))
    :present(_) => present(played)
  }
}

fn load(file: cli.FileOrDash) -> Talk {
  played = talk.play(script.parse(io.reader_or_stdin(file.path()).read_all()))
  for line in played.idle_lines {
    Log.line(
      message_at(file, line, "warning: this step changes nothing on the screen, so it has no cue")
    )
  }

  played
}

fn message_at(file: cli.FileOrDash, line: Int, message: Str) -> LogLine {
  system.unquoted_line("{file.text()}:{line}: {message}")
}

fn print(text: Str) -> u8 {
  io.with_stdout(add => add(text)) catch e {
    return io.report(exit_output_lost, "slides: the output is incomplete: {e}")
  }

  0
}

fn present(played: Talk) -> u8 {
  ending = presenter.present(played) catch e {
    return io.report(exit_output_lost, "slides: can't use the terminal: {e}")
  }

  match ending {
    :quit => 0
    :interrupted => exit_interrupted
  }
}
