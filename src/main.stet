// twocolor: activity maps from paired signal and reference frames.
import cli
import error
import file_trees
import io
import system
import unix
import ./analyze
import ./output
import ./problem { Problem }
import ./sample

// Turns two-color microscope frames into activity maps, traces and the times of rises.
type Command =
  | analyze(recording: cli.File, out: cli.File)  // analyze a recording's folder into a new folder
  | sample(out: cli.File, SampleOptions)         // make a simulated recording to try

data SampleOptions {
  width: sample.Width = 512,  // the width of a frame, in pixels
}

Command is cli.Cli
SampleOptions is cli.Cli

// Files are only written in a folder that appears whole. An early flush opens and syncs that one.
claim never uses files except [
  files.read,
  file_trees.save_tree_with,
  file_trees.TreeWriter.add_file,
  output.unfinished_folder,
  unix.FileControl.sync_filesystem,
]

// That folder never replaces one that's there.
claim before file_trees.save_tree_with(_, options, _) { not options.replace_target }

const bad_recording = 1
const not_saved = 3

fn run(command: Command, flush_bytes: Size) {
  match command {
    :analyze(recording, out) => {
      summary = analyze.run(recording.path(), out.path(), flush_bytes)
      for warning in summary.warnings { io.print_error("twocolor: warning: {warning}") }
      Console.print(summary.lines.join("\n"))
    }
    :sample(out, options) => sample.save(out.path(), options.width)
  }
}

fn report(exit_code: u8, message: Str) -> u8 {
  io.report(exit_code, "twocolor: {system.unquoted_line(message)}")
}

fn main() -> u8 { run_command_line(output.bytes_before_flushing) }

// Tests lower `flush_bytes`, so that a small recording's results are saved as a large one's are.
fn run_command_line(flush_bytes: Size) -> u8 {
  command = cli.read<Command>("twocolor") catch e { return cli.report(e) }
  run(command, flush_bytes) catch failure {
    return match failure {
      Problem(found) => report(bad_recording, "{found}")
      io.Error(unread) => report(bad_recording, unread.unquoted())
      error.Error(unsaved) => report(not_saved, "couldn't save: {unsaved.operator_message()}")
    }
  }

  0
}
