// The tables of responses to stimuli. A name is plain, so no cell needs quoting.
import ./decimals
import ./experiment { Settings }
import ./responses { Response, Verdict }
import ./stimuli { Stimulus, Trials }
import ./t_test { Estimate }
import ./trace_tables

pub const responses_header =
  "stimulus,region,trials,response,error,p,verdict,fewest_pixels,most_pixels\n"

pub const averages_header = "stimulus,region,frame,seconds,change,error\n"

// A trial that's longer than the recording has only empty rows. Past this many they're left out, so
// that a mistyped count can't fill the disk.
const max_empty_rows = 1_000_000

// The cells of each frame's number and time in a trial, whose onset is at 0.
pub type TrialTimes { cells: List<Text> }

pub fn TrialTimes.new(
  stimulus: Stimulus,
  settings: Settings,
  frame_count: Size,
  region_count: Size,
) -> TrialTimes {
  (before, after) = (stimulus.before_frames, stimulus.after_frames)
  if before > max(frame_count, max_empty_rows / region_count) - after {
    return TrialTimes { cells: [] }
  }

  TrialTimes {
    cells: List.filled_by(before + after, at => trace_tables.time_cells(settings, at - before)),
  }
}

pub fn add_average_rows(
  edit out: List<u8>,
  trials: Trials,
  label: u16,
  response: Response,
  times: TrialTimes,
) {
  names = "{trials.stimulus.name},{label},"
  for at, cells in times.cells {
    out.extend(names)
    out.extend(cells)
    add_estimate(edit out, response.changes.get(at))
    out.push('\n')
  }
}

// Adds the cells of a mean and its error, with a comma between them.
fn add_estimate(edit out: List<u8>, estimate: Estimate?) {
  if estimate is some(known) { decimals.append(edit out, known.mean) }
  out.push(',')
  if estimate?.error is some(error) { decimals.append(edit out, error) }
}

// What's been found of one stimulus, in some regions.
pub data Answers { verdicts: List<Verdict> = [], response_rows: List<u8> = [] }

pub fn Answers.add(edit self, trials: Trials, label: u16, response: Response, fraction: F64) {
  verdict = response.verdict(fraction)
  p = response.p().map(p => decimals.seven_digits(p)) else ""
  pixels = response.pixels.map(used => "{used.fewest},{used.most}") else ","
  @verdicts.push(verdict)
  @response_rows.extend("{trials.stimulus.name},{label},{response.trials},")
  add_estimate(edit @response_rows, response.size)
  @response_rows.extend(",{p},{verdict.name},{pixels}\n")
}

pub fn Answers.append(edit self, later: Answers) {
  @verdicts.extend(later.verdicts)
  @response_rows.extend(later.response_rows)
}
