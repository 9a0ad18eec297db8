// The tables of responses to stimuli. A name is plain, so no cell needs quoting.
import ./decimals
import ./experiment { Settings }
import ./responses { Response, Verdict }
import ./stimuli { Trials }
import ./t_test { Estimate }
import ./trace_tables

pub const responses_header =
  "stimulus,region,trials,response,error,p,verdict,fewest_pixels,most_pixels\n"

pub const averages_header = "stimulus,region,frame,seconds,change,error\n"

// A trial that's longer than the recording has only empty rows. Past this many they're left out, so
// that a mistyped count can't fill the disk.
const max_empty_rows = 1_000_000

// A stimulus's trials, and the cells of each frame's number and time in one. The onset is at 0.
pub type TimedTrials { pub readonly trials: Trials, time_cells: List<Text> }

pub fn TimedTrials.new(
  trials: Trials,
  settings: Settings,
  frame_count: Size,
  region_count: Size,
) -> TimedTrials {
  (before, after) = (trials.stimulus.before_frames, trials.stimulus.after_frames)
  if before > max(frame_count, max_empty_rows / region_count) - after {
    return TimedTrials { trials, time_cells: [] }
  }

  time_cells = List.filled_by(before + after, at => trace_tables.time_cells(settings, at - before))
  TimedTrials { trials, time_cells }
}

pub fn add_average_rows(edit out: List<u8>, timed: TimedTrials, label: u16, response: Response) {
  names = "{timed.trials.stimulus.name},{label},"
  for at, cells in timed.time_cells {
    out.extend(names)
    out.extend(cells)
    add_estimate(edit out, response.changes.get(at))
    out.push('\n')
  }
}

// Adds the cells of a mean and its error, with a comma between them.
fn add_estimate(edit out: List<u8>, estimate: Estimate?) {
  if estimate is some(known) { decimals.append(edit out, known.mean) }
  out.push(',')
  if estimate?.error is some(error) { decimals.append(edit out, error) }
}

// What's been found of one stimulus, in some regions.
pub data Answers { verdicts: List<Verdict> = [], response_rows: List<u8> = [] }

pub fn Answers.add(edit self, trials: Trials, label: u16, response: Response, fraction: F64) {
  verdict = response.verdict(fraction)
  p = response.p().map(p => decimals.seven_digits(p)) else ""
  pixels = response.pixels.map(used => "{used.fewest},{used.most}") else ","
  @verdicts.push(verdict)
  @response_rows.extend("{trials.stimulus.name},{label},{response.trials},")
  add_estimate(edit @response_rows, response.size)
  @response_rows.extend(",{p},{verdict.name},{pixels}\n")
}

pub fn Answers.append(edit self, later: Answers) {
  @verdicts.extend(later.verdicts)
  @response_rows.extend(later.response_rows)
}
