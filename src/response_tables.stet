// The tables of responses to stimuli. A name is plain, so no cell needs quoting.
import ./decimals
import ./responses { Response, Verdict }
import ./stimuli { Trials }
import ./t_test { Estimate }

pub const responses_header =
  "stimulus,region,trials,response,error,p,verdict,fewest_pixels,most_pixels\n"

// Adds the cells of a mean and its error, with a comma between them.
fn add_estimate(edit out: List<u8>, estimate: Estimate?) {
  if estimate is some(known) { decimals.append(edit out, known.mean) }
  out.push(',')
  if estimate?.error is some(error) { decimals.append(edit out, error) }
}

// What's been found of one stimulus, in some regions.
pub data Answers { verdicts: List<Verdict> = [], response_rows: List<u8> = [] }

pub fn Answers.add(edit self, trials: Trials, label: u16, response: Response, fraction: F64) {
  verdict = response.verdict(fraction)
  p = response.p().map(p => decimals.seven_digits(p)) else ""
  pixels = response.pixels.map(used => "{used.fewest},{used.most}") else ","
  @verdicts.push(verdict)
  @response_rows.extend("{trials.stimulus.name},{label},{response.trials},")
  add_estimate(edit @response_rows, response.size)
  @response_rows.extend(",{p},{verdict.name},{pixels}\n")
}

pub fn Answers.append(edit self, later: Answers) {
  @verdicts.extend(later.verdicts)
  @response_rows.extend(later.response_rows)
}
