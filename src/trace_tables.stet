// The rows of traces.csv and rises.csv. Every cell is a number or empty, so none needs quoting.
import ./activity { Trace }
import ./decimals
import ./experiment { Settings }
import ./tally { Counts }
import ./traces

pub const traces_header = "region,frame,seconds,ratio,uncertainty,change,pixels_used,pixels_saturated,pixels_too_dim,pixels_uncalibrated,pixels_faded\n"
pub const rises_header = "region,first_frame,last_frame,start_seconds,peak_seconds,end_seconds,rest_ratio,peak_ratio,peak_change,unmeasured_frames\n"

// Cells that many rows share are written once, and copied this many bytes at a time.
const step = 16

// That's enough for eight cells of any size, the three measurements and a step to spare.
const row_room = 11 * decimals.room + step

// A frame's number and time, as cells with a comma after each.
pub fn time_cells(settings: Settings, frame: Int) -> Text {
  "{frame},{settings.seconds_at(frame).round_to(6)},"
}

// Those cells, for each frame of a recording.
pub type Times { cells: List<u8>, starts: List<Size> }

pub fn Times.new(settings: Settings, frame_count: Size) -> Times {
  var cells = "", starts: List<Size> = [0]
  for frame in 0..frame_count {
    cells.add(time_cells(settings, frame))
    starts.push(cells.size)
  }

  Times { cells: cells.into_bytes() + List.filled(step, u8(0)), starts }
}

fn Times.seconds_cell(self, frame: Size) -> [u8] {
  @cells[@starts[frame]..@starts[frame + 1]].cut(',').1 else panic("a frame has two cells")
}

// Copies start..end of `from`, which has a step to spare, and returns where the copy ends.
inline fn copy_cells(edit out: [u8], at: Size, from: [u8], start: Size, end: Size) -> Size {
  for done in 0..end - start by step {
    out[at + done..at + done + step].copy_from(from[start + done..start + done + step])
  }

  at + end - start
}

fn add_whole(edit out: List<u8>, number: Int, ending: u8 = ',') {
  out.extend_number(number, 10)
  out.push(ending)
}

fn set_count_cells(edit cells: List<u8>, counts: Counts) {
  cells.clear()
  for count in [counts.used, counts.saturated, counts.too_dim, counts.uncalibrated] {
    add_whole(edit cells, count)
  }

  add_whole(edit cells, counts.faded, '\n')
  cells.grow_by(step, 0)
}

// A change from rest is a fraction of rest, which has no meaning unless rest is positive.
fn positive_rest(trace: Trace) -> F64? {
  level = (try trace.rest).ratio
  if level > 0.0 { level } else { none }
}

inline fn change(ratio: F64, rest: F64) -> F64 { (ratio - rest) / rest }

simd fn changes_from(rest: F64, ratios: [F64]) -> List<F64> {
  ratios.map(ratio => change(ratio, rest))
}

// Writes from `start` on, and returns where the rows end. `out` grows as needed, and may have more.
pub fn write_trace_rows(edit out: List<u8>, start: Size, trace: Trace, times: Times) -> Size {
  (ratios, uncertainties) = (trace.points.series.ratios[..], trace.points.series.uncertainties[..])
  changes = if positive_rest(trace) is some(rest) {
    changes_from(rest, ratios)
  } else {
    List<F64>()
  }

  rounded_ratios = decimals.round_all(ratios)
  rounded_uncertainties = decimals.round_all(uncertainties)
  rounded_changes = decimals.round_all(changes)
  label = "{trace.region.label},"
  label_bytes = label.bytes.load_le64_padded()
  var count_cells = List<u8>(), size = start, point: Size = 0
  spans = trace.points.spans[..]
  for done, span in spans {
    invariant point == traces.measured_frames(spans[..done]).size

    if span.is_skipped() { continue }
    set_count_cells(edit count_cells, span.counts)
    for frame in span.start..span.end {
      invariant point
        == traces.measured_frames(spans[..done]).size
          + if span.counts.used > 0 { frame - span.start } else { 0 }

      if out.size < size + row_room { out.grow_by(16 * row_room, 0) }
      edit row = out[size..size + row_room]
      row.store_le64(0, label_bytes)
      var at =
        copy_cells(edit row, label.size, times.cells, times.starts[frame], times.starts[frame + 1])
      if span.counts.used == 0 {
        row[at..at + 3].fill(',')
        at += 3
      } else {
        // A row never gets another frame's ratio, however many frames have none.
        holds(proof_only(trace.points.series.frames.get(point) == frame))
        at = end_cell(edit row, decimals.write(edit row, at, rounded_ratios[point], ratios[point]))
        at = end_cell(
          edit row,
          decimals.write(edit row, at, rounded_uncertainties[point], uncertainties[point]),
        )
        if not changes.is_empty() {
          at = decimals.write(edit row, at, rounded_changes[point], changes[point])
        }

        at = end_cell(edit row, at)
        point += 1
      }

      size += copy_cells(edit row, at, count_cells, 0, count_cells.size - step)
    }
  }

  // No ratio is left out of the table.
  holds(proof_only(point == ratios.size))
  size
}

// Claims a fact partway through its caller.
inline fn holds(fact: ProofOnly<Bool>) {
  proved require fact
}

inline fn end_cell(edit row: [u8], at: Size) -> Size {
  row[at] = ','
  at + 1
}

pub fn add_rise_rows(edit out: List<u8>, trace: Trace, times: Times) {
  rest = trace.rest else return
  for rise in trace.rises {
    (first, peak, last) = (rise.first.frame, rise.peak.frame, rise.last.frame)
    for number in [Int(trace.region.label), first, last] { add_whole(edit out, number) }
    for frame in [first, peak, last] { out.extend(times.seconds_cell(frame)) }
    for ratio in [rest.ratio, rise.peak.ratio] {
      decimals.append(edit out, ratio)
      out.push(',')
    }

    if positive_rest(trace) is some(level) {
      decimals.append(edit out, change(rise.peak.ratio, level))
    }

    out.push(',')
    add_whole(edit out, last - first + 1 - rise.measured_frames, '\n')
  }
}
