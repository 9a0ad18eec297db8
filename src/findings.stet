// What's kept of some traces, once their rows have been written.
import ./activity { Trace }
import ./rises { Rule }
import ./trace_tables { Times }
import ./warnings { Warning }

pub data Findings {
  regions: Int = 0,
  rises: Int = 0,
  rise_rows: List<u8> = [],
  warnings: List<Text> = [],
}

pub fn Findings.add(edit self, trace: Trace, rule: Rule, times: Times) {
  // No point comes from a region that kept its faded pixels, without a warning.
  claim if trace.keeps_faded and trace.points.spans.any(span => span.counts.used > 0) {
    @warnings.has(Warning.kept_faded_pixels.text(trace))
  }

  // Nor do two ratios differ in how many pixels saturated, without a warning.
  claim every one in trace.points.spans {
    every other in trace.points.spans {
      if one.counts.used > 0
          and other.counts.used > 0
          and one.counts.saturated != other.counts.saturated {
        @warnings.has(Warning.varying_saturation.text(trace))
      }
    }
  }

  claim (old @warnings).is_prefix_of(@warnings)

  @regions += 1
  @rises += trace.rises.size
  trace_tables.add_rise_rows(edit @rise_rows, trace, times)
  @warnings += warnings.of_trace(trace, rule).map(warning => warning.text(trace))
}

pub fn Findings.append(edit self, take later: Findings) {
  @regions += later.regions
  @rises += later.rises
  @rise_rows += later.rise_rows
  @warnings += later.warnings
}
