import ./batch { Content, Core }
import ./controls { Blank, Reference }
import ./hole { Span }

// Each character is a sample: `.` is core, and `?` is core without a result. `b` and `r` are a
// blank and a reference that pass, `B` and `R` ones that fail, and `L` is a control that was lost.
fn sample_of(symbol: Char) -> Sample {
  core: Content = :core(Core { hole: "H", span: Span { from_cm: 0, to_cm: 50 } })
  blank: Content = :control(Control { name: "SAND", material: :blank(Blank { max_grade: 0.10 }) })
  reference: Content =
    :control(Control { name: "ORE", material: :reference(Reference { grade: 30, tolerance: 1 }) })
  match symbol {
    '.' => Sample { content: core, measured: 25 }
    '?' => Sample { content: core }
    'b' => Sample { content: blank, measured: 0 }
    'B' => Sample { content: blank, measured: 2 }
    'r' => Sample { content: reference, measured: 30 }
    'R' => Sample { content: reference, measured: 27 }
    'L' => Sample { content: reference }
    else => panic("that isn't a sample")
  }
}

fn batch_of(layout: Str, rule: HoldRule) -> Batch {
  samples = layout.char_list().map(symbol => sample_of(symbol))
  Batch { lab: "lab", samples, stage: :accepted, history: [], accepted_under: rule }
}

// Returns the same layout, with `h` for each core sample that's held.
fn with_holds(layout: Str, rule: HoldRule = :to_reference) -> Text {
  batch = batch_of(layout, rule)
  var marked = ""
  for at, symbol in layout.char_list() {
    if batch.samples[at].content is :control(_) {
      marked.push_char(symbol)
      continue
    }

    marked.add(match verdict(batch, at) {
      :passed(_) => "."
      :held(_) => "h"
      :no_result => "?"
    })
  }

  marked
}

test "a failed control holds the samples between the passing controls on either side" {
  rule = each(HoldRule.all)
  expect with_holds("..b..B...r..", rule) == "..bhhBhhhr.."
  expect with_holds("..r..R...r..", rule) == "..rhhRhhhr.."
  expect with_holds(".rBb.", rule) == ".rBb."
}

test "only a passing reference ends a failed reference's hold" {
  expect with_holds("..b..R...r..") == "hhbhhRhhhr.."
  expect with_holds("r.B.R.b.r.B.r") == "rhBhRhbhrhBhr"
  expect with_holds(".bRb.") == "hbRbh"
  expect with_holds(".bBRBb?") == "hbBRBbh"
}

test "under the old rule, a passing blank ends it too" {
  expect with_holds("..b..R...r..", :to_any_control) == "..bhhRhhhr.."
  expect with_holds("r.B.R.b.r.B.r", :to_any_control) == "rhBhRhb.rhBhr"
  expect with_holds(".bRb.", :to_any_control) == ".bRb."
  expect with_holds("..b.R..", :to_any_control) == "..bhRhh"
  expect with_holds("b.L.r.", :to_any_control) == "bhLhr."
}

test "with no passing control on one side, the hold runs to the end of the batch" {
  expect with_holds("..B.r..") == "hhBhr.."
  expect with_holds("..b.R..") == "hhbhRhh"
  expect with_holds(".B.R.") == "hBhRh"
}

test "a lost control fails, and a lost core sample holds nothing else" {
  expect with_holds("b.L.r.") == "bhLhr."
  expect with_holds("b.?.r?B") == "b.?.rhB"
}
