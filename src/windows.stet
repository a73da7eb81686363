// Turns the verdicts on a day's minutes into windows.

// Counted from midnight, on whatever clock the planner uses.
pub type Minute = Int where 0 <= it < 24 * 60

pub type Verdict = met | unmet | unknown

pub data Mark { minute: Minute, verdict: Verdict }

// Both ends are included.
pub data Window { first: Minute, last: Minute }

pub spec fn holds(window: Window, minute: Int) -> Bool { window.first <= minute <= window.last }

pub spec fn is_in_order(marks: [Mark]) -> Bool {
  every j in 0..marks.size {
    every i in 0..j { marks[i].minute < marks[j].minute }
  }
}

pub spec fn are_apart(windows: [Window]) -> Bool {
  every window in windows { window.first <= window.last } and every j in 0..windows.size {
    every i in 0..j { windows[i].last < windows[j].first }
  }
}

// The windows hold every sampled minute that has this verdict, and no other sampled minute.
pub spec fn cover_exactly(windows: [Window], marks: [Mark], verdict: Verdict) -> Bool {
  every mark in marks {
    (mark.verdict == verdict) == any window in windows { holds(window, mark.minute) }
  }
}

pub spec fn ends_are_sampled(window: Window, marks: [Mark]) -> Bool {
  marks.any(mark => mark.minute == window.first) and marks.any(mark => mark.minute == window.last)
}

// Returns a window for each run of marks that have this verdict.
pub fn find_runs(marks: [Mark], verdict: Verdict) -> List<Window> {
  proved require is_in_order(marks)
  claim are_apart(result), cover_exactly(result, marks, verdict)
  claim every window in result { ends_are_sampled(window, marks) }

  var runs = List<Window>()
  for i, mark in marks {
    // The runs are right for the marks so far, and the last may still grow.
    invariant are_apart(runs), cover_exactly(runs, marks[..i], verdict)
    invariant every run in runs { ends_are_sampled(run, marks) }  // Each end is a mark's minute.
    invariant every run in runs { i > 0 and run.last <= marks[i - 1].minute }
    invariant if i > 0 and marks[i - 1].verdict == verdict {
      runs.size > 0 and runs[runs.size - 1].last == marks[i - 1].minute
    }

    if mark.verdict != verdict { continue }
    if i > 0 and marks[i - 1].verdict == verdict {
      runs[runs.size - 1].last = mark.minute
    } else {
      runs.push(Window { first: mark.minute, last: mark.minute })
    }
  }

  runs
}
