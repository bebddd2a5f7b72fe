// Decides which version of a station's result counts, if any.
import ./report { Problem }
import ./sheet { Sheet }

// A clerk's decision, after a telephone call. It's `failing` if her figures don't pass the checks,
// as may happen when the roster is corrected.
pub type Decision = confirm(Sheet) | failing(Problem) | exclude

// `incomplete` means that there have been texts, but no good report.
pub type Standing = accepted(Sheet) | incomplete | disputed | excluded | silent

// How it's written in the call list's `standing` column.
pub fn Standing.word(self) -> Str {
  match self {
    :accepted(_) => "accepted"
    :incomplete => "incomplete"
    :disputed => "disputed"
    :excluded => "excluded"
    :silent => "silent"
  }
}

// `sheets` has the latest good report from each of the station's observers who has sent one.
pub fn decide(decision: Decision?, sheets: [Sheet], has_texts: Bool) -> Standing {
  claim if decision is some(:confirm(sheet)) { result == :accepted(sheet) }
  claim if decision is some(:failing(_)) { result is :disputed }
  claim if decision is some(:exclude) { result is :excluded }
  claim if decision is none {
    (result is :accepted(_)) == (sheets.size > 0 and every sheet in sheets { sheet == sheets[0] })
  }

  // Only a clerk can overrule an observer.
  claim if decision is none and result is :accepted(counted) {
    sheets.has(counted) and every sheet in sheets { sheet == counted }
  }

  if decision is some(:confirm(sheet)) { return :accepted(sheet) }
  if decision is some(:failing(_)) { return :disputed }
  if decision is some(:exclude) { return :excluded }
  first = sheets.first() else return if has_texts { :incomplete } else { :silent }
  if has_conflict(none, sheets) { :disputed } else { :accepted(first) }
}

// Whether the clerk's decision fails, or a report contradicts it or, if there's none, another
// report.
pub fn has_conflict(decision: Decision?, sheets: [Sheet]) -> Bool {
  // No disagreement between observers is overlooked, even after a clerk's decision.
  claim every one in sheets {
    every other in sheets {
      if one != other { result }
    }
  }

  match decision {
    none => sheets.any(sheet => sheet != sheets[0])
    some(:confirm(confirmed)) => sheets.any(sheet => sheet != confirmed)
    some(:failing(_)) => true
    some(:exclude) => not sheets.is_empty()
  }
}
