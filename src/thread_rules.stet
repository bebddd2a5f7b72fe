// What an observer can rely on. Only proofs use this.
part of thread

// If her latest texts are all the parts of a report, in order, then their figures alone decide her
// report and her problem, whatever she sent before.
pub proof fn full_report_stands_alone(
  thread: Thread,
  parts: [Slot],
  figures: [Figure],
  form: Form,
) {
  require thread.is_read_in_order(form), thread.ends_with(parts), amount_to(parts, figures)

  claim if report.assemble(figures, form.candidates, form.registered) returns sheet {
    thread.sheet() == sheet and thread.problem() is none
  }

  claim if report.assemble(figures, form.candidates, form.registered) fails problem {
    thread.problem() == problem
  }

  last = parts.size - 1
  if last > 0 { run_is_kept(thread, parts, last, form) }
  prove thread.history[thread.history.size - 1].draft.has_verdict_on(figures, form)
}

// After the first `count` of those parts, the run holds just them.
proof fn run_is_kept(thread: Thread, parts: [Slot], count: Int, form: Form) {
  require thread.is_read_in_order(form), thread.ends_with(parts), 1 <= count < parts.size

  spec at = thread.history.size - parts.size + count - 1
  claim thread.history[at].draft.run.of == parts.size
  claim thread.history[at].draft.run.parts == parts[..count]

  if count > 1 { run_is_kept(thread, parts, count - 1, form) }
}

// If she had a good report after the text at `at`, she still has one. It's the same one unless a
// text that she sent later made another, and left no problem.
pub proof fn good_report_stands(thread: Thread, at: Int, form: Form) {
  require thread.is_read_in_order(form), 0 <= at < thread.history.size
  decreases thread.history.size - at

  spec then = thread.history[at].draft.sheet
  claim if then is not none { thread.sheet() is not none }
  claim thread.sheet() == then or any later in at + 1..thread.history.size {
    thread.history[later].draft.sheet == thread.sheet()
      and thread.history[later].draft.problem is none
  }

  if at + 1 < thread.history.size { good_report_stands(thread, at + 1, form) }
}

// Her report fits the form, and each of its figures is in one of her texts, under the same label.
pub proof fn report_is_as_typed(thread: Thread, figure: Figure, form: Form) {
  require thread.is_read_in_order(form)

  claim fits(thread.sheet(), form)
  claim if thread.sheet() is some(sheet) and report.shows(sheet, figure, form.candidates) {
    any text in thread.texts() { gives(text.reading, figure) }
  }

  if not thread.is_empty() {
    draft_is_as_typed(thread, thread.history.size - 1, figure, form)
  }
}

proof fn draft_is_as_typed(thread: Thread, at: Int, figure: Figure, form: Form) {
  require thread.is_read_in_order(form), 0 <= at < thread.history.size

  claim fits(thread.history[at].draft.sheet, form)
  claim if thread.history[at].draft.holds(figure, form) {
    any text in thread.texts() { gives(text.reading, figure) }
  }

  if at > 0 { draft_is_as_typed(thread, at - 1, figure, form) }
}

pub spec fn fits(sheet: Sheet?, form: Form) -> Bool {
  if sheet is some(found) {
    found.votes.size == form.candidates.size and found.total <= form.registered
  } else {
    true
  }
}

pub spec fn gives(reading: Reading, figure: Figure) -> Bool {
  reading is :part(_, :figures(found)) and found.has(figure)
}

spec fn is_among(figure: Figure, parts: [Slot]) -> Bool {
  any part in parts { part is some(:figures(found)) and found.has(figure) }
}

spec fn Draft.holds(self, figure: Figure, form: Form) -> Bool {
  is_among(figure, @parts)
    or is_among(figure, @run.parts)
    or (@sheet is some(sheet) and report.shows(sheet, figure, form.candidates))
}

// Whether every one of her texts is readable, and the sheet shows each figure in it.
pub spec fn Thread.says_only(self, sheet: Sheet, candidates: [Text]) -> Bool {
  every text in @texts() {
    text.reading is :part(_, :figures(found))
      and every figure in found { report.shows(sheet, figure, candidates) }
  }
}

spec fn Draft.has_verdict_on(self, figures: [Figure], form: Form) -> Bool {
  sheet = report.assemble(figures, form.candidates, form.registered) catch problem {
    return @problem == problem
  }

  @sheet == sheet and @problem is none
}

// Whether each text's draft follows from the one before it, however late either of them arrived.
pub spec fn Thread.is_read_in_order(self, form: Form) -> Bool {
  every at in 0..@history.size { follows(@history, at, form) }
}

spec fn follows(history: [Step], at: Int, form: Form) -> Bool {
  before = if at == 0 { Draft {} } else { history[at - 1].draft }
  before.after(history[at].text.reading, form) == history[at].draft
}

// The result is optional so that a proof needn't show that the call returns.
fn Draft.after(self, reading: Reading, form: Form) -> Draft? {
  var next = copy self
  next.add(reading, form)
  next
}

pub spec fn Thread.texts(self) -> [Dated] { @history.map(step => step.text) }

// A text goes just before the first one that was sent later, so a tie goes by arrival.
pub spec fn with_text(texts: [Dated], text: Dated) -> [Dated] {
  at = texts.find_where(other => other.sent > text.sent) else texts.size
  texts[..at] + [text] + texts[at..]
}

// Whether the latest texts are these parts of one report, from its first to its last.
pub spec fn Thread.ends_with(self, parts: [Slot]) -> Bool {
  1 <= parts.size <= @history.size and every at, part in parts {
    @history[@history.size - parts.size + at].text.reading is :part(position, content)
      and position.number == at + 1
      and position.of == parts.size
      and part == Frozen.of(content)
  }
}

// Whether every part is there and readable, and these are all of their figures.
pub spec fn amount_to(parts: [Slot], figures: [Figure]) -> Bool {
  figures == figures_in(parts) and every part in parts { part is some(:figures(_)) }
}

spec fn figures_in(parts: [Slot]) -> [Figure] {
  parts.flat_map(part => if part is some(:figures(found)) { found[..] } else { [] })
}
