// Assembles one observer's texts into reports. They're read in the order that they were sent, so a
// text that the network held up can't undo a later correction.
import ./report { Content, Figure, Position, Problem, Reading }
import ./sheet { Count, Sheet }

part thread_rules

// How slow the worker's clock may be without changing the order of anyone's texts.
const max_clock_lag = 10m

// What a station's report is checked against.
pub data Form { candidates: [Text], registered: Count }

// It was `received` in that `batch` of the journal.
pub data Dated { sent: Moment, received: Moment, batch: Size, reading: Reading }

// A point in the worker's intake, which is a time or the end of a batch.
pub type Cutoff = time(Moment) | batch(Size)

pub fn Dated.is_after(self, cutoff: Cutoff) -> Bool {
  match cutoff {
    :time(until) => @received > until
    :batch(last) => @batch > last
  }
}

pub type Thread { history: List<Step> = [] }
  claim every at in 1..@history.size { @history[at - 1].text.sent <= @history[at].text.sent }

// A text, and the draft as that text left it.
data Step { text: Dated, draft: Draft }

// A part is shared, since each later draft and its run may hold it too.
pub type Slot = Frozen<Content>?

// What the texts so far amount to. `parts` has a slot for each part of an unfinished report.
type Draft {
  sheet: Sheet? = none,
  problem: Problem? = none,
  parts: List<Slot> = [],
  run: Run = Run {},
}

// The latest texts, while they're the first few of a report's `of` parts, in order. A part stays
// here even after it has been used up to complete an older report.
type Run { of: Int = 0, parts: List<Slot> = [] }

pub fn Thread.new() -> Thread {
  claim result.texts().is_empty()
  claim every form: Form { result.is_read_in_order(form) }

  Thread {}
}

pub fn Thread.is_empty(self) -> Bool { @history.is_empty() }

// The latest report that passed its checks.
pub fn Thread.sheet(self) -> Sheet? { (try @history.last()).draft.sheet }

// What's wrong with the texts that were sent since then.
pub fn Thread.problem(self) -> Problem? { (try @history.last()).draft.problem }

// Whether every one of her texts is readable, and has only the sheet's figures. A part that was
// replaced or used up may be the only sign that she saw something else.
pub fn Thread.agrees_with(self, sheet: Sheet, candidates: [Text]) -> Bool {
  claim if sheet.votes.size == candidates.size { result == @says_only(sheet, candidates) }

  known = report.figures_of(sheet, candidates)
  @history.all(step => {
    :part(_, :figures(found)) = step.text.reading else return false
    found.all(figure => known.has(figure))
  })
}

// The date that a new text is read under. One that's dated far in the future is dated at its
// arrival, or it would outrank every correction to it.
pub fn Thread.date_for(self, sent: Moment, now: Moment) -> Moment {
  claim if sent <= now + 10m { result == sent }
  claim if sent > now + 10m {
    result <= now or any step in @history { result <= step.text.sent }
  }

  // Even if the clock has been set back, it doesn't go before a text that's dated no later.
  claim every step in @history { (step.text.sent <= result) == (step.text.sent <= sent) }

  if sent <= now + max_clock_lag { return sent }
  latest = @history.last()?.text.sent else now
  min(sent, max(now, latest))
}

pub fn Thread.add(edit self, text: Dated, form: Form) {
  claim is_permutation(@texts(), (old self).texts() + [text])
  claim @texts() == with_text((old self).texts(), text)
  claim if (old self).is_read_in_order(form) { @is_read_in_order(form) }

  // A new text can replace a good report only with another, and only if it leaves no problem.
  spec is_latest = every step in old @history { step.text.sent <= text.sent }
  claim if is_latest and @sheet() != (old self).sheet() {
    @sheet() is not none and @problem() is none
  }

  claim if is_latest and text.reading is not :part(_, :figures(_)) { @problem() is not none }

  start = @history.partition_point(step => step.text.sent <= text.sent)
  prove start == ((old self).texts().find_where(other => other.sent > text.sent) else @history.size)
  var draft = if start == 0 { Draft {} } else { @history[start - 1].draft }
  draft.add(text.reading, form)
  @history.insert(start, Step { text, draft })

  // The texts that overtook this one are read again, as far as it makes a difference to them.
  for at in start + 1..@history.size {
    invariant @texts() == with_text((old self).texts(), text)
    invariant draft == @history[at - 1].draft
    invariant every later in at..@history.size { @history[later] == (old @history)[later - 1] }
    invariant if (old self).is_read_in_order(form) {
      every earlier in 0..at { follows(@history, earlier, form) }
    }

    edit step = @history[at]
    draft.add(step.text.reading, form)
    if draft == step.draft { return }
    step.draft = draft
  }
}

// Forgets the texts that had been received by then.
pub fn Thread.forget_until(edit self, cutoff: Cutoff, form: Form) {
  claim @texts() == (old self).texts().filter(text => text.is_after(cutoff))
  claim @is_read_in_order(form)

  for step in replace(edit @history, []) {
    prove every kept in @texts() { kept.sent <= step.text.sent }
    if step.text.is_after(cutoff) { @add(step.text, form) }
  }
}

fn Draft.add(edit self, reading: Reading, form: Form) {
  claim if @sheet != old @sheet { @sheet is not none and @problem is none }
  claim if reading is not :part(_, :figures(_)) { @problem is not none }
  claim if fits(old @sheet, form) { fits(@sheet, form) }
  claim every figure: Figure {
    if @holds(figure, form) { (old self).holds(figure, form) or gives(reading, figure) }
  }

  match reading {
    :unplaced(problem) => {
      if @has_only_spares() { @parts.clear() }
      @problem = problem
      @run = Run {}
    }
    :part(position, content) => {
      if @starts_over(position) { @parts = List.filled(position.of, none) }
      held = Frozen.of(content)
      @parts[position.number - 1] = held
      if @run.add(position, held) is some(whole_report) { @parts = whole_report }
      @review(form)
    }
  }
}

// Returns all the parts, and starts afresh, if this one is the last of an unbroken run.
fn Run.add(edit self, position: Position, content: Frozen<Content>) -> List<Slot>? {
  if position.number == 1 { self = Run { of: position.of } }
  if position.of != @of or position.number != @parts.size + 1 {
    self = Run {}
    return none
  }

  @parts.push(content)
  if @parts.size == @of { replace(edit self, Run {}).parts } else { none }
}

fn Draft.starts_over(self, position: Position) -> Bool {
  @parts.size != position.of or (position.number == 1 and @has_only_spares())
}

// With no problem open, any parts that are held are spare copies from the last report.
fn Draft.has_only_spares(self) -> Bool { @problem is none }

fn Draft.review(edit self, form: Form) {
  claim every typed: List<Figure> {
    if amount_to(old @parts, typed) { @has_verdict_on(typed, form) }
  }

  claim if @sheet != old @sheet { @sheet is not none and @problem is none }
  claim every part in old @parts {
    if part is some(:typo(_)) { @problem is not none }
  }

  claim if fits(old @sheet, form) { fits(@sheet, form) }
  claim every figure: Figure {
    if @holds(figure, form) { (old self).holds(figure, form) }
  }

  var figures = List<Figure>(), missing = List<Int>()
  for at, part in @parts {
    invariant figures == figures_in(@parts[..at])
    invariant missing.is_empty() or @parts.has(none)

    match part {
      none => missing.push(at + 1)
      some(:figures(found)) => figures.extend(found)
      some(:typo(typo)) => {
        @problem = :unreadable(Position { number: at + 1, of: @parts.size }, typo)
        return
      }
    }
  }

  if not missing.is_empty() {
    if not @only_repeats(figures, form) { @problem = :missing_parts(missing, @parts.size) }
    return
  }

  // The parts are used up whatever the verdict, so that none is spliced into the next version.
  @parts.clear()
  @sheet = report.assemble(figures, form.candidates, form.registered) catch problem {
    @problem = problem
    return
  }

  @problem = none
}

fn Draft.only_repeats(self, figures: [Figure], form: Form) -> Bool {
  sheet = @sheet else return false
  known = report.figures_of(sheet, form.candidates)
  @problem is none and figures.all(figure => known.has(figure))
}
