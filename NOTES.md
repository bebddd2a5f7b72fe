# Notes

## Rules that must always hold
1. My station counts once, with one version of its figures, or not at all.
2. A report whose votes don't add up never enters the totals, whoever sends it.
3. Nobody guesses a digit: each figure that counts was typed by one of that station's own observers,
   or by a clerk.
4. In every snapshot, the regions add up exactly to the nation.
5. A question that goes unanswered, or a disagreement between observers, always reaches the clerks.
6. Questions never go out faster than the channel allows.
7. No text or ruling is lost or applied twice, whatever crashes and however many workers are started.
8. If my latest texts are all the parts of a good report, in order, then exactly those figures are my
   report and I have no open problem, whatever I sent before and in whatever order they arrived.
9. A row in calls.csv shows every good report that stands at its station.
10. If my texts all have different dates, none more than 10 minutes ahead, they're read in the order
    of those dates, however they arrive.
11. Once a clerk has ruled on a station, the figures of the ruling in force count there, or nothing
    does. The clock never decides which of two clerks' commands stands, or which texts one settles.
12. No two clerks ever hold one station at once, whatever crashes or restarts.
13. Only a hold, a rest or a waiting ruling keeps a listed station from the clerks.
14. Taking or releasing a station never removes a row or changes a total.
15. If I've sent any figure that differs from what counts, my problem isn't covered, and I'm chased as
    for any other. Whether a problem is covered never changes a total or a station's standing.

Rules 8, 10 and 15 are about the texts that no ruling has settled.

## Other rules
### The roster and the folder
- Clerks' names and regions match whatever their case, in any alphabet, and spaces around them don't count. A region goes under the roster's first spelling, without those spaces. A roster with a region that's blank, or matches `National`, is refused.
- If a changed roster changes an observer's question, she's asked the new one.
- Only plain files in inbox/ and rulings/ are taken. A folder or a link there is left alone, with no message. A UTF-8 byte-order mark at the start of a file is skipped.

### Texts
- A text from a phone that isn't on the roster is logged and kept, but never answered.
- A figure is at most 999,999,999, and a report has at most 99 parts.
- Case doesn't matter. Spaces and `, ; : =` separate words, and a last full stop is dropped. `1,200` is questioned.
- A reply is ignored if it has only the words OK, okay, noted, thanks, thank, you and medaase, and no question mark.
- A text with the same sender, time and words as an earlier one is a duplicate, however the sender's number is spelled. The words have to be written the same way.
- Texts with the same date are read in order of arrival. One that's dated more than 10 minutes ahead is dated at its arrival, but isn't moved back past a text of hers that's already in and is dated no later. A restart goes by the clock as it was when the text arrived.
- A station stays in the totals while a correction to it is chased. It's out while its observers disagree, even if most of them agree.

### Parts
- A full resend is checked by itself even if its first part had completed an older report. If the resend is wrong, that older one stays the last good report, and an unreadable part can be resent alone.
- Any other part joins those that are held, and replaces any earlier copy. Once all the parts are in and readable they're used up, so a correction needs all of them again. A spare copy of a good report's part raises no question.
- If a held-up text keeps two parts from joining, or a ruling settles those that were already in, her problem is the parts that are then missing.

### Questions
- An observer who has sent nothing is never texted.
- An observer has one open question at a time. The mistake that she was last asked about gets no new text, even if it comes again in parts, and a correction withdraws a question that hasn't gone out.
- The oldest question goes first, and a failed one waits 30 s.
- A Retry-After of more than a day is taken as a day. After a restart, the first question waits for the gap or what's left of Retry-After, whichever is longer. A clock that was set back can't make that longer than the gateway asked for.
- She has been *asked* once any question has gone to her, or may have because the gateway's reply never came, and until she has no problem. An attempt doesn't count if the gateway couldn't be reached, or replied with a failure. Nor does a failed attempt in a journal from before lost replies were recorded.

### Covering
- It makes no difference whether her parts or the figures that count came first. Her texts include parts that were replaced or used up, but not ignored replies. One with a wrong code or a bad part number isn't readable, and a part with no figures differs in none.
- A covered problem that she has been asked about is listed only once it's overdue, even if a later question was undeliverable or she has had three.
- Her parts are kept, and are joined and checked if the rest arrive. A problem that stops being covered is chased with no fresh wait, since `--part-wait` and `--escalate-after` have been running all along.

### The call list
- A problem that isn't covered is listed at once if it would need a fourth question.
- A conflict between reports ends when they agree or a clerk rules.
- `other_reports` is in the roster's order, as `Name: figures` joined by `; `.

### Rulings
- A ruling that's older than the one in force is logged and ignored. If either was written by hand or by a version from before stamps, that goes by their dates, and any ruling replaces one that's dated in the future. A command's ruling that reaches the worker after a later command's is ignored too, even if a dated ruling has replaced that one.
- A ruling on an unknown station is logged and ignored.
- A ruling whose figures fail the checks is logged, but it replaces earlier ones and settles texts as any other does. Each observer's `problem` is then `The ruling fails: ` and the mistake, and then `; ` and her own problem if she has one. That ends only with a later ruling, or a roster under which it passes.
- A ruling waits for as long as its file is in rulings/, whoever put it there. The worker removes the file only once calls.csv shows what came of it.
- A ruling that's put in rulings/ by hand doesn't clear the station's tries and note, and isn't refused for a hold.
- If `confirm` or `exclude` is cut short just after saving its ruling, the ruling stands, and the hold, rest, tries and note stay until it's run again.

### Holds
- A clerk holds one station at most. Taking it again restarts her hold for that command's `--hold`. Once it isn't listed, `take` ends her hold, with no rest.
- `take` with an unknown region fails even while the clerk's own station is listed, and her hold isn't started afresh.
- A hold that has run out is nobody's. She can't release it, and taking that station again is a new try.
- A clock that's set back doesn't end a hold or a rest. One that then seems to begin in the future begins again at the next clerk's command that succeeds.
- A note is signed with the clerk's name as it was typed for `release`.
- A blank name or note, or a length of time that isn't more than 0, is a wrong command line, and exits with 2.
- `take` reads the regions and the registered voters from the roster as it is then. A listed station that's no longer in it is taken to have no voters.
- A calls.csv from before it had `standing` is still a call list. Until the worker replaces it, `take` shows that cell empty, and chooses without it.
