# Notes

## Open questions
None.

## Rules that must always hold
1. My station counts once, with one version of its figures, or not at all.
2. A report whose votes don't add up never enters the totals, whoever sends it.
3. Nobody guesses a digit: each figure that counts was typed by one of that station's own observers,
   or by a clerk.
4. In every snapshot, the regions add up exactly to the nation.
5. A question that goes unanswered, or a disagreement between observers, always reaches the clerks.
6. Questions never go out faster than the channel allows.
7. A crash loses no text and no ruling, and applies none twice.
8. If my latest texts are all the parts of a good report, in order, then exactly those figures are my
   report and I have no open problem, whatever I sent before and in whatever order they arrived.
9. A row in calls.csv shows every good report that stands at its station.
10. If my texts all have different dates, none more than 10 minutes ahead, they're read in the order
    of those dates, however they arrive.
11. Once a clerk has ruled on a station, the figures of the ruling in force count there, or nothing
    does.
12. No two clerks ever hold one station at once, whatever crashes or restarts.
13. Only a hold, a rest or a waiting ruling keeps a listed station from the clerks.
14. Taking or releasing a station never removes a row or changes a total.
15. If I've sent any figure that differs from what counts, and no ruling has settled that text, my
    problem isn't covered, and I'm chased as for any other.
16. Whether a problem is covered never changes a total or a station's standing.
17. No text or ruling that leaves its waiting folder is lost, however many workers are started.
18. The clock never decides which of two clerks' commands stands, or which texts one settles.

## Other rules
- A station stays in the totals while a correction to it is chased. A good report stands until its sender replaces it with another good one, or a clerk rules.
- A station is out of the totals while its observers disagree, even if most of them agree.
- A posted sheet that doesn't add up, or has more ballots than registered voters, stays out. Not even a clerk can enter it.
- An observer can't overturn a clerk. The ruling stands, and the clerks are asked to call again.
- An observer who has sent nothing is never texted. From `--reports-due` on, she's listed for a call if her whole station is silent. Without that option she isn't.
- A text from a phone that isn't on the roster is logged and kept, but never answered.
- Only plain files in inbox/ and rulings/ are taken. A folder or a link there is left alone, with no message.
- A UTF-8 byte-order mark at the start of a file in inbox/ or rulings/ is skipped.
- A worker whose folder or journal/ is replaced stops, even if no other has started, and saves no last snapshot.
- A restart reads all the earlier texts and rulings against the roster as it is then. If that changes an observer's question, she's asked the new one.
- A phone belongs to one observer at one station. A station may have several observers.
- A candidate's code is up to 8 letters, and a station's up to 12 letters and digits. A figure is at most 999,999,999, and a report has at most 99 parts.
- Case doesn't matter. Spaces and `, ; : =` separate words, and a last full stop is dropped. `1,200` is questioned.
- A reply such as "OK" or "Thank you!" is ignored. It can have only the words OK, okay, noted, thanks, thank, you and medaase, and no question mark.
- An observer's texts are read in the order of their dates, and in order of arrival if they tie. That's also what makes them her latest in rule 8. One that's dated more than 10 minutes ahead of the worker's clock is dated at its arrival, but isn't moved back past a text of hers that's already in and is dated no later. A restart goes by the clock as it was when the text arrived.
- A text with the same sender, time and words as an earlier one is a duplicate, however the sender's number is spelled. The words have to be written the same way.
- Parts that are sent in order, from the first to the last, with no other text between them, are one report. Duplicates and ignored replies don't come between. Once the last is in, that report is checked by itself, even if one of its parts had completed an older one. If it isn't good, its own mistake is the problem, and an unreadable part can be resent alone.
- Otherwise a part joins those that are held, and replaces any earlier copy. Once all the parts are in and readable they're used up, so a correction needs all of them again. A spare copy of a good report's part raises no question.
- A correction isn't chased if only its unchanged parts arrive. They look like spare copies, so the old figures stand.
- If a resend's first part completes a good report, and the rest is wrong, the one that it completed stays the last good report, though it may mix two attempts.
- A ruling comes between the parts of a report. It settles those that were already in, so they're missing again. Rules 8 and 10 are about the texts that no ruling has settled.
- A held-up text is read where it was sent, even between two parts. If it keeps them from joining, their report is undone, and her problem is what's missing.
- A problem is *covered* while it's that parts are missing, she has no good report, her station is `accepted`, and each of her texts is readable and has only figures that count. She isn't texted then, and is listed only if she has been asked. Once it stops being covered, it's chased with no fresh wait.
- Her texts, for that, include parts that were replaced or used up, but not ignored replies or texts that a ruling has settled. One with a wrong code or a bad part number isn't readable. A part with no figures differs in none.
- She has been *asked* once any question has gone to her, or may have because the gateway's reply never came, and until she has no problem. A try doesn't count if the gateway couldn't be reached, or replied with a failure. Nor does a failed try in a journal from before lost replies were recorded.
- A covered problem that she has been asked about is listed as `unanswered`, and only once it's overdue, even if a later question was undeliverable or she has had three.
- A missing part that isn't covered is asked for after `--part-wait`, and any other mistake at once. The oldest question goes first, and a failed one waits 30 s.
- A Retry-After of more than a day is taken as a day.
- After a restart, the first question waits for the gap or what's left of Retry-After, whichever is longer. A clock that was set back can't make that longer than the gateway asked for.
- An observer has one open question at a time. The mistake that she was last asked about gets no new text, even if it comes again in parts, and a correction withdraws a question that hasn't gone out.
- A problem that isn't covered goes to the clerks `--escalate-after` its first bad text arrived, whether or not a question went out. It goes at once if it's undeliverable, or would need a fourth question. It's also listed while a clock that was set back shows a time before that text's arrival.
- A conflict between reports lists all of the station's observers for a call, and ends when they agree or a clerk rules.
- A ruling replaces any earlier one, and settles every text about its station that the worker had taken in when it was made.
- A ruling that's older than the one in force is logged and ignored. If either was written by hand or by an earlier version, that goes by their dates, and any ruling replaces one that's dated in the future. So a command can lose to such a ruling.
- A command's ruling that reaches the worker after a later command's is logged and ignored, even if a dated ruling has replaced that one.
- A ruling whose figures fail the checks is logged, but it replaces earlier ones and settles texts as any other does. One on an unknown station is logged and ignored.
- A clerk holds one station at most. While it's listed, `take` shows it again and starts her hold afresh, for that command's `--hold`, with no new try. Once it isn't, `take` ends her hold, with no rest.
- `take` with an unknown region fails even while the clerk's own station is listed, and her hold isn't started afresh.
- A hold that has run out is nobody's. She can't release it, and taking that station again is a new try.
- A clock that's set back doesn't end a hold or a rest. One that then seems to begin in the future begins again at the next clerk's command that succeeds.
- Only `confirm` and `exclude` clear a station's tries and note. A ruling that's put in rulings/ by hand doesn't, and isn't refused for a hold.
- A ruling waits for as long as its file is in rulings/, whoever put it there. The worker removes the file only once calls.csv shows what came of it.
- If `confirm` or `exclude` is cut short just after saving its ruling, the ruling stands, and the hold, rest, tries and note stay until it's run again.
- Clerks' names and regions match whatever their case, in any alphabet, and spaces around them don't count. A note is signed with the name as it was typed for `release`.
- Names that match are one region everywhere, under the roster's first spelling, without the spaces around it. A roster with a region that's blank, or matches `National`, is refused.
- A blank name or note, or a length of time that isn't more than 0, is a wrong command line, and exits with 2.
- `take` reads the regions and the registered voters from the roster as it is then. A listed station that's no longer in it is taken to have no voters.
- A calls.csv from before it had `standing` is still a call list. Until the worker replaces it, `take` shows that cell empty, and chooses without it.
- Coverage is rounded down, so 100.0% means every station.
