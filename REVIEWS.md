# Reviews

## 2027-01-08, of c257f9f
I ran the built program against a stand-in gateway. I tried covered parts along with typos, held-up
texts and rulings; odd dates, JSON, names, notes and rosters; a gateway that's slow, hangs, redirects or
drops the connection; a journal cut short, a linked inbox and a second worker. At 40,000 stations the
totals were right after eight kills and signals during a flood, every snapshot added up, and sixty
clerks at once got sixty stations in 3 s. I didn't try setting the machine's clock back, or a power cut.

Below, Kofi and Ama observe GA01, which has 900 registered. A is `GA01 ADO 120 BOA 98 REJ 3 TOTAL 221`,
and B is `GA01 ADO 98 BOA 120 REJ 3 TOTAL 221`. `--part-wait` and `--escalate-after` are 1s, except in
bug 3, which has the defaults.

### Bugs, worst first
**1. An unanswered question is dropped from the call list, though her figures differ from what counts.**
- Input: Kofi sends A. Ama sends `GAO1 1/2 ADO 98 BOA 120`, with a letter O, dated 18:01, and
  `GA01 2/2 REJ 3 TOTAL 221`, dated 18:02. The second arrives after she has been asked about `GAO1`.
  She never replies.
- Right: she stays listed as `unanswered`. Rule 5 says that such a question always reaches the clerks,
  and her second part was no reply, since it was sent before the question. A line under "Other rules"
  in NOTES.md narrows "unanswered" enough to allow this, but the owner hasn't changed rule 5.
- Seen: she's listed until 2/2 arrives. Then calls.csv has no rows, she isn't texted again, and A counts.
  No clerk learns that she has the other candidate ahead. At 1620739, before the last ticket, she was
  asked for 1/2 and stayed listed. Question 1 below has more cases with the same harm.

**2. A report can outrank a correction that arrived after it, with nobody told.**
- Input: Kofi's A is put in inbox/ as `9.jsonl`, and then his B as `10.jsonl`. Both are dated 18:01:00,
  as by a network that gives whole minutes. They're 2 s apart while the worker is stopped, or 0.1 s
  apart while it runs.
- Right: B counts. NOTES.md says that ties are read in order of arrival, and README.md asks only that
  each file has a name of its own.
- Seen: A counts, with no question, row or line in the log. With `8.jsonl` and `9.jsonl`, B counts.
- It needs no tie if the worker's clock is slow. With the worker stopped, A dated 60 minutes ahead and
  B 62 minutes ahead, A counts, though B was both sent later and delivered later.

**3. With a slow gateway, the same question is texted twice.**
- Input: the gateway takes 6 s to answer 204. Ama sends `GA01 1/2 ADO 120 BOA 98` and
  `GA01 2/2 REJ 3 TOTAL 212`. A second after the gateway gets the question about the sum, she sends that
  1/2 again, and 8 s later that 2/2.
- Right: one text, as when the gateway answers at once. NOTES.md says that the mistake that she was
  last asked about gets no new text, even if it comes again in parts.
- Seen: two texts with the same words and different `Idempotency-Key`s.

**4. A region is split in two by the case of a letter outside ASCII.**
- Input: stations.csv has `GA01,Ɔti,900` and `AS01,ɔti,600`. Kofi sends A.
- Right: one row, at 50.0%. NOTES.md says that regions match whatever their case, in any alphabet, and
  `take --region` does match these.
- Seen: totals.csv has `Ɔti` at 100.0% and `ɔti` at 0.0%. The nation's row is right.

### For the owner to decide
README.md or NOTES.md allows each of these, and I saw each happen.
1. **Should a problem be covered once she has sent figures that differ?** The ticket says that an
   observer whose parts differ is chased just as before, but only the parts that are still held are
   compared. In each case below, Kofi has sent A, and Ama `GA01 1/2 ADO 98 BOA 120`. Each ends with A
   counting, no rows and no further question.
   - She sends `GA01 2/2 REJ 3 TOTAL 212`, and then that part again with `221`. README.md invites this,
     by "Sending only a missing or mistyped part completes a report too". If she mends it before the
     question goes out, she's never texted at all.
   - She sends `GA01 2/2 REJ 3 TOTAL 221`, so GA01 is `disputed`. Then her `GA01 rest coming` arrives,
     dated between the two. The dispute vanishes. When the owner agreed that a held-up text can undo a
     report, she was still asked and listed afterward.
   - She mistypes the part number, as `GA01 2/3 REJ 3 TOTAL 221`.
2. **Should she stay listed if she was texted before her problem was covered?** She does, and the ticket
   says that she shouldn't. This is the open question in NOTES.md.
3. **Should a new phone number cancel her report?** Kofi sends A and Ama B. Her number is changed in
   observers.csv, and the worker is restarted. GA01 goes from `disputed` to `accepted` on A, and the
   rows go. Only the log mentions it, as a text from a stranger.
4. **Should a clerk be warned before she overrules reports that she hasn't seen?** `confirm` at an
   unlisted station, as after a slip in the code, replaces two agreeing reports and lists nobody. And
   `take` showed a conflict that Kofi had ended 2 s before by correcting A to B. Confirming A then
   overruled both observers, with no row afterward.
5. **Should a file that's written straight into inbox/ be protected?** If the worker finds it still
   empty, it's removed, and the texts that are then written to it are lost with no message. README.md
   says to rename files into place.
6. **Should the worker notice that the journal's last file is gone,** as after a partial restore? It
   starts with no message, and publishes totals without those texts. A file that's cut short stops it.

The owner has already accepted three more ways for wrong figures to count, and they still happen: a
correction whose changed part is lost, a mix of two attempts that passes the checks, and a report that's
wrongly dated up to 10 minutes ahead.
