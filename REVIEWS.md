# Reviews
Of the bugs below, only 3 is still open. Questions 1 and 2 have been settled, as NOTES.md says.

## 2027-01-08, of c257f9f
I ran the built program against a stand-in gateway. I tried covered parts along with typos, held-up
texts and rulings; odd dates, JSON, names, notes and rosters; a gateway that's slow, hangs, redirects or
drops the connection; a journal cut short, a linked inbox and a second worker. At 40,000 stations the
totals were right after eight kills and signals during a flood, every snapshot added up, and sixty
clerks at once got sixty stations in 3 s. I didn't try setting the machine's clock back, or a power cut.

Below, Kofi and Ama observe GA01, which has 900 registered. A is `GA01 ADO 120 BOA 98 REJ 3 TOTAL 221`,
and B is `GA01 ADO 98 BOA 120 REJ 3 TOTAL 221`. `--part-wait` and `--escalate-after` are 1s, except in
bug 3, which has the defaults.

### Bugs, worst first
**1. An unanswered question is dropped from the call list, though her figures differ from what counts.**
- Input: Kofi sends A. Ama sends `GAO1 1/2 ADO 98 BOA 120`, with a letter O, dated 18:01, and
  `GA01 2/2 REJ 3 TOTAL 221`, dated 18:02. The second arrives after she has been asked about `GAO1`.
  She never replies.
- Right: she stays listed as `unanswered`. Rule 5 says that such a question always reaches the clerks,
  and her second part was no reply, since it was sent before the question. A line under "Other rules"
  in NOTES.md narrows "unanswered" enough to allow this, but the owner hasn't changed rule 5.
- Seen: she's listed until 2/2 arrives. Then calls.csv has no rows, she isn't texted again, and A counts.
  No clerk learns that she has the other candidate ahead. At 1620739, before the last ticket, she was
  asked for 1/2 and stayed listed. Question 1 below has more cases with the same harm.

**2. A report can outrank a correction that arrived after it, with nobody told.**
- Input: Kofi's A is put in inbox/ as `9.jsonl`, and then his B as `10.jsonl`. Both are dated 18:01:00,
  as by a network that gives whole minutes. They're 2 s apart while the worker is stopped, or 0.1 s
  apart while it runs.
- Right: B counts. NOTES.md says that ties are read in order of arrival, and README.md asks only that
  each file has a name of its own.
- Seen: A counts, with no question, row or line in the log. With `8.jsonl` and `9.jsonl`, B counts.
- It needs no tie if the worker's clock is slow. With the worker stopped, A dated 60 minutes ahead and
  B 62 minutes ahead, A counts, though B was both sent later and delivered later.

**3. With a slow gateway, the same question is texted twice.**
- Input: the gateway takes 6 s to answer 204. Ama sends `GA01 1/2 ADO 120 BOA 98` and
  `GA01 2/2 REJ 3 TOTAL 212`. A second after the gateway gets the question about the sum, she sends that
  1/2 again, and 8 s later that 2/2.
- Right: one text, as when the gateway answers at once. NOTES.md says that the mistake that she was
  last asked about gets no new text, even if it comes again in parts.
- Seen: two texts with the same words and different `Idempotency-Key`s.

**4. A region is split in two by the case of a letter outside ASCII.**
- Input: stations.csv has `GA01,Ɔti,900` and `AS01,ɔti,600`. Kofi sends A.
- Right: one row, at 50.0%. NOTES.md says that regions match whatever their case, in any alphabet, and
  `take --region` does match these.
- Seen: totals.csv has `Ɔti` at 100.0% and `ɔti` at 0.0%. The nation's row is right.

### For the owner to decide
README.md or NOTES.md allows each of these, and I saw each happen.
1. **Should a problem be covered once she has sent figures that differ?** The ticket says that an
   observer whose parts differ is chased just as before, but only the parts that are still held are
   compared. In each case below, Kofi has sent A, and Ama `GA01 1/2 ADO 98 BOA 120`. Each ends with A
   counting, no rows and no further question.
   - She sends `GA01 2/2 REJ 3 TOTAL 212`, and then that part again with `221`. README.md invites this,
     by "Sending only a missing or mistyped part completes a report too". If she mends it before the
     question goes out, she's never texted at all.
   - She sends `GA01 2/2 REJ 3 TOTAL 221`, so GA01 is `disputed`. Then her `GA01 rest coming` arrives,
     dated between the two. The dispute vanishes. When the owner agreed that a held-up text can undo a
     report, she was still asked and listed afterward.
   - She mistypes the part number, as `GA01 2/3 REJ 3 TOTAL 221`.
2. **Should she stay listed if she was texted before her problem was covered?** She does, and the ticket
   says that she shouldn't. This is the open question in NOTES.md.
3. **Should a new phone number cancel her report?** Kofi sends A and Ama B. Her number is changed in
   observers.csv, and the worker is restarted. GA01 goes from `disputed` to `accepted` on A, and the
   rows go. Only the log mentions it, as a text from a stranger.
4. **Should a clerk be warned before she overrules reports that she hasn't seen?** `confirm` at an
   unlisted station, as after a slip in the code, replaces two agreeing reports and lists nobody. And
   `take` showed a conflict that Kofi had ended 2 s before by correcting A to B. Confirming A then
   overruled both observers, with no row afterward.
5. **Should a file that's written straight into inbox/ be protected?** If the worker finds it still
   empty, it's removed, and the texts that are then written to it are lost with no message. README.md
   says to rename files into place.
6. **Should the worker notice that the journal's last file is gone,** as after a partial restore? It
   starts with no message, and publishes totals without those texts. A file that's cut short stops it.

The owner has already accepted three more ways for wrong figures to count, and they still happen: a
correction whose changed part is lost, a mix of two attempts that passes the checks, and a report that's
wrongly dated up to 10 minutes ahead.

## 2027-01-08, of c79467f
The code is the same as above, so I looked elsewhere. The names are the same too, and the numbers go on.
I set the clock back and cut the power on the tests' simulated machine, which runs the real main. All
else was on the built program.

These held: power cuts at ten moments after two rulings and a take; a signal while the gateway hangs;
Retry-After as a date, as a fraction or with a broken reply; odd digits, file names and lengths of time;
names and notes that aren't UTF-8; and the worker's own files put in inbox/. Links that lead out of the
folder and bad numbers in the roster are refused with a message. A journal of 160,000 files was read in
2 s, and 10,000 texts from one phone, in reverse, in 4 s. Forty takes with `--region` at 40,000 stations
took 2 s. I didn't try clerks as different users, or a folder that spans two disks.

### Bugs, worst first
**5. A second worker can start, and then texts are lost for good, with no message.**
- Input: while a worker runs, remove the file `lock`, as someone might on being told that "another
  worker is using this folder". README.md doesn't mention that file. Start another worker half a second
  out of step with the first. Deliver good reports from 20 stations, half a second apart. Stop both
  workers, and start one.
- Right: all 20 count, or one of the workers stops and says why. README.md says that journal/ has every
  text, and that it's always safe to start the worker again.
- Seen: 10 count and 10 are `silent`. inbox/ is empty, nothing is in rejected/, and nothing is logged.
  With other timing one was lost, and the journal had 19 texts. If `lock` is left alone, all 20 count.
- It's the same if the whole folder is replaced by a copy of itself, as in a restore, and a worker is
  started while the old one still runs.

**6. After the clock is set back, a clerk's correction loses to the ruling that it corrects.**
- Input: with the worker stopped, Efua confirms A. The clock, which was fast, is set back 5 minutes. A
  minute later she confirms B. The worker is started.
- Right: B counts. NOTES.md says that a ruling replaces any earlier one, and any that's dated in the
  future. README.md tells the owner to keep the clock right.
- Seen: she's told that B is saved, but A counts, with no row and no line in the log.
- A also counts if the worker had taken A before it was stopped, and is started 5 minutes after B. The
  log then says of B that "A later ruling stands". If it's started at once, B counts.

**7. After the clock is set back, a ruling settles the wrong texts, and can hide a disagreement.**
- Input: with the worker stopped, Efua confirms A, and 40 rulings are made at another station. Her
  ruling is 5 minutes ahead of the clock. (I edited its `made`, to stand for the clock being set back.)
  Then Ama's B arrives, and the worker is started.
- Right: A counts, and both observers are listed as `conflict`. A ruling settles only the texts that the
  worker had taken in when it was made, and B wasn't one.
- Seen: no rows and no line in the log, in 8 runs of 8, so no clerk learns of B. The rows are there if
  `made` is left alone, or if only 5 other rulings wait.
- It fails the other way too. Kofi sends A and Ama B, the running worker takes both, and the clock is set
  back 5 minutes. Efua takes GA01 and confirms A, which should end the conflict. The rows stay, and `take`
  gave her GA01 again a minute later, and again after she had confirmed it once more.

**8. A region is split in two by a no-break space,** as in bug 4.
- Input: stations.csv has `GA01,Accra,900` and `AS01,Accra,600`, with U+00A0 after the second `Accra`, as
  when it's pasted from a web page. Kofi sends A.
- Right: one row, at 50.0%. NOTES.md says that spaces around a region don't count, and
  `take --region Accra` does give out AS01.
- Seen: two rows whose names look alike, at 100.0% and 0.0%. The nation's row is right.

### For the owner to decide
I saw each of these happen, and an owner could have wanted it.
7. **Should `take` say that its list is out of date?** Kofi is listed for a wrong sum. Ama's B is taken in
   and counted, and the worker is killed before it next saves calls.csv. 20 s later `take` still shows GA01
   as `incomplete`, with no report of Ama's. Efua confirms A, and after the restart B is gone and nobody
   is listed. This is question 4's harm, but the chance of it lasts for as long as the worker is down.
8. **Should the clerks be given a colleague who has sent nothing, at a station that doesn't count?** Ama
   texts only `Good evening`. GA01 is then `incomplete`, so Kofi isn't listed even after `--reports-due`.
   If her phone is off, `take` shows no other number. Had she sent nothing, it would show both.
9. **Should a row show a ruling's figures, and those in her parts?** Efua confirms A, and then both
   observers send B. Their `conflict` rows show only B and `accepted`, though it's A that counts. And if
   Kofi sends A, and Ama `GA01 1/2 ADO 98 BOA 120`, her problem is just `Still missing 2/2`. The clerk
   can't see that she has the other candidate ahead.
10. **Should a date that's far in the past be trusted?** Kofi sends A, and then B, which the gateway
    dates 1970-01-01. A goes on counting, and nobody is told.
11. **Should a correction count if its parts are sent in reverse?** After A, Kofi sends
    `GA01 2/2 REJ 3 TOTAL 221`, and then `GA01 1/2 ADO 98 BOA 120`. A goes on counting, and he's asked and
    listed for the 2/2 that he has just sent. A test wants this, since it looks like a spare copy, but
    NOTES.md doesn't say that a first part discards those.
12. **Should a question be retried without end?** A gateway that takes 11 s to answer 204 got the same
    one five times in 170 s, under one key, while the observer was listed as `not_texted`.
13. **Should waiting questions go out after the clock is set back?** When it went back an hour, two that
    were due were still unsent 50 minutes later, with the channel idle. They went once it had caught up.
14. **Should a log that nobody reads stop the count?** With standard error on a pipe that isn't being
    read, 5,000 texts from strangers stopped the intake and the snapshots, though the worker stayed up.
