# Notes

## Open questions
SPEC.md leaves these open. Each has the answer that the program gives today.
- **Does a station stay in the totals while a correction to it is being chased?** Yes. A good report
  stands until its sender replaces it with another good one, or a clerk rules.
- **Does a station stay in the totals while its observers disagree?** No, even if most of them agree.
- **What if the posted sheet itself doesn't add up, or has more ballots than registered voters?** It
  stays out. Not even a clerk can enter it.
- **Can an observer overturn a clerk?** No. The ruling stands, and the clerks are asked to call again.
- **Is an observer who has sent nothing chased?** No. The station is shown as silent.

## Rules that must always hold
1. My station counts once, with one version of its figures, or not at all.
2. A report whose votes don't add up never enters the totals, whoever sends it.
3. Nobody guesses a digit: each figure that counts was typed by one of that station's own observers,
   or by a clerk.
4. In every snapshot, the regions add up exactly to the nation.
5. A question that goes unanswered, or a disagreement between observers, always reaches the clerks.
6. Questions never go out faster than the channel allows.
7. A crash loses no text and no ruling, and applies none twice.
