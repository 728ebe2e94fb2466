# Notes

## Open questions
None.

## What must always hold
1. Until a question closes, nothing that my team is sent gives away a rival's answer or the solution.
2. If another team wrote the same answer as mine, we're in one group and have one mark, before and after any ruling.
3. After a late ruling, every score and streak bonus is what it would have been had the host ruled at once, even if a solution was corrected in between.
4. A question closes at the same moment for everyone. The last draft that my team got in before then is the one that's marked, and nobody can change theirs afterward. A draft is in once the server gets to it. If saves were failing, a restart can give the question time again.
5. All of my team's phones end up showing the same sheet and standings, even one that fell behind or reconnected.
6. Only the host asks, pauses, resumes, closes, rules and corrects, and only my teammates write on my sheet.
7. No answer scores as a typo by changing a short word or a Roman numeral of the solution. README.md says which words those are.
8. No answer scores as a typo by changing a number of the solution, unless it's written in letters, as `Eighty`, `million` and `二` are.
9. A team never has more than 20 phones signed in. While it has fewer and the server has room, its code gets me in, whatever others have tried. Only a teammate who gives my name can take my place.
10. Whatever got `OK`, or was shown to anyone, survives any restart, apart from the countdown, so long as the folder is left whole. So a question whose solution anyone has seen never opens again.
11. While a question is paused, no sheet changes, no time runs out, and only the host can close it.
12. Given the same answers, rulings and corrections, pauses and restarts change no mark or score.
13. A saved quiz that can't be read is never replaced, and only the server's account can read what's saved.
14. A correction changes no team's answer, no other question, and nothing of its own question's text, kind, items or points.
15. A correction that's refused changes nothing, except that one which got `ERR not_saved` may have happened whole.
16. No team can be registered under a name that gives away a team's code, by containing it in either case.
17. However my drafts arrive, they take effect in order, none gets `OK` before it's saved, and none is taken after the deadline.

## Other rules
- Only one question is open at a time, and a question can't be reopened or withdrawn.
- When teammates write at once, the draft that reaches the server last wins. There's no separate step to submit it.
- The host can't read drafts, or rule on a question, until it has closed.
- A correction doesn't undo a ruling, even on the answer that becomes the solution. The host is sent no `GROUP` line for a mark that stays.
- A correction to the solution that a question already has gets `OK`, and nobody is sent anything, unless an earlier server marked its answers by other rules.
- A restart marks nothing afresh. Saved answers that have become identical share the first of their marks in this order, so that none stops scoring: `accepted`, `right`, `typo`, `rejected`, `doubtful`, `wrong`.
- Accepting a spelling doesn't forgive typos of it. Those are groups of their own.
- The host sees a group in the spelling of whichever of its teams first wrote on its sheet.
- A number may have an exponent, as in `3e8`. A comma may only separate the thousands before the point or the exponent.
- A doubtful or missing answer breaks a streak. Accepting the doubtful one mends it.
- A team may be registered at any time, and starts on no points. It can't be renamed or removed, or get a new code.
- A team that was saved with a code in its name keeps that name. Only a new team's name is checked for codes, and not a question's text.
- Team names have to differ in more than case. A player's name isn't checked, so any teammate can give mine. Accents count in both.
- A name, a question, an item or a solution can't contain a bar. One in a question isn't refused, and what follows it is read as the next field. No line can contain a control character, even a tab, or a mark that changes the direction of text.
- Commands and team codes can be typed in either case.
- A client has a minute to sign in, and may then stay silent between lines for as long as it likes. A line that's too long, or that's left unfinished for a minute, ends its connection.
- A phone that vanishes without hanging up keeps its place on its team until a namesake takes it, or the server's system gives up on the connection, which takes minutes.
- The earliest namesake is replaced even if it's in use and a later one has vanished. A draft that it got in just before still counts.
- No address has a limit of its own on connections. When the server is full, a newcomer replaces one that hasn't sent its first line. If there's none, even the host gets `BYE full`.
- A folder that has other files in it, and no quiz, is refused.
- If the disk is full, the countdown goes on, and a `PAUSE` or a `RESUME` gets `ERR not_saved` like any other change.
- Commands that arrive together from different connections are saved together, as are one phone's drafts. If that fails, they all get `ERR not_saved`, even one that the quiz would have refused for another reason. A line that can't be read as a command keeps its own error.
- The clock stops as soon as the server is told to shut down.
- While the disk is busy with a save, everyone waits, even to sign in, to look, or to be closed after a replacement. They also wait while a correction is marked, and a running question's clock doesn't stop for that.
