# Notes

## What must always hold
1. Until a question closes, nothing that my team is sent gives away a rival's answer or the solution.
2. If another team wrote the same answer as mine, we're in one group and have one mark, before and after any ruling.
3. After a late ruling, every score and streak bonus is what it would have been had the host ruled at once, even if a solution was corrected in between.
4. A question closes at the same moment for everyone. However my team's drafts arrive, they take effect in order, and the last that got in before then is the one that's marked. A draft is in once the server gets to it, and none is taken after the deadline. If saves were failing, a restart can give the question time again.
5. All of my team's phones end up showing the same sheet and standings, even one that fell behind or reconnected.
6. Only the host asks, pauses, resumes, closes, rules and corrects, and only my teammates write on my sheet.
7. No answer scores as a typo by changing a short word, a Roman numeral or a number of the solution. README.md says which those are, and a number that's written in letters, as `Eighty`, `million` and `二` are, is an ordinary word.
8. A team never has more than 20 phones signed in. While it has fewer and the server has room, its code gets me in, whatever others have tried. Only a teammate who gives my name can take my place.
9. No change gets `OK` before it's saved. Whatever got `OK`, or was shown to anyone, survives any restart, apart from the countdown, so long as the folder is left whole. So a question whose solution anyone has seen never opens again.
10. While a question is paused, no sheet changes, no time runs out, and only the host can close it.
11. Given the same answers, rulings and corrections, pauses and restarts change no mark or score.
12. A saved quiz that can't be read is never replaced, and only the server's account can read what's saved.
13. A correction changes no team's answer, no other question, and nothing of its own question's text, kind, items or points. One that's refused changes nothing, except that after `ERR not_saved` it may have happened whole.
14. No team can be registered under a name that gives away a team's code, by containing it in either case.

## Other rules

### Teams and lines
- A team may be registered at any time, and starts on no points. It can't be renamed or removed, or get a new code.
- Team names have to differ in more than case. Players' names needn't differ, so any teammate can give mine. Accents count in both.
- Only a new team's name is checked for codes, and not a saved team's, a player's or a question's text.
- A name, a question, an item or a solution can't contain a bar. One in a question isn't refused, and what follows it is read as the next field.
- No line can contain a control character, even a tab, or a mark that changes the direction of text.
- Commands and team codes can be typed in either case.

### Questions and answers
- Only one question is open at a time, and a question can't be reopened or withdrawn.
- When teammates write at once, the draft that reaches the server last wins.
- The host can't read drafts until their question has closed, and then sees a group in the spelling of whichever of its teams first wrote on its sheet.
- Accepting a spelling doesn't forgive typos of it. Those are groups of their own.
- A correction to the solution that a question already has gets `OK`, and nobody is sent anything, unless an earlier server marked its answers by other rules.
- A number may have an exponent, as in `3e8`. A comma may only separate the thousands before the point or the exponent.
- A doubtful or missing answer breaks a streak. Accepting the doubtful one mends it.

### Connections
- A client has a minute to sign in, and may then stay silent between lines for as long as it likes. A line that's too long, or that's left unfinished for a minute, ends its connection.
- A phone that vanishes without hanging up keeps its place on its team until a namesake takes it, or the server's system gives up on the connection, which takes minutes.
- The earliest namesake is replaced even if it's in use and a later one has vanished. A draft that it got in just before still counts.
- No address has a limit of its own on connections. When the server is full, a newcomer replaces one that hasn't sent its first line. If there's none, even the host gets `BYE full`.

### Saving and restarts
- A folder that has other files in it, and no quiz, is refused.
- A restart marks nothing afresh. Saved answers that have become identical share the first of their marks in this order: `accepted`, `right`, `typo`, `rejected`, `doubtful`, `wrong`.
- If the disk is full, the countdown goes on, and the host can't pause or resume it.
- Commands that arrive together from different connections are saved together. If a save fails, all that shared it get `ERR not_saved`, even one that the quiz would have refused for another reason. A line that can't be read as a command keeps its own error.
- While the disk is busy with a save, everyone waits, even to sign in, to look, or to be closed after a replacement. They also wait while a correction is marked, and a running question's clock doesn't stop for that.
- The clock stops as soon as the server is told to shut down.
