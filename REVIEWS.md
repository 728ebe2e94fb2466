# Reviews

## 2027-01-07, of 7e02ac7

Four bugs, all of which need rare input. None is in `CORRECT`.

### What I tried
All of it ran on the built server, over real sockets.
- 15,000 random drafts, closings, pauses, rulings, corrections, late teams and kills. After each, the solutions, drafts, marks, groups and standings that everyone had been sent matched a model of my own.
- About 120 questions with odd answers: accents, other scripts, punctuation, symbols, numerals, and numbers at their limits.
- Strangers, malformed and unfinished lines, signals, a second server, a folder that's linked or moved, and writes that fail across a deadline.
- Saved files that were removed, emptied, cut or changed by a bit, with and without a checkpoint.
- 200 teams, 200 questions and 4,000 phones. A correction with one spelling took under 0.1 s, a draft just after it 0.2 s and a restart 0.1 s, in 110 MB.

I didn't try a public address, a slow disk or a real power cut.

### Bugs, worst first
1. **A log that's cut at the end of a line loses results without a word.** Register a team, then ask, answer and close three questions, and kill the server. Cut `quiz.0` just after the line break that ends the first closing's record, as an unfinished copy might, and start again.
   - Right: the server says that it has lost something. README.md promises that it "says so", and that's all that tells the host to go back for a whole copy.
   - Seen: it starts, logs nothing, and has only question 1. Cut one record earlier, it silently has question 1 open again. Cut before the team, it silently has an empty quiz. Of 170 evenly spaced cuts of another log, 3 were silent like this.
2. **The flags of England and Wales score for Scotland's.** Ask a word question whose solution is the emoji of Scotland's flag (U+1F3F4, U+E0067, E0062, E0073, E0063, E0074, E007F). Three teams answer with the flags of Scotland, England and Wales.
   - Right: three groups, of which only Scotland's scores. They differ in more than case, accents, spaces or punctuation.
   - Seen: one group, all `right`. `REJECT` with England's flag rejects Scotland's too, so no ruling can mend it.
3. **Spaces count in an answer that's all punctuation.** After `ASK word 60 1 S in Morse code? | ...`, one team writes `...` and another `. . .`.
   - Right: one group, marked `right`, since README.md has words identical if they differ only in spaces.
   - Seen: two groups, and `. . .` is `wrong`, so it isn't even among the doubtful. Meanwhile `..` is `doubtful`.
4. **Some quotation marks count.** The solution is `Help`, and teams write `‚Help‘`, `‹Help›` and `「Help」`.
   - Right: `right`, as `„Help“` is, since README.md ignores quotation marks.
   - Seen: three groups, each `doubtful`.

### For the owner to decide
README.md or NOTES.md allows each of these, but they could hurt a team. I saw each happen.
- **A ruling outlives the solution that it was made for** (the open question in NOTES.md). The solution is `Sydney`, and the host accepts `Sidny`. After `CORRECT n Canberra`, `Sydney` is wrong but `Sidny` keeps its points. Likewise a `Canberra` that was rejected under `Canbury` stays rejected once it's the solution. The host is sent no `GROUP` line for such an answer, so nothing prompts a second look.
- **The host can't split a group, even when ignored punctuation is the answer.** For `.-`, which is A in Morse code, `-.`, `-` and `..-` are all `right`, in one group with it. So are `x-2` and `x2` for `x/2`, and `O-blood` for `O blood`.
- **A draft that's sent in time can be late.** One that was sent 0.25 s before the deadline got `ERR closed`, because the server was marking a correction. That took the slowest correction, of 200 long answers against ten long spellings.
- **On a full disk, a question can't be held.** Drafts and `PAUSE` get `ERR not_saved` while its time runs out. Once there's room it closes, so a team that couldn't write loses the question and its streak.
- **A different answer can score as a typo:** `100°F` for `100°C`, `1000$` for `1000€`, `Eight` for `Eighty`, `Russia` for `Prussia`, and `Louis XVIIe` for `Louis XVIIIe`. They aren't listed among the doubtful. `Eight` and `XVIIe` change a number, though NOTES.md has rules against that.
- **A bar in a question turns the rest of it into solutions.** `ASK word 5 1 What's |-3|? | 3` gets `OK`, shows only `What's`, and has the spellings `-3`, `?` and `3`. It can't be withdrawn, so it breaks the streak of every team that misses it.
