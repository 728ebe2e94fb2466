# Reviews

## 2027-01-07, of 7e02ac7

Four bugs, all of which need rare input. None is in `CORRECT`.

### What I tried
All of it ran on the built server, over real sockets.
- 15,000 random drafts, closings, pauses, rulings, corrections, late teams and kills. After each, the solutions, drafts, marks, groups and standings that everyone had been sent matched a model of my own.
- About 120 questions with odd answers: accents, other scripts, punctuation, symbols, numerals, and numbers at their limits.
- Strangers, malformed and unfinished lines, signals, a second server, a folder that's linked or moved, and writes that fail across a deadline.
- Saved files that were removed, emptied, cut or changed by a bit, with and without a checkpoint.
- 200 teams, 200 questions and 4,000 phones. A correction with one spelling took under 0.1 s, a draft just after it 0.2 s and a restart 0.1 s, in 110 MB.

I didn't try a public address, a slow disk or a real power cut.

### Bugs, worst first
1. **A log that's cut at the end of a line loses results without a word.** Register a team, then ask, answer and close three questions, and kill the server. Cut `quiz.0` just after the line break that ends the first closing's record, as an unfinished copy might, and start again.
   - Right: the server says that it has lost something. README.md promises that it "says so", and that's all that tells the host to go back for a whole copy.
   - Seen: it starts, logs nothing, and has only question 1. Cut one record earlier, it silently has question 1 open again. Cut before the team, it silently has an empty quiz. Of 170 evenly spaced cuts of another log, 3 were silent like this.
2. **The flags of England and Wales score for Scotland's.** Ask a word question whose solution is the emoji of Scotland's flag (U+1F3F4, U+E0067, E0062, E0073, E0063, E0074, E007F). Three teams answer with the flags of Scotland, England and Wales.
   - Right: three groups, of which only Scotland's scores. They differ in more than case, accents, spaces or punctuation.
   - Seen: one group, all `right`. `REJECT` with England's flag rejects Scotland's too, so no ruling can mend it.
3. **Spaces count in an answer that's all punctuation.** After `ASK word 60 1 S in Morse code? | ...`, one team writes `...` and another `. . .`.
   - Right: one group, marked `right`, since README.md has words identical if they differ only in spaces.
   - Seen: two groups, and `. . .` is `wrong`, so it isn't even among the doubtful. Meanwhile `..` is `doubtful`.
4. **Some quotation marks count.** The solution is `Help`, and teams write `‚Help‘`, `‹Help›` and `「Help」`.
   - Right: `right`, as `„Help“` is, since README.md ignores quotation marks.
   - Seen: three groups, each `doubtful`.

### For the owner to decide
README.md or NOTES.md allows each of these, but they could hurt a team. I saw each happen.
- **A ruling outlives the solution that it was made for** (the open question in NOTES.md). The solution is `Sydney`, and the host accepts `Sidny`. After `CORRECT n Canberra`, `Sydney` is wrong but `Sidny` keeps its points. Likewise a `Canberra` that was rejected under `Canbury` stays rejected once it's the solution. The host is sent no `GROUP` line for such an answer, so nothing prompts a second look.
- **The host can't split a group, even when ignored punctuation is the answer.** For `.-`, which is A in Morse code, `-.`, `-` and `..-` are all `right`, in one group with it. So are `x-2` and `x2` for `x/2`, and `O-blood` for `O blood`.
- **A draft that's sent in time can be late.** One that was sent 0.25 s before the deadline got `ERR closed`, because the server was marking a correction. That took the slowest correction, of 200 long answers against ten long spellings.
- **On a full disk, a question can't be held.** Drafts and `PAUSE` get `ERR not_saved` while its time runs out. Once there's room it closes, so a team that couldn't write loses the question and its streak.
- **A different answer can score as a typo:** `100°F` for `100°C`, `1000$` for `1000€`, `Eight` for `Eighty`, `Russia` for `Prussia`, and `Louis XVIIe` for `Louis XVIIIe`. They aren't listed among the doubtful. `Eight` and `XVIIe` change a number, though NOTES.md has rules against that.
- **A bar in a question turns the rest of it into solutions.** `ASK word 5 1 What's |-3|? | 3` gets `OK`, shows only `What's`, and has the spellings `-3`, `?` and `3`. It can't be withdrawn, so it breaks the streak of every team that misses it.

## 2027-01-07, of a7d3c68

Four more bugs, which need rare input or a slow disk. The code is the same as in the review above, so its findings still stand, and aren't repeated here.

### What I tried
I looked where that review didn't, on the built server and over real sockets. Apart from what's listed below, it all held.
- A slow disk, by delaying each sync for 30 ms to 2.5 s, with drafts, a sign-in, a pause and a deadline.
- Floods from a rival's 19 phones, and from strangers, also on a server with only 160 slots. Another team's draft took under 0.02 s, its sign-in under 0.2 s, and the question closed on time.
- Commands sent in one burst, half-closed connections, phones that vanish, a line left unfinished during a countdown, and the server's lines fed back to it.
- Which characters are read as which, for all of Unicode, in a scratch program. Then about 130 questions with formulas, units, dashes, phonetics and other scripts' numerals.
- 80,000 random Unicode answers near their solutions. Nothing panicked, a ruling on a group's spelling changed just that group, and a restart showed the host the same lines.
- Files that were touched, linked, copied, replaced or removed while in use, a backup put back, and a folder that was saved before `CORRECT` existed.

I didn't try a public address or a real power cut either.

### Bugs, worst first
1. **Changing a Chinese or Japanese numeral scores as a typo.** After `ASK word 60 1 Which war? | 第二次世界大战` (the Second World War), a team writes `第一次世界大战` (the First).
   - Right: it doesn't score, as `World War I` doesn't for `World War II`. Rule 8 in NOTES.md is that no answer scores as a typo by changing a number.
   - Seen: `typo`, so it scores and isn't among the doubtful. So do `一九四九年` (1949) for `一九四五年` (1945), and `ルイ十六世` (Louis XVI) for `ルイ十四世` (XIV).
2. **One phone's drafts that arrive together are saved one by one, so a half-typed answer can be marked.** Make each sync take 30 ms, as on a slow disk, and send `ASK word 3 1 Who? | Johann Sebastian Bach`. With 0.5 s left, a phone sends a draft for each of the 21 keystrokes in one write, as it might after its Wi-Fi has stalled. Nobody else is sending anything.
   - Right: `MARK 1 right Johann Sebastian Bach`, which is what the last draft gets if it's sent alone at that moment. NOTES.md has "Commands that arrive together are saved together", and rule 4 marks the last draft that got in before the deadline.
   - Seen: each draft waits for a sync of its own. 18 get `OK` and 3 get `ERR closed`, and then `MARK 1 doubtful Johann Sebastian B`, in three runs of three. With 100 ms syncs, 1.5 s wasn't enough. On this machine's fast disk, I only saw it with 200 teams doing so and 0.05 s left.
3. **Different phonetic letters are one answer.** After `ASK word 60 1 The IPA symbol for "sh"? | ʃ`, one team writes `ʃ` and another `s`.
   - Right: two groups, of which only `ʃ` scores. They differ in more than case, accents, spaces or punctuation.
   - Seen: one group, marked `right`, so no ruling can part them. Likewise `v` is `right` for `ʌ`, `e` and `ɛ` for `ə`, `z` for `ʒ`, and `sɪn` for `sɪŋ`.
4. **An ordering with no-break or wide spaces doesn't score.** The solution is `BCA`, and teams write `B C A` with U+00A0 or U+3000 as the spaces, which is the space of a Japanese keyboard.
   - Right: `right`, in one group with a plain `B C A`. README.md says that spaces are skipped, and these count as spaces in a word.
   - Seen: `doubtful`. The host is sent two groups that both look like `B C A`, one right and one doubtful.

### For the owner to decide
README.md or NOTES.md allows each of these, but they could hurt a team. I saw each happen.
- **The minus of an exponent is ignored.** `1.6e-19` is refused as a number's solution, so it has to be asked as a word. Then `1.6e19` is `right`, in the same group, and can't be rejected alone. So is `UTC 5` for `UTC-5`.
- **One pasted line gives away a team's code for good.** The host is sent `TEAM code Owls`, which is also a valid command. If it's pasted back by mistake, it gets `OK`, and every rival is sent a `STANDING` line with the Owls' code in it. The new team can't be removed, and the code can't be changed.
- **A team's dead connections can lock it out for a quarter of an hour.** After 20 of its connections vanished during a question, its code got `ERR team_full` for 940 s. With no question running, it was 195 s. Five phones that each drop off the Wi-Fi four times would do it, and the host can't free a place.
- **A full server has no place kept for the host.** With a hard limit of 256 files, 160 phones filled it, and the host, who had lost the connection, got `BYE full`. Nobody could then pause or ask.
- **A question that teams were told had closed can take drafts again.** Saves fail from the start of a question, its time runs out, and a draft gets `ERR closed`. After a restart it's paused with all of its time, and after `RESUME`, that team changes its answer. No solution had been shown.
- **A number in European style can be `wrong`, and not `doubtful`,** so the host isn't prompted: `8.849` for 8849, and `3,142` for 3.142.
- **An ordering's `<` and `>` are skipped, whichever way they point.** If the solution is `ABC`, smallest first, then `C > B > A` is `wrong`, and `A > B > C` is `right`, in one group with `A < B < C`.
- **More different answers score as typos:** `65 billion years` for `65 million years`, `10:30pm` for `10:30am`, `1200CE` for `1200BCE`, `BaCO3` for `CaCO3`, `a²-b²=c²` for `a²+b²=c²`, and `Hypothermia` for `Hyperthermia`.
