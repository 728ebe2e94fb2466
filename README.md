# Live Team Quiz

This is a TCP server for a quiz night. The host asks for a word, a number or an ordering. Teammates on separate phones share one answer sheet, which rivals can't see. One clock closes the question for everyone, and the server marks the answers, forgives small typos and shows the doubtful ones to the host. When the host accepts another spelling or corrects the solution, however late, the whole room is rescored.

The first four sections are all that you need to run a quiz and to know what you can rely on. [The finer rules](#the-finer-rules) and [the proofs and tests in detail](#the-proofs-and-tests-in-detail) come after them.

## Running a quiz

Build the server, make a token for the host, and start it on a folder that will hold the quiz.

    stet build
    export HOST_TOKEN=$(python3 -c 'import secrets; print(secrets.token_hex(16))')
    echo "$HOST_TOKEN"
    tmp/main --listen 127.0.0.1:7000 --data data/friday

The host and each phone connect to that address with any client that sends lines, such as `nc`. To try it, run this in a second terminal for the host, and later in a third for a player called Ann. The `grep` hides the countdown, which is a line each second.

    nc 127.0.0.1 7000 | grep -v '^TIME '

Below, `>` marks what each of them types, from top to bottom, and the other lines are what they're sent. Use the token that was printed above, and the code that the host is given for the team. Each has a minute from connecting to sign in.

    The host                                       Ann

    > HOST 5f0c9b7e21d84a36b1e7c0a94d62f358
    OK
    > TEAM Owls
    OK
    TEAM k7mq2xw9hd4pc3ve Owls
    STANDING 1 0 0 0 Owls
                                                   > JOIN k7mq2xw9hd4pc3ve Ann
                                                   OK Owls
                                                   STANDING 1 0 0 0 Owls
    > ASK word 600 2 Capital of Ukraine? | Kyiv
    OK
    QUESTION 1 word 2 Capital of Ukraine?          QUESTION 1 word 2 Capital of Ukraine?
    ANSWERED 1 0
                                                   > DRAFT 1 Kiev
                                                   OK
    ANSWERED 1 1                                   DRAFT 1 Ann | Kiev
    > CLOSE 1
    OK
    CLOSED 1 Kyiv                                  CLOSED 1 Kyiv
    GROUP 1 doubtful 1 Kiev                        MARK 1 doubtful Kiev
    > ACCEPT 1 Kiev
    OK
    GROUP 1 accepted 1 Kiev                        MARK 1 accepted Kiev
    STANDING 1 2 0 1 Owls                          STANDING 1 2 0 1 Owls

The question was worth 2 points, and would have closed by itself after 600 seconds. A team never submits its answer, since whatever is on its sheet at the closing is marked.

On the night, listen on the machine's network address in place of 127.0.0.1, and give each team that address, the port and its code. The traffic isn't encrypted, so use a network that rivals can't listen in on, or a TLS tunnel.

**To carry on after any stop,** even a kill or a power cut, start the server on the same folder. The host's token isn't saved, so set `HOST_TOKEN` first, to the old one or a new one. Everyone signs in again, the teams with their old codes, and is shown what they were before. A question that was open comes back paused, so wait for the phones, and then send `RESUME` with its number.

**To begin the next quiz,** stop the server, and start it on a folder that's missing or empty, such as `data/saturday`. One folder is one quiz.

## The commands and the lines that are sent

Each command is a line of UTF-8, and gets `OK` or `ERR reason explanation`. The first line has to be `HOST` or `JOIN`. Below, `n` is a question's number.

| Who | Command | What it does |
|-|-|-|
| anyone | `HOST token` | Signs in as the host, on any number of devices |
| anyone | `JOIN code name` | Signs in as a player of the team with that code |
| player | `DRAFT n answer` | Replaces the team's draft, or clears it if the answer is left out |
| host | `TEAM name` | Registers a team, and makes its code |
| host | `ASK word seconds points question \| spelling \| …` | Opens a question with one or more right spellings |
| host | `ASK number seconds points question \| value \| margin` | The margin is how far off is still right, and may be left out |
| host | `ASK order seconds points question \| item \| item \| … \| BCA` | The items are shown as listed, lettered from A. The last field is their right order |
| host | `PAUSE n` | Stops the open question's clock |
| host | `RESUME n` | Starts it again, with just the time that was left |
| host | `CLOSE n` | Closes the question early, even if it's paused |
| host | `ACCEPT n answer`, `REJECT n answer` | Rules on an answer that was given, and on all that are identical to it. The latest ruling stands |
| host | `CORRECT n solution` | Replaces a closed question's solution, and marks its answers afresh |

The server sends these lines whenever they change, and all that apply after a sign-in.

| To | Line |
|-|-|
| everyone | `QUESTION n kind points question`, and for an ordering, `ITEM n letter item` |
| everyone | `TIME n seconds`, each second |
| everyone | `PAUSED n seconds`, with the time left rounded up |
| a team | `DRAFT n author \| answer` |
| host | `ANSWERED n teams`, which is only a count |
| everyone | `CLOSED n solution` |
| a team | `MARK n mark answer`, if it answered |
| host | `GROUP n mark teams answer` for each set of identical answers, with the doubtful first |
| everyone | `STANDING rank total bonus streak team` |
| host | `TEAM code name` |
| everyone | `BYE reason`, when the server hangs up |

## Marks and scores

At the closing, identical answers form a group, and each group gets one mark. An answer scores the question's points if its mark is `right`, `typo` or `accepted`, and not if it's `doubtful`, `wrong` or `rejected`. The host can overrule any mark.

- A word is right whatever its case, accents, spaces and everyday punctuation. A slip or two in a long word is a typo, and a word that's further off but still close is doubtful.
- A number is right if it's within the margin, and an ordering is right only as a whole. An answer that can't be read as one is doubtful.
- A streak earns 1 extra point for the second right answer in a row, 2 for the third, and 3 for each one after. The total includes that bonus. Teams that are level share a rank.

## What's proved, and what's only tested

The compiler proves these rules for every input, on the calls that don't panic. [The last section](#the-proofs-and-tests-in-detail) says exactly what each proof covers.

- Until a question closes, the text that's made for a team doesn't depend on the solution or on what its rivals write.
- Only the host runs the quiz, and a player writes only on their own team's sheet.
- One deadline decides for every team, and the closing marks just what was on each sheet.
- Answers that are read as identical have one mark, before and after any ruling or correction.
- A late ruling leaves every score and streak bonus as if it had been made at once.
- A command that the quiz refuses changes nothing, and a command succeeds only once a save has.

It isn't proved that the server never panics, and these steps are only tested:

- The server reads each line, and hands the quiz the question, answer, solution and time that it should get. That includes parting an `ASK` into what's shown and what's secret.
- It decides which words are identical and which are typos, and reads a number from its text.
- It runs the clock on time, and sends each connection the right reply and lines.
- It brings the whole quiz back after a restart.

## The finer rules

NOTES.md has the rules that must always hold, and some smaller ones that aren't here.

### Limits

A quiz may have 200 teams and 200 questions. A question may have 10 spellings or 26 items, be worth 1,000 points, and stay open for a day. A line may have 4,096 bytes, an answer 200 and a name 100.

### Signing in

The connection is closed if its first line is refused.

A code has 16 characters, and wrong tries never hold up a right one. After 30 wrong sign-ins with shorter codes or tokens, a public address gets one such try every 2 seconds, and otherwise `ERR try_later`. So give the host's token at least 16 bytes too. A team's name that contains any team's code, in either case, gets `ERR bad_name`.

A team may have 20 connections signed in at once. A further `JOIN` takes the place of the earliest of them that gave the same name, ignoring case, and gets `ERR team_full` if none did. The one that's replaced is sent `BYE replaced` if it can be, changes nothing more, and is closed within five seconds, even if it isn't reading. While a team has fewer than 20, nobody is replaced. The host's devices have no such limit.

### Drafts, pauses and corrections

Drafts that arrive together from one phone, up to 4,096 bytes of them, are saved together, so they take about as long as one. They take effect in order, and each line gets its own reply, but only the last draft is mirrored. The host's commands each wait for a save of their own.

A paused question is still open, but a draft for it gets `ERR paused`. Pausing it again, or resuming one that's running, gets `OK` and changes nothing. Both get `ERR closed` once the question has closed or its deadline has passed.

A correction is written as in `ASK`, with the same limits: `spelling | spelling | …`, `value | margin`, or for an ordering, only the letters. It replaces the old solution whole, so a margin that's left out is 0. It can be made any number of times, even while a later question is open. It gets `ERR still_open` or `ERR no_such_question` as a ruling does, and otherwise `ERR bad_solution` if it's missing or doesn't suit the question's kind.

**A correction doesn't undo a ruling.** An answer that the host has accepted or rejected keeps that mark, whatever the solution becomes, until the host rules on it again.

### Keeping a client up to date

Each line that the server sends replaces the earlier one on its subject. `TIME` and `PAUSED` replace each other, and `CLOSED` replaces that question's `TIME`, `PAUSED`, `DRAFT` and `ANSWERED`. A client that falls behind skips to the latest. A line that hasn't changed isn't sent again, so after a correction the host is sent no `GROUP` line for a mark that stays.

### Identical words

Words are identical if they differ only in case, accents, spaces or everyday punctuation, which is `. , : ; ! ? ¡ ¿ « »`, the apostrophes `' ‘ ’` and the quotation marks `" “ ” „`. These are the finer points:

- Other quotation marks count, such as `‚`, `‹ ›` and `「 」`.
- Some phonetic letters are read as plain ones, so `ʃ` is `s`, `ʌ` is `v` and `ə` is `e`, and no ruling can part them.
- Between two letters, or a letter and a digit in either order, a slash makes no difference, and nor does a hyphen with spaces on both sides. Spaces and everyday punctuation may stand beside either, as in `AC / DC`, `7 - Eleven` and `Wham! - "Freedom"`.
- A hyphen directly between them makes no difference either, as in `R2-D2`, even where it's a minus, so `1.6e-19` is `1.6e19`. It may follow a letter's full stop or apostrophe, as in `U.S.-Mexico`, or come before a quotation mark, as in `anti-"hero"`.
- Any other hyphen or slash counts, as in `minus -40`, `O- blood`, `1 / 2` and `2-1`. So do brackets.
- `. , : ;` count directly before a digit, as in `3.14`, `.45` and `1,000`, unless they directly follow a letter, as in `No.5` and `Paris,1900`. `…` is read as three full stops.
- Two numbers are never run together, so `6'2"` is `6 2`, and not `62`.
- In an answer or a solution that has no letter or digit, `. , : ;` count, and spaces never do. So `. -` and `".-"` are `.-`, and `-.` isn't. The other everyday punctuation counts only if there's nothing else, so `%?` is `%`, but `?` isn't `!`. Here a numeral such as `½` is a digit.
- Invisible characters make no difference, apart from the tags that turn a black flag into a flag such as Scotland's. Such a flag is one character, and changing it to another is never a typo.

### Typos

A typo is a slip or two, each of which adds, drops or replaces a character, or swaps two neighbors. It has to be within the limits for both the whole solution and each of its words:

- No slip is forgiven in a solution that has no letter or digit, so `..---` is `doubtful` for `.----`.
- In all, one slip is forgiven if the solution has 5 characters, and two if it has 12, but never in a number or in a final run of I, V and X. So Mississippy is `doubtful` for Mississippi, and H₂SO₃ for H₂SO₄. A number includes the signs before it, but not a unit after it. One that's written in letters, or in Chinese or Japanese numerals, is an ordinary word, so Eight is a `typo` for Eighty, and 第一次世界大战 for 第二次世界大战.
- The solution is parted into words by its spaces, and by the hyphens and slashes that are ignored. A word's size leaves out any punctuation that's ignored. How the answer is parted into words doesn't matter.
- No slip is forgiven in a word of under 5 characters, or in a Roman numeral. One is forgiven in any other word, and two if it has 12 characters or more. So Vitamin D is `doubtful` for Vitamin C, and North America for South America.
- A word is a Roman numeral if, without any brackets at its ends, it's made only of I, V, X and L, or it's a standard numeral from I to MMMCMXCIX, alone or with one of the endings `'s`, `s`, `st`, `nd`, `rd` and `th`. Case makes no difference. So `MCMXC`, `(VIII)` and `VIII's` allow no slip at all. Other words keep their typos, such as Civil, Vivid, `XVIIIe`, and `Henry(VIII)` with no space.
- A character added between two words, or a swap across them, is a slip in both. An answer has the fewest slips that would explain it, and where those can be placed in several ways, it's enough that one way fits.
- The server has no dictionary, so Ireland is a `typo` for Iceland, and 5000km for 5000m, until the host rejects it.

### Doubtful words

A word that isn't right or a typo is doubtful if it's wrong in up to half as many characters as the solution has, or if either contains the other and the shorter has three. With several spellings, the best mark wins.

### Numbers and orderings

Numbers are identical if they're equal, as `1,900` and `1900.0` are. They have up to six decimal places, and go up to about 9 trillion. Anything else, such as `a dozen` or `3,5`, is doubtful. A full stop is always the decimal point, so `8.849` is `wrong` for 8849.

Orderings are letters, as in `BCA` or `b, c, a`, and are right only as a whole. Plain spaces and `, ; . - < >` are skipped, whichever way they point. One that has anything else, even a no-break or wide space between its letters, or doesn't have each letter once, is doubtful.

### Saving and restarts

A change is saved before it gets `OK`, and before anyone is shown it. Only the account that runs the server can read the files. After a restart, an open question has the time that it had left, to within two seconds if it was running and the disk was working.

If saving fails, as on a full disk, the command gets `ERR not_saved`, and has happened whole or not at all. People can still sign in and look, and changes work again once there's room. If the deadline passes meanwhile, no more drafts are taken, and the closing is tried each second until it's saved. But a restart before then brings the question back paused, with the time that was last saved, and `RESUME` lets teams write again.

The server exits with 2 without `--data`. It exits with 1, and says why, if it can't use the folder, if another server has it, or if the saved quiz can't be read. Damage to just the end of the saved log looks like a save that a crash cut short, so the server drops that part, says so, and carries on from before it. A log that's cut between two records, as by an unfinished copy, looks whole, so the server carries on from there and says nothing. To move a quiz, stop the server and copy its whole folder.

## The proofs and tests in detail

### What's proved

These hold for every input, on the calls that don't panic. They all leave out the steps that are [only tested](#whats-proved-and-whats-only-tested).

- **Secrets.** Until a question closes, the text that's made for a team is the same whatever the solution is, whatever its rivals write, and whatever the codes are, so long as no name that the host tries contains one. That covers its updates, and the reply to any line that it sends once signed in (src/secrecy.stet). Nothing is proved about how long a reply takes, or whether a failing disk makes it `ERR not_saved`.
- **Names.** No team is registered under a name that contains its own code or an earlier team's, once its case is folded. That codes are made in lower case is only tested. A code that's broken up, as by a space, or that's cut short, isn't recognized.
- **Who may do what.** Only a connection that passed the check of the host's token can register a team, ask, pause, resume, close, rule or correct. A player writes only on the sheet of the team whose code they gave, and is given only that team's view. Each code belongs to the one team that it was made for. The token's check is the library's, and that a fair command gets through is only tested.
- **Twenty places.** No team ever has more than 20 places taken, and one is given exactly if it has fewer, or if a teammate gave the same name. Only on a full team does anyone lose a place, and then it's the earliest with the newcomer's name. Taking or freeing a place changes no other. A phone is served only once it has been given one of its team's, and its drafts are taken only after a check that it hasn't been replaced. It's only tested that no replacement comes between the check and the draft, that a replaced phone is closed, and that a place is freed when its connection ends.
- **Saving first.** A change is saved before it gets `OK`, and before anyone is shown it, but only part of that is proved: a command succeeds only once a save has, and a change that a failed save dropped never counts as saved. It's only tested that the save holds the command's change, that `OK` is sent only if the command succeeded, and that people are shown only what's saved. That the log keeps what it's given is the library's promise.
- **The deadline.** A draft for a running question is taken exactly if the server gets to it before the deadline. So one that's sent just in time can be late if the server is busy. The clock's next tick is never due after the deadline, and the first tick from then on closes the question. That ticks run when they're due is only tested.
- **Pausing.** A pause or a resume is taken exactly if its question is open and has time left. Neither changes a sheet, a mark or a score, and the clock goes on with just the time that was left. Nothing but `RESUME` or `CLOSE` changes a paused question's sheets or time, or closes it.
- **Restarts.** Saving a closed question and rebuilding it keeps its solution, and each team's answer and mark. If answers that an earlier server saved apart are identical now, they share one of their marks, and none that scored stops scoring. No question comes back with its clock running. It's only tested that every team, code, question, draft, ruling and correction comes back, in its right place, and that an open question keeps its time.
- **Closing.** A closing hands in just what was on each team's sheet, and marks it against that question's solution. Nothing changes those answers afterward.
- **Identical answers.** Two teams that typed the same answer, or answers that were read as identical, are in one group and have one mark, before and after any ruling or correction. Which words are read as identical is only tested. The host's groups have the right sizes, with the doubtful first.
- **Orderings and numbers.** Which orderings are read, which of those are identical, and their first marks are as described above. Once a number has been read, it's identical to just the equal ones, and is right exactly if it's within the margin. Reading a number from its text is only tested, as is all that depends on spelling.
- **Rulings.** A ruling is taken exactly if its question has closed and a team gave that answer to it. It changes that answer's mark, and no other.
- **Corrections.** A correction is taken exactly if its question has closed and its text is read as a solution of that kind. An answer that the host has ruled on keeps its mark, and every other gets the mark that a closing would give it against the new solution. A correction changes no answer, no other question, and nothing of its own question's text, kind, items or points. Nothing else changes a closed question's solution.
- **Late rulings.** A late ruling leaves every score, bonus, streak and rank as if it had been made at once, whatever teams, questions, drafts, ticks, pauses, corrections and rulings on other answers came in between.
- **Standings.** The scores always follow from the current marks by the streak rule, under which more right answers never mean fewer points. The ranks follow from the totals.
- **Catching up.** When a connection looks at the quiz, it notices any change to what it should show, however many it has missed. That it's woken to look is only tested.
- **Refusals.** A command that the quiz refuses changes nothing. That doesn't cover `ERR not_saved`, after which the command may have happened.

### What's checked as it runs

Indexes and sums are checked as they're used. If a check fails in a command, its change is dropped, with any drafts that came in the same burst, and only that connection ends. If one fails in a tick, the question stays open, though it takes no late drafts, and the tick is tried again each second. If one fails while saving, the server ends, and can be started again. Generated answers are tested not to cause that.

### What's only tested

- Parsing is tested on examples, and so are the sign-in's replies and time limit.
- Reading numbers is compared with a plain model on every short text of signs, digits, commas, points and exponents.
- Examples show which words are identical, and their first marks. The limits on typos in each word are compared with a plain model, on every misspelling of some small solutions. Generated answers have to keep their numbers apart, differ only where what joins their words counts, and be the same answer with punctuation after them. One with no letter or digit has to score exactly if what counts of it is the solution's. Changing a number, in many notations, must never be a typo, and nor must a slip in any of the 3,999 Roman numerals, or changing a flag's tags.
- The lines that are sent are tested on generated nights, with all three kinds of question, late teams, rulings, corrections, pauses, restarts and reconnections. Each phone's screen and the host's are compared with a plain model, apart from the countdown. A client that skips any number of changes has to show what one that reconnects does.
- To find leaks on the wire, generated questions are played twice with different secrets, and a team has to be sent the same bytes.
- Who gets in and who is replaced is tested as generated phones come and go, when forty join at once, when real sockets are reset or stuck, and after wrong sign-ins or silent connections from the same public address.
- Generated lines that a phone sends in one write have to take one sync, get the replies that they would one at a time, and leave the last draft on the sheet. A flood mustn't hold up another team.
- Generated quizzes have to come back the same, however many changes are saved at once, and so does a folder that an earlier build saved. Kills, power cuts and failing disks are simulated during drafts, a burst of them, a closing by the clock, a new team, question, ruling or correction, and a start. The exit codes and the files' privacy are tested too.
- Other tests cover the clock, races between teammates and with a pause or the closing, corrections that race a ruling, slow phones, and the largest quiz over real sockets, before and after a kill.

How many connections the machine has room for is the library's decision, and isn't tested here.
