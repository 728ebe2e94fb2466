# Live Team Quiz

A TCP server for a quiz night. Teammates on separate phones share one answer sheet that rivals can't see. The host asks for a word, a number or an ordering, one clock closes the question, and the server marks it. When the host accepts another spelling or corrects the solution, however late, the whole room is rescored.

## Running it

    stet build
    export HOST_TOKEN=$(python3 -c 'import secrets; print(secrets.token_hex(16))')
    echo "$HOST_TOKEN"
    tmp/main --listen 127.0.0.1:7000 --data data/friday

Listen on the machine's own address to let phones in, and connect with any client that sends lines, such as `nc`. The traffic isn't encrypted, so use a network that rivals can't listen in on, or a TLS tunnel.

Here are the host's connection and Ann's. `>` marks what they type, and the countdown is cut short.

    > HOST the-token
    OK
    > TEAM Owls
    OK
    TEAM k7mq2xw9hd4pc3ve Owls
    STANDING 1 0 0 0 Owls                         > JOIN k7mq2xw9hd4pc3ve Ann
                                                  OK Owls
    > ASK word 30 2 Capital of Ukraine? | Kyiv    STANDING 1 0 0 0 Owls
    OK
    QUESTION 1 word 2 Capital of Ukraine?         QUESTION 1 word 2 Capital of Ukraine?
    TIME 1 30                                     TIME 1 30
    ANSWERED 1 0                                  > DRAFT 1 Kiev
                                                  OK
    ANSWERED 1 1                                  DRAFT 1 Ann | Kiev
    CLOSED 1 Kyiv                                 CLOSED 1 Kyiv
    GROUP 1 doubtful 1 Kiev                       MARK 1 doubtful Kiev
    > ACCEPT 1 Kiev
    OK
    GROUP 1 accepted 1 Kiev                       MARK 1 accepted Kiev
    STANDING 1 2 0 1 Owls                         STANDING 1 2 0 1 Owls

## After a crash, and the next quiz

One folder is one quiz. **To carry on** after any stop, even a kill or a power cut, start the server on the same folder. The host's token isn't saved, so set `HOST_TOKEN` first, to the old one or a new one.

    tmp/main --listen 127.0.0.1:7000 --data data/friday

Everyone signs in again, the teams with their old codes, and is shown what they were before. A question that was open comes back paused, so wait for the phones, and then send `RESUME n`. It has the time that it had left, to within two seconds if it was running and the disk was working.

**To begin the next quiz,** stop the server, and start it on a folder that's missing or empty.

    tmp/main --listen 127.0.0.1:7000 --data data/saturday

A change is saved before it gets `OK`, and before anyone is shown it. Only the account that runs the server can read the files. If saving fails, as on a full disk, the command gets `ERR not_saved`, and has happened whole or not at all. People can still sign in and look, and changes work again once there's room. If the deadline passes meanwhile, no more drafts are taken, and the closing is tried each second until it's saved. But a restart before then brings the question back paused, with the time that was last saved, and `RESUME` lets teams write again.

The server exits with 2 without `--data`. It exits with 1, and says why, if it can't use the folder, if another server has it, or if the saved quiz can't be read. Damage to just the end of the saved log looks like a save that a crash cut short, so the server drops that part, says so, and carries on from before it. A log that's cut between two records, as by an unfinished copy, looks whole, so the server carries on from there and says nothing. To move a quiz, stop the server and copy its whole folder.

## The protocol

Each command is a line of UTF-8, and gets `OK` or `ERR reason explanation`. The first line has to be `HOST` or `JOIN`, and the connection is closed if it's refused. Below, `n` is a question's number.

| Who | Command | What it does |
|-|-|-|
| anyone | `HOST token` | Signs in as the host, on any number of devices |
| anyone | `JOIN code name` | Signs in as a player of the team with that code |
| player | `DRAFT n answer` | Replaces the team's draft, or clears it if the answer is left out |
| host | `TEAM name` | Registers a team, and makes its code. A name that contains any team's code, in either case, gets `ERR bad_name` |
| host | `ASK word seconds points question \| spelling \| …` | Opens a question with one or more right spellings |
| host | `ASK number seconds points question \| value \| margin` | The margin is how far off is still right, and may be left out |
| host | `ASK order seconds points question \| item \| item \| … \| BCA` | The items are shown as listed, lettered from A. The last field is their right order |
| host | `PAUSE n` | Stops the open question's clock |
| host | `RESUME n` | Starts it again, with just the time that was left |
| host | `CLOSE n` | Closes the question early, even if it's paused |
| host | `ACCEPT n answer`, `REJECT n answer` | Rules on an answer that was given, and on all that are identical to it. The latest ruling stands |
| host | `CORRECT n solution` | Replaces a closed question's solution, and marks its answers afresh |

Drafts that arrive together from one phone, up to 4,096 bytes of them, are saved together, so they take about as long as one. They take effect in order, and each line gets its own reply, but only the last draft is mirrored. The host's commands each wait for a save of their own.

A paused question is still open, but a draft for it gets `ERR paused`. Pausing it again, or resuming one that's running, gets `OK` and changes nothing. Both get `ERR closed` once the question has closed or its deadline has passed.

A correction is written as in `ASK`, with the same limits: `spelling | spelling | …`, `value | margin`, or for an ordering, only the letters. It replaces the old solution whole, so a margin that's left out is 0. It can be made any number of times, even while a later question is open. It gets `ERR still_open` or `ERR no_such_question` as a ruling does, and otherwise `ERR bad_solution` if it's missing or doesn't suit the question's kind.

**A correction doesn't undo a ruling.** An answer that the host has accepted or rejected keeps that mark, whatever the solution becomes, until the host rules on it again.

The server sends these lines whenever they change, and all that apply after a sign-in. Each replaces the earlier one on its subject. `TIME` and `PAUSED` replace each other, and `CLOSED` replaces that question's `TIME`, `PAUSED`, `DRAFT` and `ANSWERED`. A client that falls behind skips to the latest.

| To | Line |
|-|-|
| everyone | `QUESTION n kind points question`, and for an ordering, `ITEM n letter item` |
| everyone | `TIME n seconds`, each second |
| everyone | `PAUSED n seconds`, with the time left rounded up |
| a team | `DRAFT n author \| answer` |
| host | `ANSWERED n teams`, which is only a count |
| everyone | `CLOSED n solution` |
| a team | `MARK n mark answer`, if it answered |
| host | `GROUP n mark teams answer` for each set of identical answers, with the doubtful first |
| everyone | `STANDING rank total bonus streak team` |
| host | `TEAM code name` |
| everyone | `BYE reason`, when the server hangs up |

A team may have 20 connections signed in at once. A further `JOIN` takes the place of the earliest of them that gave the same name, ignoring case, and gets `ERR team_full` if none did. The one that's replaced is sent `BYE replaced` if it can be, changes nothing more, and is closed within five seconds, even if it isn't reading. While a team has fewer than 20, nobody is replaced. The host's devices have no such limit.

A code has 16 characters, and wrong tries never hold up a right one. After 30 wrong sign-ins with shorter codes or tokens, a public address gets one such try every 2 seconds, and otherwise `ERR try_later`. So give the host's token at least 16 bytes too.

The other limits are 200 teams, 200 questions, 10 spellings, 26 items, 1,000 points and a day for each question. A line may have 4,096 bytes, an answer 200 and a name 100.

## Marks and scores

An answer scores if its mark is `right`, `typo` or `accepted`, and not if it's `doubtful`, `wrong` or `rejected`. The host can overrule any mark.

- **Words** are identical if they differ only in case, accents, spaces or everyday punctuation, which is `. , : ; ! ? ¡ ¿ « »`, the apostrophes `' ‘ ’` and the quotation marks `" “ ” „`, with these finer points:
  - Other quotation marks count, such as `‚`, `‹ ›` and `「 」`.
  - Some phonetic letters are read as plain ones, so `ʃ` is `s`, `ʌ` is `v` and `ə` is `e`, and no ruling can part them.
  - Between two letters, or a letter and a digit in either order, a slash makes no difference, and nor does a hyphen with spaces on both sides. Spaces and everyday punctuation may stand beside either, as in `AC / DC`, `7 - Eleven` and `Wham! - "Freedom"`.
  - A hyphen directly between them makes no difference either, as in `R2-D2`, even where it's a minus, so `1.6e-19` is `1.6e19`. It may follow a letter's full stop or apostrophe, as in `U.S.-Mexico`, or come before a quotation mark, as in `anti-"hero"`.
  - Any other hyphen or slash counts, as in `minus -40`, `O- blood`, `1 / 2` and `2-1`. So do brackets.
  - `. , : ;` count directly before a digit, as in `3.14`, `.45` and `1,000`, unless they directly follow a letter, as in `No.5` and `Paris,1900`. `…` is read as three full stops.
  - Two numbers are never run together, so `6'2"` is `6 2`, and not `62`.
  - In an answer or a solution that has no letter or digit, `. , : ;` count, and spaces never do. So `. -` and `".-"` are `.-`, and `-.` isn't. The other everyday punctuation counts only if there's nothing else, so `%?` is `%`, but `?` isn't `!`. Here a numeral such as `½` is a digit.
  - Invisible characters make no difference, apart from the tags that turn a black flag into a flag such as Scotland's. Such a flag is one character, and changing it to another is never a typo.
- **A word that isn't right or a typo** is doubtful if it's wrong in up to half as many characters as the solution has, or if either contains the other and the shorter has three. With several spellings, the best mark wins.
- **A typo** is a slip or two, each of which adds, drops or replaces a character, or swaps two neighbors. It has to be within the limits for both the whole solution and each of its words:
  - No slip is forgiven in a solution that has no letter or digit, so `..---` is `doubtful` for `.----`.
  - In all, one slip is forgiven if the solution has 5 characters, and two if it has 12, but never in a number or in a final run of I, V and X. So Mississippy is `doubtful` for Mississippi, and H₂SO₃ for H₂SO₄. A number includes the signs before it, but not a unit after it. One that's written in letters, or in Chinese or Japanese numerals, is an ordinary word, so Eight is a `typo` for Eighty, and 第一次世界大战 for 第二次世界大战.
  - The solution is parted into words by its spaces, and by the hyphens and slashes that are ignored. A word's size leaves out any punctuation that's ignored. How the answer is parted into words doesn't matter.
  - No slip is forgiven in a word of under 5 characters, or in a Roman numeral. One is forgiven in any other word, and two if it has 12 characters or more. So Vitamin D is `doubtful` for Vitamin C, and North America for South America.
  - A word is a Roman numeral if, without any brackets at its ends, it's made only of I, V, X and L, or it's a standard numeral from I to MMMCMXCIX, alone or with one of the endings `'s`, `s`, `st`, `nd`, `rd` and `th`. Case makes no difference. So `MCMXC`, `(VIII)` and `VIII's` allow no slip at all. Other words keep their typos, such as Civil, Vivid, `XVIIIe`, and `Henry(VIII)` with no space.
  - A character added between two words, or a swap across them, is a slip in both. An answer has the fewest slips that would explain it, and where those can be placed in several ways, it's enough that one way fits.
  - The server has no dictionary, so Ireland is a `typo` for Iceland, and 5000km for 5000m, until the host rejects it.
- **Numbers** are identical if they're equal, as `1,900` and `1900.0` are. They have up to six decimal places, and go up to about 9 trillion. Anything else, such as `a dozen` or `3,5`, is doubtful. A full stop is always the decimal point, so `8.849` is `wrong` for 8849.
- **Orderings** are letters, as in `BCA` or `b, c, a`, and are right only as a whole. Plain spaces and `, ; . - < >` are skipped, whichever way they point. One that has anything else, even a no-break or wide space between its letters, or doesn't have each letter once, is doubtful.
- **A streak** earns 1 extra point for the second right answer in a row, 2 for the third, and 3 for each one after. The total includes that bonus. Teams that are level share a rank.

## What's proved

These hold for every input, on the calls that don't panic. The proofs have three gaps in common, where there are only tests:

- Reading a line, and handing the quiz the question, answer, solution and time that it should get. That includes parting an `ASK` into what's shown and what's secret.
- Sending each connection the right reply and lines.
- Bringing the quiz back after a restart, apart from what **Restarts** says.

The rules are these:

- **Secrets.** Until a question closes, the text that's made for a team is the same whatever the solution is, whatever its rivals write, and whatever the codes are, so long as no name that the host tries contains one. That covers its updates, and the reply to any line that it sends once signed in (src/secrecy.stet). Nothing is proved about how long a reply takes, or whether a failing disk makes it `ERR not_saved`.
- **Names.** No team is registered under a name that contains its own code or an earlier team's, once its case is folded. That codes are made in lower case is only tested. A code that's broken up, as by a space, or that's cut short, isn't recognized.
- **Who may do what.** Only a connection that passed the check of the host's token can register a team, ask, pause, resume, close, rule or correct. A player writes only on the sheet of the team whose code they gave, and is given only that team's view. Each code belongs to the one team that it was made for. The token's check is the library's, and that a fair command gets through is only tested.
- **Twenty places.** No team ever has more than 20 places taken, and one is given exactly if it has fewer, or if a teammate gave the same name. Only on a full team does anyone lose a place, and then it's the earliest with the newcomer's name. Taking or freeing a place changes no other. A phone is served only once it has been given one of its team's, and its drafts are taken only after a check that it hasn't been replaced. It's only tested that no replacement comes between the check and the draft, that a replaced phone is closed, and that a place is freed when its connection ends.
- **Saving first.** A change is saved before it gets `OK`, and before anyone is shown it, but only part of that is proved: a command succeeds only once a save has, and a change that a failed save dropped never counts as saved. It's only tested that the save holds the command's change, that `OK` is sent only if the command succeeded, and that people are shown only what's saved. That the log keeps what it's given is the library's promise.
- **The deadline.** A draft for a running question is taken exactly if the server gets to it before the deadline. So one that's sent just in time can be late if the server is busy. The clock's next tick is never due after the deadline, and the first tick from then on closes the question. That ticks run when they're due is only tested.
- **Pausing.** A pause or a resume is taken exactly if its question is open and has time left. Neither changes a sheet, a mark or a score, and the clock goes on with just the time that was left. Nothing but `RESUME` or `CLOSE` changes a paused question's sheets or time, or closes it.
- **Restarts.** Saving a closed question and rebuilding it keeps its solution, and each team's answer and mark. If answers that an earlier server saved apart are identical now, they share one of their marks, and none that scored stops scoring. No question comes back with its clock running. It's only tested that every team, code, question, draft, ruling and correction comes back, in its right place, and that an open question keeps its time.
- **Closing.** A closing hands in just what was on each team's sheet, and marks it against that question's solution. Nothing changes those answers afterward.
- **Identical answers.** Two teams that typed the same answer, or answers that were read as identical, are in one group and have one mark, before and after any ruling or correction. Which words are read as identical is only tested. The host's groups have the right sizes, with the doubtful first.
- **Orderings and numbers.** Which orderings are read, which of those are identical, and their first marks are as described above. Once a number has been read, it's identical to just the equal ones, and is right exactly if it's within the margin. Reading a number from its text is only tested, as is all that depends on spelling.
- **Rulings.** A ruling is taken exactly if its question has closed and a team gave that answer to it. It changes that answer's mark, and no other.
- **Corrections.** A correction is taken exactly if its question has closed and its text is read as a solution of that kind. An answer that the host has ruled on keeps its mark, and every other gets the mark that a closing would give it against the new solution. A correction changes no answer, no other question, and nothing of its own question's text, kind, items or points. Nothing else changes a closed question's solution.
- **Late rulings.** A late ruling leaves every score, bonus, streak and rank as if it had been made at once, whatever teams, questions, drafts, ticks, pauses, corrections and rulings on other answers came in between.
- **Standings.** The scores always follow from the current marks by the streak rule, under which more right answers never mean fewer points. The ranks follow from the totals.
- **Catching up.** When a connection looks at the quiz, it notices any change to what it should show, however many it has missed. That it's woken to look is only tested.
- **Refusals.** A command that the quiz refuses changes nothing. That doesn't cover `ERR not_saved`, after which the command may have happened.

## What's checked as it runs

It isn't proved that the server never panics. Indexes and sums are checked as they're used. If a check fails in a command, its change is dropped, with any drafts that came in the same burst, and only that connection ends. If one fails in a tick, the question stays open, though it takes no late drafts, and the tick is tried again each second. If one fails while saving, the server ends, and can be started again. Generated answers are tested not to cause that.

## What's only tested

- Parsing, and the sign-in's replies and time limit.
- Reading numbers, which is compared with a plain model on every short text of signs, digits, commas, points and exponents.
- Which words are identical, and their first marks. The limits on typos in each word are compared with a plain model, on every misspelling of some small solutions. Generated answers have to keep their numbers apart, differ only where what joins their words counts, and be the same answer with punctuation after them. One with no letter or digit has to score exactly if what counts of it is the solution's. Changing a number, in many notations, must never be a typo, and nor must a slip in any of the 3,999 Roman numerals, or changing a flag's tags.
- The lines that are sent. On generated nights, with all three kinds of question, late teams, rulings, corrections, pauses, restarts and reconnections, each phone's screen and the host's are compared with a plain model, apart from the countdown. A client that skips any number of changes has to show what one that reconnects does.
- Leaks on the wire. Generated questions are played twice with different secrets, and a team has to be sent the same bytes.
- Who gets in and who is replaced, as generated phones come and go, when forty join at once, when real sockets are reset or stuck, and after wrong sign-ins or silent connections from the same public address.
- Bursts. Generated lines that a phone sends in one write have to take one sync, get the replies that they would one at a time, and leave the last draft on the sheet. A flood mustn't hold up another team.
- Saving. Generated quizzes have to come back the same, however many changes are saved at once. Kills, power cuts and failing disks are simulated during drafts, a burst of them, a closing by the clock, a new team, question, ruling or correction, and a start. The exit codes and the files' privacy are tested too.
- The clock, races between teammates and with a pause or the closing, corrections that race a ruling, slow phones, and the largest quiz over real sockets, before and after a kill.

How many connections the machine has room for is the library's decision, and isn't tested here.
