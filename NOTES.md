# Notes

## Open questions
- **Should a quiz outlive the server?** The spec doesn't ask for saving, so one run of the server is one quiz, held in memory. A restart loses the teams and the scores.
- **Who may form a team?** The spec doesn't say. The host registers each team and hands it a secret code, so a stranger can't fill the room or read a team's sheet by knowing its name.
- **How large is a streak bonus, and how small is a typo?** The spec gives no numbers. README.md has the ones that were chosen.

## What must always hold
1. Until a question closes, nothing that my team is sent gives away a rival's answer or the solution.
2. If another team wrote the same answer as mine, we get the same mark.
3. After a late ruling, every score and streak bonus is what it would have been had the host ruled at once.
4. A question closes at the same moment for everyone. The last draft that my team got in before then is the one that's marked, and nobody can change theirs afterward.
5. All of my team's phones end up showing the same sheet and standings, even one that fell behind or reconnected.
6. Only the host asks, closes and rules, and only my teammates write on my sheet.
