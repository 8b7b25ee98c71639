# Notes

## Open questions
- **Who may confirm that a piece is fully dry?** The spec says "a person". Here that is its owner, or the helper who holds its shelf. A studio that only trusts helpers with the kiln would drop the first.
- **Who belongs to the studio?** The spec doesn't say. Anyone may sign up, but can do nothing until a manager makes them a member. One server is one studio.
- **Where does the weather come from?** A helper enters it, and it's expected to last until the next entry. There's no forecast.
- **What becomes of a piece that's too dry to trim?** It waits for its owner, since firing it untrimmed can't be undone.

## Rules that must always hold
1. My piece joins the firing list only after a person confirms that it's fully dry.
2. A too-wet report postpones the job, and never counts as a failure.
3. If my piece is predicted to pass its trimming window while the studio is closed, it gets a wrapping job or I get a warning.
4. A report narrows the estimate for that piece and similar ones. Only a report that contradicts an estimate can widen it.
5. Two helpers never hold the same shelf at once.
6. Other members can't see or change my pieces, and helpers only trim or wrap them if I asked for that.
