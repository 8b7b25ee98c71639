# Notes

## Open questions
REVIEWS.md has others, which the owner has left as built.
- Should a closure's wrapping job keep a cover on for its last two hours too? Today only a kept piece's wrapping time does. So a pot that's unwrapped late on Friday may be due for the weekend's wrapping at midnight, though helpers then have all of Saturday.
- Should slow pots teach the studio if no helper finds them ready? Today they don't while a recent piece may have been ready at once, since rule 7 comes before rule 8. So after a run of too-dry reports, the earliest only moves later once helpers have found 20 other pieces just right.

## Rules that must always hold
1. My piece joins the firing list only after a person confirms that it's fully dry.
2. A too-wet report postpones the job, and never counts as a failure.
3. If my piece is predicted to pass its trimming window while the studio is closed, it gets a wrapping job or I get a warning.
4. A report narrows the estimate for that piece and similar ones, within the limits on the earliest below, and except as rule 13 says. An estimate only widens when reports disagree with it.
5. Two helpers never hold the same shelf at once, and only a manager can end someone else's hold early.
6. Other members can't see or change my pieces, and helpers only trim or wrap them if I asked for that.
7. Slow pieces never move the earliest past when a recent similar piece may have been ready.
8. A studio whose clay really is slow still learns to look later, after any run of reports.
9. No job falls due on a closed day of the coming year, and a wrapping job falls due before its closure.
10. A piece under a temporary cover has a job to unwrap it, which isn't due while a closure or a visit needs the cover.
11. If my piece is too dry to trim, only I can send it on to be fired as it is.
12. The studio always has a manager.
13. A pot that has come back from being too dry never changes what's expected of other pots.
14. Only I or a manager can change my password or remove my account.
15. If my pot may be too dry before I'm back, it has a wrapping job, it's under a cover, or I get a warning.
16. While it's kept for me, nobody else can trim it, and no job takes off a cover that it needs.
17. A helper who wraps or unwraps it when asked isn't at once asked to undo that, and no job takes its cover off within two hours of its wrapping time.
18. Only I can set or cancel my visit. Someone else ends it only by trimming the piece.
19. If my trimmed pot is still wrapped tight, someone is told.
20. Taking the plastic off changes how fast my pot dries from then on, and never its stage or how much it has already dried.
21. Deleting my own account always takes my password.
22. Unless I want wrapping help, no helper changes my pot's own wrapping.
23. A look that a helper reports too wet leaves that round, unless the hold is renewed.

## Limits on the earliest
The *earliest* is the least drying after which similar pieces are expected to be ready. It allows for thickness, wrapping and weather. Both limits apply to trimming and to firing separately. If the earliest is already past one, it stays where it is.
- No report moves it past the soonest that any recent piece may have been ready. The recent pieces are the last 20 similar ones that a helper found just right, too dry or fully dry. Each counts once, from the last time it was found so, even if it's since been fired or deleted.
- That soonest goes by all of the piece's own reports for the step, including its owner's and later ones, until it comes back from being too dry. A piece that was just right at its first look, after 20 hours, may have been ready from 10. One that was too dry or fully dry at its first look may have been ready at once, so the earliest moves no later while it's recent.
- One piece's reports never move it past one and a half times what it was before the first of them, whoever made that. The one exception is that it may go from one second for each millimeter to two, since it's kept in whole seconds.
- Data that was saved without these limits starts with no recent pieces. A piece in it that already has reports can't make the earliest later until its next step, but for that exception.

## Visits
- A visit is a date in the studio's zone, from today to 28 days ahead. A day outside that is refused first, then a closed day, and then a piece that's already trimmed. A piece that's too dry may have a visit, and is kept if it comes back in time.
- The *day that counts* is the first open day from the visit on, by the current calendar, even for days that have passed. A piece that's wet or ready to trim is *kept* until that day ends, and is treated as if its owner hadn't asked for trimming help.
- Once that day has ended, the piece has `visit_missed` until the visit is replaced, cancelled or ended by trimming, even if it's too dry. If its owner doesn't want trimming help, it's kept once more, as if for a visit seven days after that day. That goes by the help that they want now.
- A kept piece is *at risk* if, without a cover from now on, the earliest that it may be too dry is before `kept_until`. Unless its owner wrapped it tight, it then has a *wrapping time*.
- That's now if it's ready to trim. If it's wet, it's eight hours before the last moment at which a cover would still keep it, or if that's in a closure, the start of the last open day before. If it has passed, or no cover would be enough, it's now.
- If it's uncovered and its owner wants wrapping help, it has a wrapping job at the first open moment from that time on, whose deadline is the earliest that it may be too dry. If a closure calls for one too, only the sooner is shown, or the closure's on a tie. The closure's warnings stay either way.
- A kept piece needs its cover if it's ready to trim, if its wrapping time is no more than two hours away, or if the cover was put on during the studio's day that ends at `kept_until`, whatever it was put on for. Unwrapping is then due at the start of the first open day from `kept_until` on, and the forecast expects the cover off at noon that day.
- A piece at risk has `may_not_keep`, unless the cover that it has would keep it if it were left on, or one would that's put on when its wrapping job is due.

## Still wrapped
- A piece is *still wrapped* if its stage is `trimmed` and its own `wrapping` is `tight`, whether it was wrapped before or after trimming. A loose piece isn't, even under a cover, and nor is a tight one at another stage.
- It has the warning `still_wrapped`, with no closure, whatever help its owner wants. While they want wrapping help, it also has an unwrapping job with no deadline, due at the first open moment from now.
- While they don't, a helper or manager who tries to unwrap it gets 403 `help_not_wanted`, whether or not they hold its shelf. Its owner can still unwrap it.
- `/unwrapped`, from its owner or the helper who holds its shelf, sets its `wrapping` to `open`. Until then its forecast and its look go by the tight wrapping, and it doesn't count as covered.
- A temporary cover gets its job and comes off whatever help is wanted, and `/unwrapped` then leaves the piece's own `wrapping`. Any other piece gets 409 `not_wrapped`.

## Other rules
- One server is one studio. Anyone may sign up, but can do nothing until a manager makes them a member.
- A helper enters the weather, and it's expected to last until the next entry. There's no forecast. Before the first entry it's normal.
- A piece that's registered with an age is taken to have been in the studio's weather since it was made, and wrapped as it is now. The last 10,000 changes of weather are kept, and the oldest that's known stands for any time before it.
- Pieces are similar if they have the same clay and the same band of thickness: up to 4 mm, up to 10 mm, or more. Drying time is taken to grow in proportion to thickness.
- Before any reports, a 6 mm pot is expected to be ready to trim after 15 to 48 hours, and to fire after 3 to 9 days. The two are learned separately.
- The trimming window ends when a piece has dried twice as much as it needed to enter it.
- Loose wrapping dries at 40% of the usual speed and tight at 10%. Humid weather dries at 60% and dry at 150%.
- A helper's report moves the range for similar pieces halfway to what it shows, unless that would leave less than 25% between its ends. The limits above hold back only its early end. A report by an owner who isn't a helper only changes the estimate for their own piece.
- A piece has *come back* once it has been too dry to trim and has left that stage, by a report or by being marked trimmed. From then on its reports change neither the range for similar pieces nor the recent pieces, for trimming or firing. That includes the report that brings it back, and any that finds it too dry again. It keeps the place and the soonest that it had among the recent pieces, and its reports still count for its own stage, forecast, jobs and counts. This goes for pieces that were saved before the rule too, though what they had taught stays.
- A piece's own reports outweigh those on similar pieces, and its newest outweighs any that it contradicts.
- A failure is a piece's becoming too dry to trim. It then waits for its owner. Later reports can bring it back, as after dampening. Its owner lets it go on as it is by marking it trimmed. A helper can mark a piece trimmed at the other two stages, even if nobody has reported it just right.
- Only a trimmed piece can be confirmed fully dry, by its owner or the helper who holds its shelf. "Just right" and "too dry" are refused for a trimmed piece. "Too wet" takes a piece off the firing list.
- Every piece is looked at, whatever help its owner asked for. A look is brought forward if the window might otherwise close overnight, and one that falls on a closed day waits for the reopening.
- While a piece's last report is too wet, whoever made it, its look is due at least two hours after that report, for trimming and for firing. After any other finding, it's at least one hour.
- A closure is a run of whole days in the studio's time zone. It also threatens a piece that may pass its window before noon on the day of reopening, and from its last open day on, one that's overdue. Noon here is 12 hours after midnight, even on a day when the clocks change. Closures are seen a year ahead, even for a piece that dries for longer, and a piece's job or warning is for the first that threatens it.
- A closure's wrapping job is due on the last open day. If even tight wrapping may not be enough, there's a warning as well. That warning waits for that day if the window may end sooner.
- `/wrapped` records a temporary tight cover, which helpers get a job to remove once no closure or visit needs it. That goes for a piece that's too dry or on the firing list too, and a cover also ends when the piece is fired or its owner changes its `wrapping`. An owner who hasn't asked for wrapping help changes the piece's `wrapping` instead, and helpers leave that alone.
- A closure needs a cover while it's under way. On its last open day, it needs the cover of an untrimmed piece that was covered that day, or that it would otherwise threaten. An unwrapping job looks one closure ahead. So if there's just one open day before the next, the job shows for that day, and is put off when the day comes if the cover is still needed.
- A forecast expects a cover to come off now, or at noon on the day of reopening if a closure needs it, unless a visit needs it for longer. It doesn't count on a wrapping job that hasn't been done.
- Warnings are only shown when asked for. Nothing is mailed or pushed.
- A job that's overdue shows the present as its due time. A forecast time that has passed is never earlier than the last change of wrapping or weather.
- Claiming shelves gets all of them or none, and renews those already held. A manager who claims a held shelf is refused like anyone else.
- A manager can free one shelf, whether or not it's held. Its helper keeps their other shelves, and may claim that one again. Someone who's demoted below helper, or whose account goes, loses all their holds at once. Nothing else ends another person's hold early.
- Deleting your own account with a wrong password, an empty one or none gets 403 `bad_password`, before any other refusal. After five wrong passwords, one try is allowed every 30 seconds.
- A manager can't change their own role, or delete their account until another manager has demoted them.
- A manager can set the password of anyone who isn't a manager, and anyone can change their own by giving the old one. Either ends all of that person's earlier sessions, and leaves their role, pieces and holds. A new password follows the rules for joining, and is sent as JSON. If a manager repeats the request under the same `Idempotency-Key`, it gets 409 `already_done`.
- A manager can remove an applicant, just as if they'd deleted their own account. Anyone else has to be demoted first.
- A shelf can be removed only while it's empty and in no round.
- The quotas are 200 shelves, 200 unfired pieces on a shelf, 1,000 pieces for a member, and 100 holidays of up to 366 days. At least one weekday stays open. A piece has a name of up to 200 bytes, is 1 to 100 mm thick, and is at most 366 days old when it's registered.
