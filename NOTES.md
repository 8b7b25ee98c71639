# Notes

## Rules that must always hold
1. My piece joins the firing list only after a person confirms that it's fully dry.
2. A too-wet report postpones the job, and never counts as a failure. The look leaves the helper's round, unless the hold is renewed.
3. If my piece is predicted to pass its trimming window while the studio is closed, it gets a wrapping job or I get a warning.
4. A report narrows the estimate for that piece and similar ones, within the limits under "Learning". An estimate only widens when reports disagree with it. But a pot that has come back from being too dry never changes what's expected of other pots.
5. Slow pieces never move the earliest past when a recent similar piece may have been ready. Within that limit, a studio whose clay really is slow learns to look later, after any run of reports.
6. Two helpers never hold the same shelf at once, and only a manager can end someone else's hold early.
7. Other members can't see or change my pieces. Helpers only trim one, cover it or change its own wrapping if I asked for that help.
8. If my piece is too dry to trim, only I can send it on to be fired as it is.
9. No job falls due on a closed day of the coming year, and a wrapping job falls due before its closure.
10. A piece under a cover has a job to unwrap it, which isn't due while a closure or a visit needs the cover, or within two hours of its wrapping time. A helper who wraps or unwraps it when asked isn't at once asked to undo that.
11. If my pot may be too dry before I'm back, it has a wrapping job, it's under a cover, or I get a warning.
12. Only I can set or cancel my visit. Someone else ends it only by trimming the piece, which they can't do while it's kept for me.
13. If my trimmed pot is still wrapped tight, someone is told.
14. Taking the plastic off changes how fast my pot dries from then on, and never its stage or how much it has already dried.
15. Only I or a manager can change my password or remove my account, and deleting it myself always takes my password.
16. The studio always has a manager.

## Drying
- Before any reports, a 6 mm pot is expected to be ready to trim after 15 to 48 hours, and to fire after 3 to 9 days. Drying time grows in proportion to thickness.
- The trimming window ends when a piece has dried twice as much as it needed to enter it.
- Loose wrapping dries at 40% of the usual speed and tight at 10%. Humid weather dries at 60% and dry at 150%.
- The weather is normal until it's first entered, and each entry is expected to last until the next.
- A piece that's registered with an age has been in the studio's weather since it was made. The last 10,000 changes of weather are kept, and the oldest stands for any time before it.
- A forecast time that has passed is never earlier than the last change of wrapping or weather.

## Reports and looks
- A failure is a piece's becoming too dry to trim. Later reports can bring it back, as after dampening, or its owner lets it go on as it is by marking it trimmed. A helper can mark a wet piece trimmed, even if nobody has reported it just right.
- Only a trimmed piece can be confirmed fully dry, and "just right" and "too dry" are refused for one. "Too wet" takes a piece off the firing list.
- Every piece is looked at, whatever help its owner asked for. A look is brought forward if the window might otherwise close overnight, and one that falls on a closed day waits for the reopening.
- A look is due at least two hours after the piece's last report if that was too wet, whoever made it, and at least one hour after any other.
- A job that's overdue shows the present as its due time.

## Learning
Pieces are *similar* if they have the same clay and the same band of thickness: up to 4 mm, up to 10 mm, or more. The *earliest* is the least drying after which they're expected to be ready, allowing for thickness, wrapping and weather. Trimming and firing are learned, and limited, separately.
- A piece's own reports outweigh those on similar pieces, and its newest outweighs any that it contradicts.
- A helper's report moves the range for similar pieces halfway to what it shows, unless that would leave less than 25% between its ends. A report that contradicts the whole range stretches it by about a quarter at most. A report by an owner who isn't a helper only changes the estimate for their own piece.
- Two limits hold back the earliest, and not the range's other end. If it's already past one of them, it stays where it is.
  - No report moves it past the soonest that any *recent* piece may have been ready. Those are the last 20 similar ones that a helper found just right, too dry or fully dry. Each counts once, from the last time it was found so, even if it's since been fired or deleted.
  - One piece's reports never move it past one and a half times what it was before the first of them, whoever made that. The one exception is that it may go from one second for each millimeter to two, since it's kept in whole seconds.
- A recent piece's soonest goes by all of its own reports for the step, including its owner's and later ones. A piece that was just right at its first look, after 20 hours, may have been ready from 10. One that was too dry or fully dry at its first look may have been ready at once.
- A piece has *come back* once it has been too dry to trim and has left that stage, by a report or by being marked trimmed. From then on, starting with the report that brings it back, its reports count only for the piece itself. It keeps the place and the soonest that it had among the recent pieces, and what it had taught stays, even if the too-dry report was a mistake.
- Data that was saved before the two limits starts with no recent pieces. A piece in it that already has reports can't make the earliest later until its next step, but for the exception above.

## Closures
- A *closure* is a run of whole closed days in the studio's time zone, and its *eve* is the last open day before it. Closures are seen a year ahead, even for a piece that dries for longer.
- A closure also threatens a piece that may pass its window before noon on the day of reopening, and from its eve on, one that's overdue. Noon is 12 hours after midnight, even on a day when the clocks change.
- A piece's job or warning is for the first closure that threatens it. The job is due on the eve. If even tight wrapping may not be enough, there's a warning as well, which waits for the eve if the window may end sooner.

## Visits
- A visit is a date in the studio's zone. One that's out of range is refused first, then a closed day, and then a piece that's already trimmed. A piece that's too dry may have a visit, and is kept if it comes back in time.
- A piece that's wet or ready to trim is *kept* until the end of the day that counts for its visit, and is treated as if its owner hadn't asked for trimming help.
- After that it has `visit_missed` until the visit is replaced, cancelled or ended by trimming, even if it's too dry. If its owner doesn't want trimming help now, it's kept once more, as if for a visit seven days after the day that counted.
- A kept piece is *at risk* if, without a cover from now on, the earliest that it may be too dry is before `kept_until`. It then has `may_not_keep`, unless the cover that it has would keep it if it were left on, or one would that's put on when its wrapping job is due.
- Unless its owner wrapped it tight, a piece at risk has a *wrapping time*. That's now if it's ready to trim. If it's wet, it's eight hours before the last moment at which a cover would still keep it, or if that's in a closure, the start of the eve. If it has passed, or no cover would be enough, it's now.
- If it's uncovered and its owner wants wrapping help, it has a wrapping job at the first open moment from that time on, whose deadline is the earliest that it may be too dry. If a closure calls for one too, only the sooner is shown, or the closure's on a tie, along with any warning about the closure.

## Covers and unwrapping
- A *cover* is the temporary tight wrapping that `/wrapped` records. An owner who hasn't asked for wrapping help can't add one, and changes the piece's own `wrapping` instead. A cover ends when it's taken off, when the piece is fired, or when its owner changes its `wrapping`.
- A covered piece has its unwrapping job whatever help is wanted, even if it's too dry or on the firing list. The job is due now, unless a closure or a visit needs the cover.
  - A closure needs it while it's under way. On its eve, it needs the cover of an untrimmed piece that was covered that day, or that it would otherwise threaten. Unwrapping is then due at the reopening. The job looks one closure ahead, so if there's just one open day before the next, it shows for that day, and is put off when the day comes if the cover is still needed.
  - A visit needs it if the kept piece is ready to trim, if its wrapping time is no more than two hours away, or if the cover was put on, for any reason, during the studio's day that ends at `kept_until`. Unwrapping is then due at the start of the first open day from `kept_until` on.
- A forecast expects a cover to come off now, or if it's needed, at noon on the day of its unwrapping job. It doesn't count on a wrapping job that hasn't been done.
- A piece is *still wrapped* if its stage is `trimmed` and its own `wrapping` is `tight`, whether it was wrapped before or after trimming. That isn't a cover, and its forecast and its look go by the tight wrapping until it's unwrapped. Its warning has no closure. Its unwrapping job has no deadline, and is due at the first open moment from now.
- If its owner doesn't want wrapping help, a helper or manager who tries to unwrap it gets 403 `help_not_wanted`, whether or not they hold its shelf.

## Shelves and accounts
- Claiming shelves gets all of them or none, and renews those already held. Even a manager is refused a shelf that someone else holds.
- A manager can free a shelf that isn't held, too. A helper whose shelf is freed keeps their others, and may claim that one again. An applicant who's removed, like anyone who leaves, loses their pieces and holds.
- A shelf can be removed only while it has no unfired pieces and is in no round.
- Deleting your own account with a wrong password, an empty one or none gets 403 `bad_password`, before any other refusal. After five wrong passwords, one try is allowed every 30 seconds.
- A manager can't change their own role.
- A new password is sent as JSON, and leaves that person's role, pieces and holds. If a manager repeats the request under the same `Idempotency-Key`, it gets 409 `already_done`.
- The quotas are 200 shelves, 200 unfired pieces on a shelf, 1,000 pieces for a member, and 100 holidays of up to 366 days. At least one weekday stays open. A piece has a name of up to 200 bytes, is 1 to 100 mm thick, and is at most 366 days old when it's registered.
