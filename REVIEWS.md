# Reviews

## 2027-01-09, at f1993d2

I ran the built server with odd names, passwords, dates, zones, patches and page cursors, another member's cursor, repeated keys, helpers racing for shelves, members racing for a shelf's last places, kills during writes and during an account's removal, and 40,000 pieces. On a simulated clock I followed visits, covers and still-wrapped pots through weekends, a change of weather, a change of the clocks, and two closures one day apart. I didn't try data from older builds. I found two bugs.

In the cases below, Ann is a member, Hal is a helper who holds the shelf, and a bowl is Ann's, 6 mm stoneware and open.

### Bug 1: a wrong password deletes an account and all its pieces
- **Input:** Ann has some pieces, and logs in. Within ten minutes she, or anyone at her screen, sends `DELETE /me` with `{"password":"not my password"}`.
- **Right answer:** 403, and nothing is deleted, as happens with an older session. README.md says that "deleting takes the `password`", and neither it nor NOTES.md gives an exception. An owner might let a fresh login stand in for the password, but not accept one that's wrong.
- **What it did:** 204. Her account and every piece of hers were gone for good, including those on the firing list. It did the same nine minutes after she logged in, with an empty password, and with no body.

### Bug 2: an estimate can get stuck at six seconds for good
This takes a run of mistakes, so it should be rare, but no route can mend it.
- **Input:** In a new studio, 40 bowls that have already dried out are registered without `hours_old`, and Hal reports each `too_dry` straight away. Then come 500 bowls with `hours_old` 59, each of which he reports `too_wet` and then `just_right`.
- **Right answer:** a new bowl is expected to be ready after many hours. Rule 8 in NOTES.md says that a studio whose clay is slow still learns to look later, and the last 20 bowls all needed 59 hours. After only ten too-dry reports, the estimate does recover, in about 30 bowls.
- **What it did:** from the 36th too-dry report on, a new bowl may be ready after 6 seconds and too dry after 12. The 500 slow bowls didn't move either figure, and nor did a restart. So every new bowl has a look due at once, and with a visit even for tomorrow, it has `may_not_keep`. Repeating the report 45 times on one bowl does the same.

### For the owner to decide
Each of these follows a rule in NOTES.md, and could still hurt someone. In the first four, dates are in March 2027, the studio is in UTC and closed on Sundays and Mondays, and the bowl wants only wrapping help.

1. **Should a kept pot be unwrapped when it will soon have to be wrapped again?** Rule 17 holds only for that instant. A bowl is made on Saturday the 6th at 12:00, with a visit on the 13th, and Hal wraps it as asked at 17:18. On Tuesday at 17:00 his round says to unwrap it. He does, and the round is empty. Wrapping is due again at 17:02, after he has left. On Wednesday at 09:00 the bowl has `may_not_keep`, though it would have kept if he had done nothing.
2. **Should helpers take off a cover that the owner put on for her visit?** Ann makes and covers a bowl on the 2nd at 16:00, with a visit on the 9th. Unwrapping is due at once, and Hal does it at 17:00. Wrapping is then due at 22:46, and at 09:00 the bowl has `may_not_keep`. If she has turned wrapping help off since covering it, it's still unwrapped, no job covers it again, and her first warning comes once the cover is off.
3. **Should a round list a pot's wrapping before its look?** A bowl is made on the 2nd at 12:00, with a visit on the 5th. On the 3rd at 06:00 Hal's round says to wrap it and then look at it. He does both, and finds it too wet. He's at once asked to unwrap it, against rule 17. That report also brings the covered bowl's look forward from 13:30 to 10:30, though rule 2 says that it postpones the job.
4. **Should the service know the opening hours?** Jobs fall due all night, as at 22:46 above, so the eight hours that helpers get to wrap a pot can pass with nobody there. README.md says so, and it's what makes the first two cost a pot.
5. **Should one pot's reports be limited in making the earliest sooner, too?** Each repeat counts again. Three too-dry reports on one new bowl take everyone's earliest from 15 hours to 7.7, and ten take it to 1.6. After three, a new bowl with a visit in a week has `may_not_keep`. After ten, the earliest stayed at 1.6 until the 20th ordinary bowl.
6. **Should a helper's word alone bring back a too-dry pot?** Hal gets 403 for marking it trimmed, as rule 11 says. But he can report it just right and then mark it trimmed, and its owner's warning goes without her having decided.
7. **Should a manager be able to take over another manager's account?** Setting its password gets 409 `is_manager`, but gets 204 once she has demoted him, which she can do alone.
