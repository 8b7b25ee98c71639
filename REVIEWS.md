# Reviews

Bugs 1 to 3 have since been fixed, and question 1 is settled by rule 17 in NOTES.md. Bug 4 and the other questions stay as built.

## 2027-01-09, at f1993d2

I ran the built server with odd names, passwords, dates, zones, patches and page cursors, another member's cursor, repeated keys, helpers racing for shelves, members racing for a shelf's last places, kills during writes and during an account's removal, and 40,000 pieces. On a simulated clock I followed visits, covers and still-wrapped pots through weekends, a change of weather, a change of the clocks, and two closures one day apart. I didn't try data from older builds. I found two bugs.

In the cases below, Ann is a member, Hal is a helper who holds the shelf, and a bowl is Ann's, 6 mm stoneware and open.

### Bug 1: a wrong password deletes an account and all its pieces
- **Input:** Ann has some pieces, and logs in. Within ten minutes she, or anyone at her screen, sends `DELETE /me` with `{"password":"not my password"}`.
- **Right answer:** 403, and nothing is deleted, as happens with an older session. README.md says that "deleting takes the `password`", and neither it nor NOTES.md gives an exception. An owner might let a fresh login stand in for the password, but not accept one that's wrong.
- **What it did:** 204. Her account and every piece of hers were gone for good, including those on the firing list. It did the same nine minutes after she logged in, with an empty password, and with no body.

### Bug 2: an estimate can get stuck at six seconds for good
This takes a run of mistakes, so it should be rare, but no route can mend it.
- **Input:** In a new studio, 40 bowls that have already dried out are registered without `hours_old`, and Hal reports each `too_dry` straight away. Then come 500 bowls with `hours_old` 59, each of which he reports `too_wet` and then `just_right`.
- **Right answer:** a new bowl is expected to be ready after many hours. Rule 8 in NOTES.md says that a studio whose clay is slow still learns to look later, and the last 20 bowls all needed 59 hours. After only ten too-dry reports, the estimate does recover, in about 30 bowls.
- **What it did:** from the 36th too-dry report on, a new bowl may be ready after 6 seconds and too dry after 12. The 500 slow bowls didn't move either figure, and nor did a restart. So every new bowl has a look due at once, and with a visit even for tomorrow, it has `may_not_keep`. Repeating the report 45 times on one bowl does the same.

### For the owner to decide
Each of these follows a rule in NOTES.md, and could still hurt someone. In the first four, dates are in March 2027, the studio is in UTC and closed on Sundays and Mondays, and the bowl wants only wrapping help.

1. **Should a kept pot be unwrapped when it will soon have to be wrapped again?** Rule 17 holds only for that instant. A bowl is made on Saturday the 6th at 12:00, with a visit on the 13th, and Hal wraps it as asked at 17:18. On Tuesday at 17:00 his round says to unwrap it. He does, and the round is empty. Wrapping is due again at 17:02, after he has left. On Wednesday at 09:00 the bowl has `may_not_keep`, though it would have kept if he had done nothing.
2. **Should helpers take off a cover that the owner put on for her visit?** Ann makes and covers a bowl on the 2nd at 16:00, with a visit on the 9th. Unwrapping is due at once, and Hal does it at 17:00. Wrapping is then due at 22:46, and at 09:00 the bowl has `may_not_keep`. If she has turned wrapping help off since covering it, it's still unwrapped, no job covers it again, and her first warning comes once the cover is off.
3. **Should a round list a pot's wrapping before its look?** A bowl is made on the 2nd at 12:00, with a visit on the 5th. On the 3rd at 06:00 Hal's round says to wrap it and then look at it. He does both, and finds it too wet. He's at once asked to unwrap it, against rule 17. That report also brings the covered bowl's look forward from 13:30 to 10:30, though rule 2 says that it postpones the job.
4. **Should the service know the opening hours?** Jobs fall due all night, as at 22:46 above, so the eight hours that helpers get to wrap a pot can pass with nobody there. README.md says so, and it's what makes the first two cost a pot.
5. **Should one pot's reports be limited in making the earliest sooner, too?** Each repeat counts again. Three too-dry reports on one new bowl take everyone's earliest from 15 hours to 7.7, and ten take it to 1.6. After three, a new bowl with a visit in a week has `may_not_keep`. After ten, the earliest stayed at 1.6 until the 20th ordinary bowl.
6. **Should a helper's word alone bring back a too-dry pot?** Hal gets 403 for marking it trimmed, as rule 11 says. But he can report it just right and then mark it trimmed, and its owner's warning goes without her having decided.
7. **Should a manager be able to take over another manager's account?** Setting its password gets 409 `is_manager`, but gets 204 once she has demoted him, which she can do alone.

## 2027-01-09, at d0da05e

This looks where the review above didn't. Its two bugs and seven questions still stand, as no code has changed. I found two more bugs.

On the built server, I loaded data from five older builds, with pieces at every stage and in every wrapping, and took them on to the kiln. I cut short, emptied, removed and corrupted each data file, reached the data through a link, and started a second server on it. I also tried misspelled fields, strangers who share an idempotency key, logins that race a new password, a `MANAGER_NAME` that's taken or was removed, firing pieces while paging through the list, and the thinnest, thickest and oldest pots. No data was lost, and a damaged journal was refused. On a simulated clock I followed thin pots, dampened pots, mistaken entries, and a clock that was wrong. I didn't try backups or a full disk.

Ann, Hal and the bowl are as above. Dates are in March 2027, and the studio is in UTC and closed on Sundays and Mondays.

### Bug 3: a too-wet report doesn't postpone a thin pot's look, which stays in the round
- **Input:** Ann makes a 3 mm bowl on the 3rd at 09:00. At 16:30 Hal claims the shelf, and his round lists its look, due at 18:22. He reports it `too_wet`. To see it on the built server, register a 2 mm bowl with `hours_old` 5, and do the same at once.
- **Right answer:** the look is put off, since SPEC.md and rule 2 say that a too-wet report postpones the job. He did what his round asked, so it shouldn't ask again.
- **What it did:** 200, and `postponements` went up, but the look was still due at 18:22 and still in his round. Two more reports changed nothing but that count. The round doesn't show that he has been to the bowl, so he can't empty it by doing its jobs.

### Bug 4: weather entered while the clock is ahead spoils every forecast after it's put right
This takes a wrong date on the server's machine, so it should be rare, and I saw it only on the simulated clock. But it gives no warning, and no route mends it.
- **Input:** On the 2nd at 12:00, the machine's clock is a week ahead. Hal enters the weather, even just `normal` again. The clock is put right, and Ann then makes a bowl.
- **Right answer:** as in any other studio, its look is on the 3rd at 06:45. A bowl that's made on Saturday the 6th gets a wrapping job, as rule 3 intends.
- **What it did:** the look was on the 10th at 06:45. After a restart, and entering `dry` and then `normal`, a new bowl's look was on the 9th at 12:00, and Saturday's bowl had no wrapping job or warning. With the clock a year ahead, those looks were in March 2028. Reports in that time also teach the wrong thing: ten bowls that were just right at 24 hours took the earliest from 15 hours to 1.6, and it was still there once the week had passed.

### For the owner to decide
Each of these follows a rule in NOTES.md, and could still hurt someone.

8. **Should a dampened pot's forecast start afresh?** Today, the longer it stood dry, the longer it's expected to last. A bowl that wants only wrapping help is made on the 2nd at 12:00. A week later Ann reports it too dry, dampens it, reports it too wet, and gives a visit on the 13th. It supposedly can't be too dry before the 16th at 12:00, so it has no look until the 13th, no wrapping job before her visit, and no warning. A bowl that's thrown at that moment may be too dry on the 10th at 18:00, and is wrapped for the same visit.
9. **Should registering an older pot ask how it was wrapped until now?** A bowl stands open for 24 hours. On the 2nd at 12:00 Ann wraps it, and registers it as `tight`, with `hours_old` 24 and a visit on the 9th. It's taken to have been tight all along, so it supposedly lasts until the 14th, and has no `may_not_keep`. If she registers it as `open` and at once changes that to `tight`, it may be too dry by the end of the 4th, and she's warned. README.md doesn't tell her to do that.
10. **Should an owner be able to overrule a helper on what's dry enough to fire?** Ann's bowl is minutes old and marked trimmed. Hal reports it too wet, and she reports it fully dry. It goes on the firing list with no warning, and its last report is hers. A wet pot can burst in the kiln and break other people's.
11. **Should a mistaken `/trimmed` be undoable?** Hal marks a new, wet bowl trimmed, as he might by picking the wrong one. Ann gets no warning, and its next look is a week off. She gets 409 for reporting it just right, covering it or giving a visit, so she can only delete it and register it again.
