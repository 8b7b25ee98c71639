# Not Dry Enough Yet

A pottery studio's queue, as an HTTP service. Members register pieces and the help they want. Helpers claim rounds of shelves and report too wet, just right or too dry. The service learns from that when each piece and similar ones will be ready, schedules the next look, adds wrapping jobs before closed days, keeps a pot for an owner who'll trim it later, and lists the pieces that are ready to fire.

One server is one studio. Anyone may sign up, but can do nothing until a manager makes them a member. Jobs and warnings are shown when they're asked for, and nothing is mailed or pushed.

## Running it

    stet build
    MANAGER_NAME=meg MANAGER_PASSWORD='a long password' tmp/main

That adds the first manager and serves http://127.0.0.1:8080, with its data in data/. `HOST`, `PORT` and `DATA` change those. If every manager is locked out, start it with a new `MANAGER_NAME` to add another. In another shell, with curl and jq:

    url=127.0.0.1:8080
    token=$(curl -s $url/login --json '{"name":"meg","password":"a long password"}' | jq -r .token)
    api() { curl -s -H "Authorization: Bearer $token" -X "$1" "$url$2" ${3:+--json "$3"} | jq .; }

    api PATCH /calendar '{"time_zone":"Europe/London","closed_weekdays":["sunday","monday"]}'
    api POST /shelves '{"name":"a1"}'
    id=$(api POST /pieces '{"name":"bowl","shelf":"a1","thickness_mm":6,"hours_old":24,
      "help":{"trimming":true,"wrapping":true}}' | jq -r .id)

    api POST /round '{"shelves":["a1"]}'
    api GET /round
    api POST /pieces/$id/reports '{"finding":"too_wet"}'
    api POST /pieces/$id/reports '{"finding":"just_right"}'
    api POST /pieces/$id/trimmed
    api POST /pieces/$id/reports '{"finding":"fully_dry"}'
    api GET /firing-list

## Keeping a pot until you're back

A member who comes once a week, and trims their own work, gives the day of their next class:

    id=$(api POST /pieces '{"name":"mug","shelf":"a1","thickness_mm":6,"help":{"wrapping":true},
      "visit":"'$(date -d 'next tuesday' +%F)'"}' | jq -r .id)
    api GET /pieces/$id    # its kept_until, and when helpers will wrap it
    api GET /warnings      # may_not_keep, if a cover won't be enough

    api PUT /pieces/$id/visit '{"day":"'$(date -d 'next wednesday' +%F)'"}'    # if plans change
    api POST /pieces/$id/trimmed    # at the class, which ends the visit

Until that day ends, nobody else can trim the pot. If it may be too dry by then, helpers get a job to wrap it, and leave the cover on while it's needed. If you don't come, it gets `visit_missed`. Helpers then trim it if you asked for that, and otherwise it's kept for one more week. NOTES.md has the exact rules.

**Keeping relies on helpers' rounds.** The service only asks for the wrapping, normally eight hours before a cover would be too late. If nobody comes in that time, as may happen overnight, the pot gets `may_not_keep`, and may be too dry. Without wrapping help, set its `wrapping` to `tight` yourself.

**Managers: editing past days in the calendar can change which day counts for a visit.** That's the first open day from the visit on, and it always goes by the current calendar. Closing a day that has passed can make a missed visit count again, and removing a holiday that has begun can make a visit missed at once.

## Taking the plastic off

A trimmed pot whose `wrapping` is `tight` dries at a tenth of the usual speed. So it has the warning `still_wrapped`, and if its owner wants wrapping help, helpers get a job to unwrap it:

    id=$(api POST /pieces '{"name":"jug","shelf":"a1","thickness_mm":6,"help":{"wrapping":true},
      "wrapping":"tight","hours_old":200}' | jq -r .id)
    api POST /pieces/$id/trimmed      # still_wrapped, and an unwrap job
    api POST /pieces/$id/unwrapped    # its wrapping is now open

Without wrapping help you get only the warning, and nobody else can unwrap it. If you want a trimmed pot to dry slowly, choose `loose`, which is left alone.

## The API

The roles are `applicant`, `member`, `helper` and `manager`, and each may do what those before it may. A *holder* is the helper whose round has the piece's shelf.

| Route | Who | What |
|-|-|-|
| `POST /join`, `POST /login` | anyone | Takes `name` and `password`, and gives a bearer `token`. A newcomer is an applicant |
| `GET /me`, `DELETE /me`, `POST /logout` | signed in | Deleting takes the `password`, and removes your pieces and holds too. A manager has to be demoted first |
| `PUT /me/password` | signed in | Takes `password` and `new_password`. Gives a new `token`, and ends your earlier sessions |
| `GET /people`, `PUT /people/:id/role` | manager | Takes `role`. Someone who's demoted below helper loses their holds |
| `PUT /people/:id/password` | manager | Takes `password`, and ends that person's sessions. A manager's account gets 409 `is_manager` |
| `DELETE /people/:id` | manager | Removes an applicant, as if they'd left. Anyone else gets 409 `not_applicant` |
| `GET /shelves`, `/weather`, `/calendar` | member | |
| `POST /shelves`, `DELETE /shelves/:name` | manager | Takes `name` |
| `DELETE /shelves/:name/hold` | manager | Frees that shelf, whoever holds it |
| `PUT /weather` | helper | `weather` is `humid`, `normal` or `dry` |
| `PATCH /calendar` | manager | `time_zone`, `closed_weekdays`, and `holidays` as `[{"first":"2027-12-24","last":"2028-01-02"}]` |
| `POST /pieces` | member | `name`, `shelf`, `thickness_mm` and `help`. Optionally `hours_old`, `clay` (`stoneware`, `earthenware`, `porcelain`), `wrapping` (`open`, `loose`, `tight`) and `visit` |
| `GET /pieces` | member | Your own, newest first |
| `GET /pieces/:id` | owner, helper | With its `stage`, `visit`, `kept_until`, `forecast`, `jobs`, `warnings`, `postponements` and `failures` |
| `PATCH /pieces/:id` | owner | `name`, `shelf`, `wrapping`, `help` |
| `PUT /pieces/:id/visit`, `DELETE /pieces/:id/visit` | owner | Takes the `day` on which you'll trim it, from today to 28 days ahead. A closed day gets 409 `studio_closed`, and a trimmed piece 409 `wrong_stage` |
| `DELETE /pieces/:id` | owner, manager | |
| `POST /round`, `GET /round`, `DELETE /round` | helper | Claims `shelves` for two hours, lists the jobs due on them by then, and frees them. Wrapping and unwrapping are listed only once they're due |
| `GET /jobs` | helper | The soonest jobs in the studio, or on one `?shelf=` |
| `POST /pieces/:id/reports` | owner, holder | `finding` is `too_wet`, `just_right`, `too_dry` or `fully_dry` |
| `POST /pieces/:id/trimmed`, `/wrapped`, `/unwrapped` | owner, holder | Records that work. Unwrapping takes off a temporary cover, or sets a trimmed piece's `tight` wrapping to `open`, which a holder may do only if its owner wants wrapping help. Anything else gets 409 `not_wrapped` |
| `GET /warnings` | member | Your pieces that have a warning, or for a helper, everyone's |
| `GET /firing-list`, `POST /pieces/:id/fired` | helper | In the order that they were confirmed |

Setting passwords trusts managers with members' accounts: a manager who sets one can log in as that person. A new password follows the rules for joining, so it has at least 8 characters, and isn't a common one or the account's name.

Long lists take `?limit=`, and those with a `next` take it as `?from=`. A write that repeats an `Idempotency-Key` header is done once. An error is `{"error":code,"message":text}`.

A piece's `stage` goes from `wet` to `ready_to_trim` (or `too_dry_to_trim`), `trimmed`, `ready_to_fire` and `fired`. A job's `task` is `look`, `trim`, `wrap` or `unwrap`. A look at a trimmed piece asks whether it's `too_wet` or `fully_dry`. A warning's `reason` is `yours_to_trim`, `too_dry_to_trim` or `still_wrapped`, or for a visit, `may_not_keep` or `visit_missed`, or for a closure, `wrap_it_yourself`, `wrapping_may_not_hold` or `studio_already_closed`.

A piece that has been too dry to trim and has left that stage, as after dampening, teaches similar pieces nothing more, for trimming or firing. A mistaken too-dry report has the same effect, and correcting it doesn't undo what that report taught.

## Known limits

- Weather that's entered while the machine's clock is ahead spoils forecasts until the clock catches up, and reports that are made meanwhile teach the wrong thing.
- The service doesn't know the opening hours, so a job can fall due at night, and keeping a pot needs frequent rounds.
- A dampened pot that's reported too wet is expected to last as long again, and may get no wrapping job or warning.
- A pot that's registered with an age counts as always having had its present wrapping. If you've just wrapped it, register it as it was, and then change its `wrapping`.
- A mistaken `/trimmed` can't be undone. An owner can overrule a helper on whether her pot is fully dry, and a helper can bring back a too-dry pot by reporting it just right.
- Each too-dry report makes similar pots' earliest time to be ready sooner, even if it's repeated on the same pot.
- A cover stays on for the two hours before a visit's wrapping job, but not before a closure's. So a pot that's unwrapped late on Friday may be due for the weekend's wrapping at midnight, though helpers then have all of Saturday.
- After a run of too-dry reports, slow pots don't teach the studio to look later until helpers have found 20 other similar pots just right.

## What's proved, and what isn't

Each table gives rules that are proved, beside the parts of them that are only tested.

Some things are only tested for all of the rules:
- **Drying:** how much a piece has dried, the times in its forecast, and which pieces count as similar. The rules go by the forecast. Its figures, in NOTES.md, are rules of thumb that haven't been measured on real clay.
- **Dates:** which days the calendar closes, and when each day starts in the studio's zone.
- **What you're shown:** the proofs about jobs and warnings are about working them out for one piece. It's only tested that the routes show them, and that the lists and rounds leave nothing out.
- **Permissions:** that only a manager can change a role, that the studio keeps a manager, and that people can do what they're allowed to.

The proofs take the library's code for storage and accounts on trust. A rule about what a request can do to pieces, shelves or estimates is also checked as each change is saved.

### Reports and firing

| Proved | Only tested |
|-|-|
| A piece becomes ready to fire only when the caller reports it fully dry. | That the firing list shows just those pieces. |
| A too-wet report on an unfired piece counts as a postponement. Only a too-dry report counts as a failure. | |
| After a too-wet report, the piece still has a look, at least two hours later. The report never lowers how much it has to dry before that look. | The look's time. It can come sooner than before, as when the report means that a cover comes off. |
| So that look isn't in a round whose hold ends within two hours of the report. | That a hold lasts two hours from when it was last claimed, and so that the look leaves the round unless the hold is renewed. |

### Closed days

A *closure* is a run of closed days, and its *eve* is the last open day before it. A *cover* is the temporary wrapping that `/wrapped` records.

| Proved | Only tested |
|-|-|
| No job is due in the past, or on a closed day of the coming year. A look that's further off may show a closed day. | |
| If a piece may get too dry during a closure of the coming year, it has a wrapping job or a warning. That's for the first closure that threatens it, and no other. | Which reason the warning gives, and the extra warning when wrapping may not be enough. |
| It gets the job if its owner wants wrapping help, the closure hasn't started, and it isn't covered or wrapped tight. The job is due on the eve, or sooner for a visit. | That a covered piece gets a job for a later closure. |

### Unwrapping

A piece is *still wrapped* if it's trimmed and its own `wrapping` is `tight`.

| Proved | Only tested |
|-|-|
| A piece has an unwrapping job exactly when it's covered, or is still wrapped and its owner wants wrapping help. | |
| A cover that a closure needs stays on until the closure ends. If no closure is under way or starts tonight, unwrapping is due at once. Either may wait longer for a visit. | That a cover comes off at once on an eve, or before a visit, if it isn't needed. Which day it comes off after a visit. |
| A piece has the warning `still_wrapped` exactly when it's still wrapped. Its unwrapping job, if it has one, is due as soon as the studio is open. So is that of a trimmed piece under a cover. | That until then its forecast and its look go by the tight wrapping, and that a still-wrapped piece doesn't show as covered. |
| Only a covered or still-wrapped piece can be unwrapped. A still-wrapped one then dries in the open, and a covered one in its own wrapping. | |
| Changing a piece's wrapping or cover never changes its stage, or how much it has dried. | |
| Wrapping or unwrapping a piece when asked doesn't make the opposite job due at that same moment. After unwrapping, a visit's wrapping job is more than two hours off. **A closure's may be sooner, once its eve begins, and any job may fall due straight after a report.** | That recording a cover doesn't shift a kept piece's forecast by rounding, which the proof assumes. |
| Unwrapping a piece when asked doesn't put it at risk in a closure that starts tonight. | |

### Keeping a pot for a visit

These rules are about the jobs and warnings that a pot gets. They don't prove that it will keep, since that takes a helper who comes in time.

| Proved | Only tested |
|-|-|
| A piece that's wet or ready to trim is *kept* until the day of its visit ends. It has `visit_missed` exactly when that day has ended. | Which day counts if the studio is closed, which days may be given, and the second week after a missed visit. |
| While it's kept, it has no trimming job, and only its owner can trim it. | |
| Only its owner can change its visit. Trimming ends the visit, whoever does it. | |
| A kept piece has `may_not_keep` exactly when it may be too dry before the visit is over, even if any cover stays on and any wrapping job is done when it's due. | |
| If it may not last without a cover, it has a wrapping job, provided that its owner wants that help and it isn't covered or wrapped tight. The job is due as soon as the studio is open, or for a wet piece, at least eight hours before a cover would be too late. | That the job isn't sooner than NOTES.md says, as when a closure moves it to the eve. Which job is shown if a closure calls for one too. |
| Its cover stays on until the visit is over, unless it's wet, and would last without one or could be saved by another in ten hours. **That doesn't mean that anyone will be there to put it back, or that its owner still wants that help.** | |
| Its cover also stays on if its wrapping time (see NOTES.md) is no more than two hours away, or if the cover went on during the last day for which it's kept. | |

### Learning

A *range* runs from the least drying that a piece may need to the most. Similar pieces share one, whose low end is their *earliest*. The *recent* pieces are the last 20 similar ones that a helper found ready, or past it.

| Proved | Only tested |
|-|-|
| A report that agrees with a piece's earlier reports and with similar pieces narrows its range to what they all allow. It doesn't widen the shared range. | |
| Only a helper can change the shared range. | That a helper's report is passed on to it. |
| A report that contradicts the shared range stretches it by about a quarter at most. **Each repeat can stretch it again, even on the same piece.** | |
| The earliest is never moved later than the soonest that a recent piece may have been ready. Only reports change that record, and it follows each one until the piece comes back from being too dry. | |
| For trimming, and again for firing, one piece's reports never move the earliest past one and a half times what it was before the first of them, except from one second for each millimeter to two. | |
| A report that agrees with the shared range moves the earliest at least halfway to what it shows, unless a limit holds it back or the range would get too narrow. | That only the two limits above hold it back. |
| However soon the earliest has become, it moves later if a helper's first report on a piece shows that it needs three times that, unless that piece has come back from being too dry, or a recent one may have been ready by the earliest. If the report is past the whole range, the high end moves instead. | That a run of slow pots then teaches the studio to look later, whatever reports came before. Helpers have to find them ready, so that they replace the recent pieces. |
| Once a piece has come back from being too dry, nothing that's done to it changes a shared range or the recent pieces. That's for good, and applies to no other piece. | That a new piece's forecast is then the same as if that one had been thrown away. |

### Who may do what

| Proved | Only tested |
|-|-|
| Nobody below a helper can change someone else's piece, and only its owner or a manager can remove it. | |
| On someone else's piece, a helper or manager can't change the owner, name, shelf, clay, thickness or help. They can change its `wrapping` only from tight to open, while it's trimmed and its owner wants wrapping help. | That they get 403 `help_not_wanted` without that wish, and can take a cover off either way. |
| They have to hold its shelf to report on it, trim it, cover it or unwrap it, but not to mark it fired. They can trim or cover it only if its owner asked, and no job asks them to otherwise. | |
| Only its owner can mark a piece trimmed while it's too dry. A helper who reports it just right can then trim it as usual. | |
| The check on access to a piece always admits its owner, and refuses another member as if there were no such piece. | That every route that shows a piece uses that check, and that lists keep members apart. |
| While a helper holds a shelf, nobody else can take it, and only a manager can free it. Ending one person's holds frees all of their shelves, and no other. | That holds end on time, or when their helper is demoted or leaves. That a manager frees only the shelf that was named. |
| Only a manager can set a password without the old one, and not a manager's. An account is removed only by its owner, or by a manager if it's an applicant's. A manager can demote anyone else first, even another manager. | That changing your own password takes the old one, that earlier sessions end, and the rules for a new password. |
| Deleting your own account goes ahead only once the password that you sent has been confirmed as yours, however recently you logged in. | That the right password works, and that a wrong one or none gets 403 `bad_password`. |

### Other checks

These are checked as the server runs, and aren't proved: that whoever confirms a piece is signed in, that a piece is registered in its caller's name, the quotas, and that the closures are in order with an open eve before each. The proofs about jobs rest on that last check.

The tests compare a piece's whole forecast, jobs and warnings with an hour-by-hour model, as the weather, wrapping, covers, visit and calendar change. They also cover a year of closures in every time zone, pieces that are registered late, rounds at every hour, crashes and disk faults, requests that race, half a simulated year of pots, terms with slow pots among ordinary ones, terms of weekly classes, and the built server with 40,000 pieces. slow/all_still_wrapped.sh, which the gate doesn't run, leaves nearly all of those wrapped.
