# Not Dry Enough Yet

A pottery studio's queue, as an HTTP service. Members register pieces and the help they want. Helpers claim rounds of shelves and report too wet, just right or too dry. The service learns from that when each piece and similar ones will be ready, schedules the next look, adds wrapping jobs before closed days, keeps a pot for an owner who'll trim it later, and lists the pieces that are ready to fire.

## Running it

    stet build
    MANAGER_NAME=meg MANAGER_PASSWORD='a long password' tmp/main

That adds the first manager and serves http://127.0.0.1:8080, with its data in data/. `HOST`, `PORT` and `DATA` change those. If every manager is locked out, start it with a new `MANAGER_NAME` to add another. In another shell, with curl and jq:

    url=127.0.0.1:8080
    token=$(curl -s $url/login --json '{"name":"meg","password":"a long password"}' | jq -r .token)
    api() { curl -s -H "Authorization: Bearer $token" -X "$1" "$url$2" ${3:+--json "$3"} | jq .; }

    api PATCH /calendar '{"time_zone":"Europe/London","closed_weekdays":["sunday","monday"]}'
    api POST /shelves '{"name":"a1"}'
    id=$(api POST /pieces '{"name":"bowl","shelf":"a1","thickness_mm":6,"hours_old":24,
      "help":{"trimming":true,"wrapping":true}}' | jq -r .id)

    api POST /round '{"shelves":["a1"]}'
    api GET /round
    api POST /pieces/$id/reports '{"finding":"too_wet"}'
    api POST /pieces/$id/reports '{"finding":"just_right"}'
    api POST /pieces/$id/trimmed
    api POST /pieces/$id/reports '{"finding":"fully_dry"}'
    api GET /firing-list

## Keeping a pot until you're back

A member who comes once a week, and trims their own work, gives the day of their next class:

    id=$(api POST /pieces '{"name":"mug","shelf":"a1","thickness_mm":6,"help":{"wrapping":true},
      "visit":"'$(date -d 'next tuesday' +%F)'"}' | jq -r .id)
    api GET /pieces/$id    # its kept_until, and when helpers will wrap it
    api GET /warnings      # may_not_keep, if a cover won't be enough

    api PUT /pieces/$id/visit '{"day":"'$(date -d 'next wednesday' +%F)'"}'    # if plans change
    api POST /pieces/$id/trimmed    # at the class, which ends the visit

Until that day ends, nobody else can trim the pot. If it may be too dry by then, helpers get a job to wrap it, and leave the cover on while it's needed. If you don't come, it gets `visit_missed`. Helpers then trim it if you asked for that, and otherwise it's kept for one more week. NOTES.md has the exact rules.

**Keeping relies on helpers' rounds.** The service only asks for the wrapping, normally eight hours before a cover would be too late. If nobody comes in that time, as may happen overnight, the pot gets `may_not_keep`, and may be too dry. Without wrapping help, set its `wrapping` to `tight` yourself.

**Managers: editing past days in the calendar can change which day counts for a visit.** That's the first open day from the visit on, and it always goes by the current calendar. Closing a day that has passed can make a missed visit count again, and removing a holiday that has begun can make a visit missed at once.

## Taking the plastic off

A trimmed pot whose `wrapping` is `tight` dries at a tenth of the usual speed. So it has the warning `still_wrapped`, and helpers get a job to unwrap it, whatever help its owner asked for:

    id=$(api POST /pieces '{"name":"jug","shelf":"a1","thickness_mm":6,"help":{},
      "wrapping":"tight","hours_old":200}' | jq -r .id)
    api POST /pieces/$id/trimmed      # still_wrapped, and an unwrap job
    api POST /pieces/$id/unwrapped    # its wrapping is now open

If you want a trimmed pot to dry slowly, choose `loose`, which is left alone.

## The API

The roles are `applicant`, `member`, `helper` and `manager`, and each may do what those before it may. A *holder* is the helper whose round has the piece's shelf.

| Route | Who | What |
|-|-|-|
| `POST /join`, `POST /login` | anyone | Takes `name` and `password`, and gives a bearer `token`. A newcomer is an applicant |
| `GET /me`, `DELETE /me`, `POST /logout` | signed in | Deleting takes the `password`, and removes your pieces and holds too. A manager has to be demoted first |
| `PUT /me/password` | signed in | Takes `password` and `new_password`. Gives a new `token`, and ends your earlier sessions |
| `GET /people`, `PUT /people/:id/role` | manager | Takes `role`. Someone who's demoted below helper loses their holds |
| `PUT /people/:id/password` | manager | Takes `password`, and ends that person's sessions. A manager's account gets 409 `is_manager` |
| `DELETE /people/:id` | manager | Removes an applicant, as if they'd left. Anyone else gets 409 `not_applicant` |
| `GET /shelves`, `/weather`, `/calendar` | member | |
| `POST /shelves`, `DELETE /shelves/:name` | manager | Takes `name` |
| `DELETE /shelves/:name/hold` | manager | Frees that shelf, whoever holds it |
| `PUT /weather` | helper | `weather` is `humid`, `normal` or `dry` |
| `PATCH /calendar` | manager | `time_zone`, `closed_weekdays`, and `holidays` as `[{"first":"2027-12-24","last":"2028-01-02"}]` |
| `POST /pieces` | member | `name`, `shelf`, `thickness_mm` and `help`. Optionally `hours_old`, `clay` (`stoneware`, `earthenware`, `porcelain`), `wrapping` (`open`, `loose`, `tight`) and `visit` |
| `GET /pieces` | member | Your own, newest first |
| `GET /pieces/:id` | owner, helper | With its `stage`, `visit`, `kept_until`, `forecast`, `jobs`, `warnings`, `postponements` and `failures` |
| `PATCH /pieces/:id` | owner | `name`, `shelf`, `wrapping`, `help` |
| `PUT /pieces/:id/visit`, `DELETE /pieces/:id/visit` | owner | Takes the `day` on which you'll trim it, from today to 28 days ahead. A closed day gets 409 `studio_closed`, and a trimmed piece 409 `wrong_stage` |
| `DELETE /pieces/:id` | owner, manager | |
| `POST /round`, `GET /round`, `DELETE /round` | helper | Claims `shelves` for two hours, lists the jobs due on them by then, and frees them. Wrapping and unwrapping are listed only once they're due |
| `GET /jobs` | helper | The soonest jobs in the studio, or on one `?shelf=` |
| `POST /pieces/:id/reports` | owner, holder | `finding` is `too_wet`, `just_right`, `too_dry` or `fully_dry` |
| `POST /pieces/:id/trimmed`, `/wrapped`, `/unwrapped` | owner, holder | Records that work. Unwrapping takes off a temporary cover, or sets a trimmed piece's `tight` wrapping to `open`. Anything else gets 409 `not_wrapped` |
| `GET /warnings` | member | Your pieces that have a warning, or for a helper, everyone's |
| `GET /firing-list`, `POST /pieces/:id/fired` | helper | In the order that they were confirmed |

Setting passwords trusts managers with members' accounts: a manager who sets one can log in as that person. A new password follows the rules for joining, so it has at least 8 characters, and isn't a common one or the account's name.

Long lists take `?limit=`, and those with a `next` take it as `?from=`. A write that repeats an `Idempotency-Key` header is done once. An error is `{"error":code,"message":text}`.

A piece's `stage` goes from `wet` to `ready_to_trim` (or `too_dry_to_trim`), `trimmed`, `ready_to_fire` and `fired`. A job's `task` is `look`, `trim`, `wrap` or `unwrap`. A look at a trimmed piece asks whether it's `too_wet` or `fully_dry`. A warning's `reason` is `yours_to_trim`, `too_dry_to_trim` or `still_wrapped`, or for a visit, `may_not_keep` or `visit_missed`, or for a closure, `wrap_it_yourself`, `wrapping_may_not_hold` or `studio_already_closed`.

A piece that has been too dry to trim and has left that stage, as after dampening, teaches similar pieces nothing more, for trimming or firing. A mistaken too-dry report has the same effect, and correcting it doesn't undo what that report taught.

## What's proved, and what isn't

Each row says where its proof stops. A rule about what *no route* does to pieces, shelves or estimates is also checked as each change is saved. The proofs take the library's code for the store and for accounts on trust. Those about forecasts, jobs and warnings are about one piece's plan, and it's only tested that the routes show that plan, and that the lists and rounds leave nothing out.

| Proved | Only tested |
|-|-|
| No route makes a piece ready to fire, except by recording the caller's "fully dry" for it. Only the route for reports records one, and only with the finding that was sent. | That the list shows just those pieces. |
| A too-wet report on an unfired piece counts as a postponement, and no route counts a failure except with the caller's too-dry report. The piece keeps a look, at least an hour after the report. | Turning an amount of drying into the time of that look. |
| If a piece's forecast of getting too dry overlaps a closure of the coming year, it has a wrapping job or a warning for the first closure that threatens it, which is that one or an earlier one. A warning gives that closure's dates. A job is due on its eve, before it starts, unless a kept piece has its visit's job sooner. There's none of either for any other closure. | The forecast's times. Which reason a warning gives, and the extra warning when wrapping may not be enough. |
| That's a job, and not just a warning, if the owner asked for wrapping help, the closure hasn't started, and the piece isn't covered or wrapped tight. | That a covered piece gets a job for a later closure. |
| No job falls due in the past, or in a closure. The closures' days include every closed day of the coming year, and no open one. | Which days the calendar closes, and turning days into times in its zone. A look that's over a year off may show a closed day until that comes into view. |
| A covered piece has an unwrapping job at every stage, and no other piece does unless it's still wrapped. While a closure needs the cover, the job is due at that closure's end. It's due at once if none is under way or starts tonight. A kept piece's may instead be later, once its visit is over. | That it's also due at once on an eve when the cover isn't needed, and when a kept piece doesn't need it. Which day after a visit it's due. |
| A piece has `still_wrapped` just if it's trimmed and its own wrapping is tight. It then has an unwrapping job with no deadline, due at the first open moment. A trimmed piece under a temporary cover has one by then too. | That its forecast and its look go by the tight wrapping, and that it doesn't show as covered. |
| Unwrapping works just on a piece that's covered or still wrapped. From then on it dries in the open if it was still wrapped, and otherwise in its own wrapping. No route that changes a piece's wrapping or cover changes its stage, or how much it has dried by then. | Working out how much it has dried, and the forecast that follows. |
| Unwrapping a piece when its job is due leaves it with no wrapping job that's due, and under no threat from a closure that starts tonight. | The forecast that this goes by. |
| Wrapping a piece when its job is due leaves it with no unwrapping job that's due. For a kept piece, that takes as given that recording the cover doesn't round its forecast. | That it doesn't, since times are saved in whole milliseconds. |
| A piece that's wet or ready to trim is kept until the day that counts ends, and has no trimming job while it's kept. It has `visit_missed` just if that day has ended. No route lets anyone else trim it before then, or change its visit except by trimming it. A trimmed piece has no visit. | Which day counts and when it ends, which days may be given, and the second week. In that week nobody else can trim it because its owner wants no such help, which is proved below. |
| A kept piece has `may_not_keep` just if nothing would make it last: not its own wrapping, nor the cover that it has, nor one that's put on when its wrapping job is due. | The forecast that this goes by. |
| A kept piece at risk has a wrapping job, if its owner wants that help and it isn't covered or wrapped tight. The job is due as soon as the studio is open, unless the piece is wet and a cover eight hours after the job would still be in time. | That it's no sooner than the rule says, and which job is shown if a closure calls for one too. |
| No job takes a kept piece's cover off before its visit is over, unless it's wet, and would either last without one or could still be saved by another in eight hours. Nor does one once its wrapping time has come, or if the cover went on during the day that ends at `kept_until`. | That a closure brings that time forward to its eve, and which day a cover went on in the studio's zone. |
| While a piece's reports agree with each other and with similar pieces, each cuts its range down to what they all allow, and doesn't widen the range for similar pieces. One that contradicts that range stretches it by about a quarter at most. No route lets anyone but a helper change it. | Which pieces are similar, and that a helper's report is passed on to their range. |
| No route moves the earliest that similar pieces are expected to be ready past the soonest that's recorded for any recent one. That record changes only with the caller's report on a piece, and follows each new one until the piece comes back from being too dry. A helper's finding makes the piece the newest of at most 20, and any other report only updates its own entry. | Working out how much a piece had dried when it was reported, which gives that soonest. |
| One piece's reports never move that earliest past one and a half times what it was before the first of them. No route loses that figure during a step, and it's taken afresh for firing. | Which pieces are similar. |
| A report that's passed on to the range for similar pieces, and agrees with it, moves its earliest at least halfway to what it shows, or as far as the limit that it's given, unless halfway would leave too narrow a range. | That the limit is no tighter than those two, and so that a studio with slow clay learns to look later. |
| Once a piece has left the too-dry stage, by any route, no report on it or edit of it changes the range or the recent pieces of any kind. No route undoes that, or marks any other piece as having come back. | That a new piece's forecast is then the same as if that one had been thrown away. |
| While a helper holds a shelf, nobody else's request changes that, except that a manager's may leave the shelf free. Ending one person's holds frees all of their shelves, and no other. | That holds are granted, and end on time. That they're ended when their helper is demoted or leaves, and that a manager frees only the shelf that was named. |
| No route sets a password without the old one, unless the caller is a manager and the account isn't a manager's. None removes an account, unless it's the caller's own, or the caller is a manager and it's an applicant's. | That changing your own password takes the old one, that earlier sessions end, and the rules for a new password. |
| No route lets a member change someone else's piece. A helper can't change its owner, name, shelf, clay, thickness or the help that it wants, nor its own wrapping except from tight to open while it's trimmed. Only a manager can remove it. To report on it, trim it, cover it or unwrap it takes a hold on its shelf. Trimming and covering also take its owner's wish, and no job asks for them without that. Only its owner can mark it trimmed while it's too dry. | That helpers are allowed the rest. |
| The check for one piece always admits its owner, and gives another member the same refusal as if there were no such piece. | That every route that shows a piece uses that check, and that lists keep members apart. |

These are checked as the server runs, and aren't proved: that whoever confirms a piece is signed in, that a piece is registered in its caller's name, the quotas, and that the closures' times are in order with an open eve before each. The proofs about jobs rest on that last check. That the studio keeps a manager is only tested.

The tests compare a piece's whole forecast, jobs and warnings with an hour-by-hour model, as the weather, wrapping, covers, visit and calendar change. They also cover a year of closures in every time zone, pieces that are registered late, rounds at every hour, crashes and disk faults, requests that race, half a simulated year of pots, terms with slow pots among ordinary ones, terms of weekly classes, and the built server with 40,000 pieces. slow/all_still_wrapped.sh, which the gate doesn't run, leaves nearly all of those wrapped. The drying figures in NOTES.md are rules of thumb, and haven't been measured on real clay.
