# Not Dry Enough Yet

A clay pot has to be trimmed while it's partly dry, and fired only once it's fully dry. This HTTP service helps a pottery studio to catch those moments.

Members register their pots, and say whether they want help with trimming or wrapping. Helpers go round the shelves, and report each pot as too wet, just right or too dry. From those reports the service learns when that pot and similar ones will be ready. It schedules the next look, asks for pots to be wrapped before closed days or until their owners are back, and lists the ones that are ready to fire.

One server is one studio. Anyone may sign up, but can do nothing until a manager makes them a member. Jobs and warnings are shown when they're asked for, and nothing is mailed or pushed.

## Running it

Build the server and start it. The two settings add the studio's first manager.

    stet build
    MANAGER_NAME=meg MANAGER_PASSWORD='a long password' tmp/main

It serves http://127.0.0.1:8080, and keeps its data in data/. You can change those with `HOST`, `PORT` and `DATA`. If every manager is locked out, start it with a new `MANAGER_NAME` to add another.

## From the wheel to the kiln

The examples need bash, curl, jq and GNU date, and follow on from each other. In another shell, log in as Meg, and define `api` to send requests as her. A manager may do all that members and helpers do, so she plays every part.

    url=127.0.0.1:8080
    token=$(curl -s $url/login --json '{"name":"meg","password":"a long password"}' | jq -r .token)
    api() { curl -s -H "Authorization: Bearer $token" -X "$1" "$url$2" ${3:+--json "$3"}; }

Add a shelf, and register a 6 mm bowl that was thrown a day ago. Its owner wants helpers to trim and wrap it.

    api POST /shelves '{"name":"a1"}' | jq .name    # "a1"
    id=$(api POST /pieces '{"name":"bowl","shelf":"a1","thickness_mm":6,"hours_old":24,
      "help":{"trimming":true,"wrapping":true}}' | jq -r .id)

A helper starts a round by claiming the shelf. The bowl may be ready by now, so the round's one job is to look at it.

    api POST /round '{"shelves":["a1"]}' | jq '.shelves[].name'    # "a1"
    api GET /round | jq '.jobs.items[].task'                       # "look"

She finds it too wet. That puts the look off, so her round is empty.

    api POST /pieces/$id/reports '{"finding":"too_wet"}' | jq .postponements    # 1
    api GET /round | jq .jobs.total                                             # 0

Suppose that the next look finds it just right. The job is then to trim it, and she records that she has.

    api POST /pieces/$id/reports '{"finding":"just_right"}' | jq '.jobs[].task'    # "trim"
    api POST /pieces/$id/trimmed | jq .stage                                       # "trimmed"

Days later, she confirms that it's fully dry. Only that puts it on the firing list, where it stays until it's fired.

    api POST /pieces/$id/reports '{"finding":"fully_dry"}' | jq .stage    # "ready_to_fire"
    api GET /firing-list | jq '.items[].name'                             # "bowl"
    api POST /pieces/$id/fired | jq .stage                                # "fired"

## Closed days, and keeping a pot until you're back

A manager says when the studio is closed. From then on, a pot that may get too dry on those days has a wrapping job or a warning. Helpers put a temporary *cover* on it, and get another job to take that off.

    api PATCH /calendar '{"time_zone":"Europe/London","closed_weekdays":["sunday","monday"]}' | jq .

A member who trims her own work gives the day of her next class as the pot's `visit`. This mug won't last until then in the open, so it has a wrapping job as well as a look.

    id=$(api POST /pieces '{"name":"mug","shelf":"a1","thickness_mm":6,"help":{"wrapping":true},
      "visit":"'$(date -d 'next tuesday + 7 days' +%F)'"}' | jq -r .id)
    api GET /pieces/$id | jq -c '[.jobs[].task]'    # ["look","wrap"]

She can move the visit if her plans change. Trimming the pot ends it.

    api PUT /pieces/$id/visit '{"day":"'$(date -d 'next wednesday' +%F)'"}' | jq .kept_until
    api POST /pieces/$id/trimmed | jq .visit    # null

Until the day of her visit ends, nobody else can trim the pot, and helpers leave its cover on while it's needed. If she doesn't come, it gets the warning `visit_missed`. Helpers then trim it if she asked for that, and otherwise it's kept for one more week.

The service only asks for the wrapping, normally eight hours before a cover would be too late. If nobody comes in that time, or a cover won't be enough, the pot gets the warning `may_not_keep`. An owner who wants no wrapping help sets its `wrapping` to `tight` herself.

The day that counts for a visit is the first open day from then on, by the current calendar. So managers should take care when they edit past days. Closing one can make a missed visit count again, and removing a holiday that has begun can make a visit missed at once.

## Taking the plastic off

A trimmed pot whose `wrapping` is `tight` dries at a tenth of the usual speed. So it has the warning `still_wrapped`, and if its owner wants wrapping help, helpers get a job to unwrap it.

    id=$(api POST /pieces '{"name":"jug","shelf":"a1","thickness_mm":6,"help":{"wrapping":true},
      "wrapping":"tight","hours_old":200}' | jq -r .id)
    api POST /pieces/$id/trimmed | jq '.warnings[].reason'    # "still_wrapped"
    api POST /pieces/$id/unwrapped | jq .wrapping             # "open"

Without wrapping help you get only the warning, and nobody else can unwrap it. If you want a trimmed pot to dry slowly, choose `loose`, which is left alone.

## The API

The roles are `applicant`, `member`, `helper` and `manager`, and each may do what those before it may. A *holder* is the helper whose round has the piece's shelf.

| Route | Who | What |
|-|-|-|
| `POST /join`, `POST /login` | anyone | Takes `name` and `password`, and gives a bearer `token`. A newcomer is an applicant |
| `GET /me`, `DELETE /me`, `POST /logout` | signed in | Deleting takes the `password`, and removes your pieces and holds too. A manager has to be demoted first |
| `PUT /me/password` | signed in | Takes `password` and `new_password`. Gives a new `token`, and ends your earlier sessions |
| `GET /people`, `PUT /people/:id/role` | manager | Takes `role`. Someone who's demoted below helper loses their holds |
| `PUT /people/:id/password` | manager | Takes `password`, and ends that person's sessions. A manager's account gets 409 `is_manager` |
| `DELETE /people/:id` | manager | Removes an applicant, as if they'd left. Anyone else gets 409 `not_applicant` |
| `GET /shelves`, `/weather`, `/calendar` | member | |
| `POST /shelves`, `DELETE /shelves/:name` | manager | Takes `name` |
| `DELETE /shelves/:name/hold` | manager | Frees that shelf, whoever holds it |
| `PUT /weather` | helper | `weather` is `humid`, `normal` or `dry` |
| `PATCH /calendar` | manager | `time_zone`, `closed_weekdays`, and `holidays` as `[{"first":"2027-12-24","last":"2028-01-02"}]` |
| `POST /pieces` | member | `name`, `shelf`, `thickness_mm` and `help`. Optionally `hours_old`, `clay` (`stoneware`, `earthenware`, `porcelain`), `wrapping` (`open`, `loose`, `tight`) and `visit` |
| `GET /pieces` | member | Your own, newest first |
| `GET /pieces/:id` | owner, helper | With its `stage`, `visit`, `kept_until`, `forecast`, `jobs`, `warnings`, `postponements` and `failures` |
| `PATCH /pieces/:id` | owner | `name`, `shelf`, `wrapping`, `help` |
| `PUT /pieces/:id/visit`, `DELETE /pieces/:id/visit` | owner | Takes the `day` on which you'll trim it, from today to 28 days ahead. A closed day gets 409 `studio_closed`, and a trimmed piece 409 `wrong_stage` |
| `DELETE /pieces/:id` | owner, manager | |
| `POST /round`, `GET /round`, `DELETE /round` | helper | Claims `shelves` for two hours, lists the jobs due on them by then, and frees them. Wrapping and unwrapping are listed only once they're due |
| `GET /jobs` | helper | The soonest jobs in the studio, or on one `?shelf=` |
| `POST /pieces/:id/reports` | owner, holder | `finding` is `too_wet`, `just_right`, `too_dry` or `fully_dry` |
| `POST /pieces/:id/trimmed`, `/wrapped`, `/unwrapped` | owner, holder | Records that work. Unwrapping takes off a temporary cover, or sets a trimmed piece's `tight` wrapping to `open`, which a holder may do only if its owner wants wrapping help. Anything else gets 409 `not_wrapped` |
| `GET /warnings` | member | Your pieces that have a warning, or for a helper, everyone's |
| `GET /firing-list`, `POST /pieces/:id/fired` | helper | In the order that they were confirmed |

Setting passwords trusts managers with members' accounts: a manager who sets one can log in as that person. A new password follows the rules for joining, so it has at least 8 characters, and isn't a common one or the account's name.

Long lists take `?limit=`, and those with a `next` take it as `?from=`. A write that repeats an `Idempotency-Key` header is done once. An error is `{"error":code,"message":text}`.

A piece's `stage` goes from `wet` to `ready_to_trim` (or `too_dry_to_trim`), `trimmed`, `ready_to_fire` and `fired`. A job's `task` is `look`, `trim`, `wrap` or `unwrap`. A look at a trimmed piece asks whether it's `too_wet` or `fully_dry`. A warning's `reason` is `yours_to_trim`, `too_dry_to_trim` or `still_wrapped`, or for a visit, `may_not_keep` or `visit_missed`, or for a closure, `wrap_it_yourself`, `wrapping_may_not_hold` or `studio_already_closed`.

NOTES.md has the exact rules for drying, learning, closures, visits and covers.

## Known limits

- Weather that's entered while the machine's clock is ahead spoils forecasts until the clock catches up, and reports that are made meanwhile teach the wrong thing.
- The service doesn't know the opening hours, so a job can fall due at night, and keeping a pot needs frequent rounds.
- A dampened pot that's reported too wet is expected to last as long again, and may get no wrapping job or warning.
- A pot that's registered with an age counts as always having had its present wrapping. If you've just wrapped it, register it as it was, and then change its `wrapping`.
- A mistaken `/trimmed` can't be undone. An owner can overrule a helper on whether her pot is fully dry, and a helper can bring back a too-dry pot by reporting it just right.
- Each too-dry report makes similar pots' earliest time to be ready sooner, even if it's repeated on the same pot.
- A cover stays on for the two hours before a visit's wrapping job, but not before a closure's. So a pot that's unwrapped late on Friday may be due for the weekend's wrapping at midnight, though helpers then have all of Saturday.
- After a run of too-dry reports, slow pots don't teach the studio to look later until helpers have found 20 other similar pots just right.

## What's proved, and what's only tested

The compiler proves the rules below for every input. It takes the library's code for storage and accounts on trust.

- **Firing.** A pot becomes ready to fire only when the caller reports it fully dry.
- **Too-wet reports.** One counts as a postponement and never as a failure, and the pot's next look is at least two hours later.
- **Closed days.** No job is due in the past, or on a closed day of the coming year. A pot that's forecast to get too dry on such days has a wrapping job or a warning, for the first closure that threatens it.
- **Visits.** While a pot is kept, only its owner can trim it, and only she can change the visit. If it's forecast not to last, even with the cover that it has or is due to get, she's warned. That doesn't prove that it will keep, which takes a helper who comes in time.
- **Covers.** A covered pot has an unwrapping job, which waits while a closure or a visit needs the cover. A helper who wraps or unwraps a pot when asked isn't at once asked to undo that, though a new report can change what's asked. For a kept pot, the proof assumes that times are in whole milliseconds, which is tested.
- **Plastic.** A trimmed pot that's still wrapped tight has a warning. Changing a pot's wrapping never changes its stage, or how much it has dried.
- **Learning.** A report that agrees with what's known never widens an estimate, and only a helper changes what's expected of other pots. Slow pots move the earliest time to be ready only within the two limits in NOTES.md. A pot that has come back from being too dry teaches nothing more.
- **Permissions.** Another member can't change or remove your pot. A helper trims it or covers it only if you asked, and only while holding its shelf. Nobody can take a shelf that someone else holds, and only a manager can end that hold for them.
- **Accounts.** Deleting your account takes your password. Only a manager can set a password without the old one, or remove someone else's account.

These things are only tested:

- The proofs go by a pot's forecast and by the list of closures. Working those out is tested, against an hour-by-hour model and in every time zone. The figures for drying are rules of thumb that haven't been measured on real clay.
- The proofs about jobs and warnings are about one pot's plan. It's tested that the routes show them, that the rounds and lists, including the firing list, have the right pots, and that members can't see each other's.
- It's tested that a run of slow pots teaches the studio to look later, and that few pots are lost in a simulated term.
- It's tested that people can do what they're allowed to, that holds end on time, that only a manager changes roles, and that the studio keeps a manager.
- The server is tested with crashes, disk faults and requests that race, and with 40,000 pots.

The server also checks a few rules as it runs, which aren't proved: the quotas, that a pot is registered in its caller's name, that whoever confirms it is signed in, and that the closures are in order.

To run the proofs and the tests, use `stet prove --thorough` and `stet test --thorough --scripts`. Those leave out slow/all_still_wrapped.sh, which has nearly all of the 40,000 pots left wrapped.

## Finding your way in the code

src/main.stet lists the modules that have routes. They ask access.stet who may do what, and save to state.stet, whose rules are in the four rules_*.stet files. plan.stet works out a pot's forecast, jobs and warnings, with covers.stet deciding its covers, and plan_claims.stet says what's proved of the result. estimate.stet does the learning. Tests are in the .tests files beside them, and share the helpers in scenes.tests, march.tests and moments.tests.
