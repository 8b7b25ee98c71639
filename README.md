# Not Dry Enough Yet

A pottery studio's queue, as an HTTP service. Members register pieces and the help they want. Helpers claim rounds of shelves and report too wet, just right or too dry. The service learns from that when each piece and similar ones will be ready, schedules the next look, adds wrapping jobs before closed days, and lists the pieces that are ready to fire.

## Running it

    stet build
    MANAGER_NAME=meg MANAGER_PASSWORD='a long password' tmp/main

That adds the first manager and serves http://127.0.0.1:8080, with its data in data/. `HOST`, `PORT` and `DATA` change those. In another shell, with curl and jq:

    url=127.0.0.1:8080
    token=$(curl -s $url/login --json '{"name":"meg","password":"a long password"}' | jq -r .token)
    api() { curl -s -H "Authorization: Bearer $token" -X "$1" "$url$2" ${3:+--json "$3"} | jq .; }

    api PATCH /calendar '{"time_zone":"Europe/London","closed_weekdays":["sunday","monday"]}'
    api POST /shelves '{"name":"a1"}'
    id=$(api POST /pieces '{"name":"bowl","shelf":"a1","thickness_mm":6,"hours_old":24,
      "help":{"trimming":true,"wrapping":true}}' | jq -r .id)

    api POST /round '{"shelves":["a1"]}'
    api GET /round
    api POST /pieces/$id/reports '{"finding":"too_wet"}'
    api POST /pieces/$id/reports '{"finding":"just_right"}'
    api POST /pieces/$id/trimmed
    api POST /pieces/$id/reports '{"finding":"fully_dry"}'
    api GET /firing-list

## The API

The roles are `applicant`, `member`, `helper` and `manager`, and each may do what those before it may. A *holder* is the helper whose round has the piece's shelf.

| Route | Who | What |
|-|-|-|
| `POST /join`, `POST /login` | anyone | Takes `name` and `password`, and gives a bearer `token`. A newcomer is an applicant |
| `GET /me`, `DELETE /me`, `POST /logout` | signed in | Deleting takes the `password`, and removes your pieces too |
| `GET /people`, `PUT /people/:id/role` | manager | Takes `role` |
| `GET /shelves`, `/weather`, `/calendar` | member | |
| `POST /shelves`, `DELETE /shelves/:name` | manager | Takes `name` |
| `PUT /weather` | helper | `weather` is `humid`, `normal` or `dry` |
| `PATCH /calendar` | manager | `time_zone`, `closed_weekdays`, and `holidays` as `[{"first":"2027-12-24","last":"2028-01-02"}]` |
| `POST /pieces` | member | `name`, `shelf`, `thickness_mm` and `help`. Optionally `hours_old`, `clay` (`stoneware`, `earthenware`, `porcelain`) and `wrapping` (`open`, `loose`, `tight`) |
| `GET /pieces` | member | Your own, newest first |
| `GET /pieces/:id` | owner, helper | With its `stage`, `forecast`, `jobs`, `warnings`, `postponements` and `failures` |
| `PATCH /pieces/:id` | owner | `name`, `shelf`, `wrapping`, `help` |
| `DELETE /pieces/:id` | owner, manager | |
| `POST /round`, `GET /round`, `DELETE /round` | helper | Claims `shelves` for two hours, lists the jobs due on them by then, and frees them |
| `GET /jobs` | helper | The soonest jobs in the studio, or on one `?shelf=` |
| `POST /pieces/:id/reports` | owner, holder | `finding` is `too_wet`, `just_right`, `too_dry` or `fully_dry` |
| `POST /pieces/:id/trimmed`, `/wrapped`, `/unwrapped` | owner, holder | Records that work |
| `GET /warnings` | member | Your pieces that have a warning, or for a helper, everyone's |
| `GET /firing-list`, `POST /pieces/:id/fired` | helper | In the order that they were confirmed |

Long lists take `?limit=`, and those with a `next` take it as `?from=`. A write that repeats an `Idempotency-Key` header is done once. An error is `{"error":code,"message":text}`.

A piece's `stage` goes from `wet` to `ready_to_trim` (or `too_dry_to_trim`), `trimmed`, `ready_to_fire` and `fired`. A job's `task` is `look`, `trim`, `wrap` or `unwrap`. A look at a trimmed piece asks whether it's `too_wet` or `fully_dry`. A warning's `reason` is `yours_to_trim` or `too_dry_to_trim`, or for a closure, `wrap_it_yourself`, `wrapping_may_not_hold` or `studio_already_closed`.

## What's proved, and what isn't

| Proved | Only tested |
|-|-|
| No route makes a piece ready to fire, except by recording the caller's "fully dry" for it. | That the list shows just those pieces. That the caller is signed in is checked on every change. |
| A too-wet report on an unfired piece counts as a postponement, never as a failure. The piece keeps a look, at least an hour after the report. | Turning an amount of drying into the time of that look. |
| If a piece's forecast of getting too dry overlaps a closure, it has a wrapping job that can still be done before then, or a warning about a closure. | The forecast's times, and turning the calendar into closures. |
| While a piece's reports agree with each other and with similar pieces, each cuts its range down to what they all allow, and doesn't widen the range for similar pieces. One that contradicts that range stretches it by about a quarter at most. | Which pieces are similar, and that the route passes each report on. |
| No route moves the earliest that similar pieces are expected to be ready past the soonest that's recorded for any recent one. | Keeping that record: which 20 pieces are recent, and when each may have been ready. |
| One piece's reports never move that earliest past one and a half times what it was before the first of them. | That this figure stays with the piece between reports, and is taken afresh for firing. |
| A report that agrees with the range for similar pieces moves its earliest at least halfway to what it shows, or as far as the limit that it's given, unless halfway would leave too narrow a range. | That the limit is no tighter than those two, and so that a studio with slow clay learns to look later. |
| While a helper holds a shelf, nobody else's request changes that. | That holds are granted, and end on time. |
| The check for one piece refuses other members, and refuses trimming or wrapping that its owner didn't ask for. No such job is listed. | That every route uses that check, and that lists keep members apart. |

Tests also cover crashes and disk faults, requests that race, half a simulated year of pots, terms with slow pots among ordinary ones, and the built server with 40,000 pieces. The drying figures in NOTES.md are rules of thumb, and haven't been measured on real clay.
