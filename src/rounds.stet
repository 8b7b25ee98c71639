// The routes for a helper's round, which is the shelves that they hold.
import error
import json { Json }
import server/http { Request, Response }
import server/verbs { Verbs }
import ./access { Helper }
import ./estimate { Range }
import ./outlook { Outlook }
import ./paging { PageSize }
import ./piece { Piece, ShelfName }
import ./plan
import ./queue { JobList, JobView }
import ./state { database, Hold, Shelf, State }

pub fn add_routes(edit router: http.Router<Text>) {
  router.write("POST /round", claim_shelves)
  router.read("GET /round", show)
  router.write("DELETE /round", finish)
}

// After this long, the shelves of a helper who went home without finishing are free again.
const hold_time = 2h

data HeldShelf is Json { name: Text, until: Moment }
data Claimed is Json { shelves: List<HeldShelf> }

fn held_shelves(state: State, helper: Str, now: Moment) -> List<HeldShelf> {
  state.shelves.all().to_list().filter_map(((name, shelf)) => {
    hold = try shelf.hold_at(now)
    if hold.helper == helper { HeldShelf { name, until: hold.until } } else { none }
  })
}

type ShelfNames = List<ShelfName> where not it.is_empty(), "needs at least one shelf"
data Wanted is Json { shelves: ShelfNames }

// Adds all of these shelves to the helper's round, or none. One that they hold already is renewed.
fn claim_shelves(helper: Helper, request: Request, wanted: Wanted) -> Response {
  database.write(request, helper.caller, (state, tx) => {
    for name in wanted.shelves {
      shelf = state.shelves.get(name)
        else fail error.bad_request("there's no such shelf", code: "no_such_shelf")
      access.check_may_claim(access.writer_for(tx), shelf)
      state.shelves.put(name, Shelf {
        hold: Hold { helper: tx.user_id, until: tx.now + hold_time },
      })
    }

    http.json_of(200, Claimed { shelves: held_shelves(state, tx.user_id, tx.now) })
  })
}

data RoundView is Json { shelves: List<HeldShelf>, jobs: JobList }
data JobLimit is http.Query { limit: PageSize = 100 }

// A round looks ahead to the end of its hold, but not for covers. One that goes on or comes off
// early only makes a job to undo that.
fn is_in_round(job: JobView, shelf: HeldShelf, now: Moment) -> Bool {
  match job.task {
    :look | :trim => job.due < shelf.until
    :wrap | :unwrap => job.due <= now
  }
}

// A look that's reported too wet is in no round whose shelf was claimed by the time of that report.
pub proof fn too_wet_leaves_round(
  piece: Piece,
  similar: Range,
  outlook: Outlook,
  look: JobView,
  shelf: HeldShelf,
) {
  require piece.last_report is some(report)
    and report.finding is :too_wet
    and shelf.until <= report.at + hold_time
  claim if plan.plan_for(piece, similar, outlook) returns planned {
    every job in planned.jobs {
      if job.task is :look and look.task is :look and look.due == job.due {
        not is_in_round(look, shelf, outlook.now)
      }
    }
  }
}

fn show(helper: Helper, request: Request, wanted: JobLimit) -> RoundView {
  (people, now) = (database.members(), Clock.now())
  database.read(request, state => {
    (shelves, outlook) = (held_shelves(state, helper.caller.id, now), state.outlook(now))
    jobs = shelves.flat_map(shelf => {
      queue.jobs_on(shelf.name, state, outlook, people).filter(job => is_in_round(job, shelf, now))
    })

    RoundView { shelves, jobs: queue.most_urgent(jobs, wanted.limit) }
  })
}

fn finish(helper: Helper, request: Request) -> Response {
  database.write(request, helper.caller, (state, tx) => {
    state.end_holds(tx.user_id)
    http.empty(204)
  })
}
