// The routes that list jobs and warnings across pieces.
import json { Json }
import server/http { Request }
import server/members { Members }
import server/verbs { Verbs }
import ./access { Helper, Member }
import ./job { Task }
import ./outlook { Outlook }
import ./paging { Page, PageSize, Paging }
import ./piece { ShelfName }
import ./state { database, State }
import ./views { name_of, page_of_pieces, PieceView }

pub fn add_routes(edit router: http.Router<Text>) {
  router.read("GET /jobs", list_jobs)
  router.read("GET /warnings", list_warnings)
}

pub data JobView {
  task: Task,
  due: Moment,
  deadline: Moment?,
  shelf: Text,
  piece: Text,
  name: Text,
  owner: Text?,
}

pub JobView is Json { writes_null = true }

pub fn jobs_on(shelf: Str, state: State, outlook: Outlook, people: Members) -> List<JobView> {
  var jobs = List<JobView>()
  for row in state.pieces.all_with_key(it => it.shelf, shelf) {
    piece = row.value()
    for job in state.plan(piece, outlook).jobs {
      jobs.push(JobView {
        task: job.task,
        due: job.due,
        deadline: job.deadline,
        shelf,
        piece: row.key(),
        name: piece.details.name,
        owner: name_of(piece.owner, people),
      })
    }
  }

  jobs
}

// The first of some jobs, and how many there are in all.
pub data JobList is Json { items: List<JobView>, total: Int }

// Of jobs that are due together, as all overdue ones are, the nearest deadline comes first.
pub fn most_urgent(take jobs: List<JobView>, limit: PageSize) -> JobList {
  total = jobs.size
  jobs.sort_by(job => (job.due, job.deadline is none, job.deadline else job.due))
  jobs.truncate(limit)
  JobList { items: jobs, total }
}

data JobSearch is http.Query { shelf: ShelfName?, limit: PageSize = 100 }

fn list_jobs(_: Helper, request: Request, search: JobSearch) -> JobList {
  (people, now) = (database.members(), Clock.now())
  database.read(request, state => {
    outlook = state.outlook(now)
    shelves =
      state.shelves.all().keys().filter(name => search.shelf is none or search.shelf == name)
    most_urgent(shelves.flat_map(name => jobs_on(name, state, outlook, people)), search.limit)
  })
}

fn has_warning(view: PieceView) -> Bool { not view.warnings.is_empty() }

// A member gets their own pieces that have a warning, and a helper gets everyone's.
fn list_warnings(member: Member, request: Request, paging: Paging) -> Page<PieceView> {
  (people, now) = (database.members(), Clock.now())
  database.read(request, state => {
    viewer = access.viewer_for(member.caller, now)
    if viewer.is_helper() {
      return page_of_pieces(state.pieces.all(), paging, state, now, people, has_warning)
    }

    own = state.pieces.all_with_key(it => it.owner, viewer.id)
    page_of_pieces(own, paging, state, now, people, has_warning)
  })
}
