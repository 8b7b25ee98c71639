// The routes for what affects every piece in the studio.
import json { Json }
import server/http { Request, Response }
import server/verbs { Verbs }
import ./access { Helper, Manager, Member }
import ./calendar { Calendar }
import ./drying { Weather }
import ./state { database }

pub fn add_routes(edit router: http.Router<Text>) {
  router.read("GET /weather", show_weather)
  router.write("PUT /weather", set_weather)
  router.read("GET /calendar", show_calendar)
  router.write("PATCH /calendar", revise_calendar)
}

data WeatherNow is Json { weather: Weather }

fn show_weather(_: Member) -> WeatherNow { WeatherNow { weather: database.state().air.weather } }

fn set_weather(helper: Helper, request: Request, new: WeatherNow) -> Response {
  database.write(request, helper.caller, (state, tx) => {
    state.set_weather(new.weather, tx.now)
    http.json_of(200, new)
  })
}

fn show_calendar(_: Member) -> Calendar { database.state().calendar }

// allow(mass-assignment): a manager may set all of the calendar.
fn revise_calendar(manager: Manager, request: Request, patch: http.Patch<Calendar>) -> Response {
  database.write(request, manager.caller, (state, _) => {
    state.calendar = patch.applied_to(state.calendar)
    http.json_of(200, state.calendar)
  })
}
