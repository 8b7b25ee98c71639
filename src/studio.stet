// The routes for what affects every piece in the studio.
import json { Json }
import server/http { Request, Response }
import server/verbs { Verbs }
import ./access { Helper, Member }
import ./drying { Weather }
import ./state { database }

pub fn add_routes(edit router: http.Router<Text>) {
  router.read("GET /weather", show_weather)
  router.write("PUT /weather", set_weather)
}

data WeatherNow is Json { weather: Weather }

fn show_weather(_: Member) -> WeatherNow { WeatherNow { weather: database.state().air.weather } }

fn set_weather(helper: Helper, request: Request, new: WeatherNow) -> Response {
  database.write(request, helper.caller, (state, tx) => {
    state.air = state.air.with_weather(new.weather, tx.now)
    http.json_of(200, new)
  })
}
