// Following the lists of pieces from one page to the next.
import server/scenarios { TestClient, move_clock }
import ./march { on_tuesday }
import ./scenes { add_piece, admit, bowl, claim_a1, send_report, wrapping_help, Studio }

with scenarios

// Returns the names on each page of a list, following `next` until it's null.
fn pages(reader: TestClient, list: Str) -> List<Text> {
  var found = List<Text>(), page = reader.get(list)
  loop {
    names = List.filled_by(page.int_at("items.size"), i => page.text_at("items.{i}.name"))
    found.push(names.join(" "))
    if page.json_at("next") == "null" { return found }
    page = reader.get("{list}&from={page.text_at("next")}")
  }
}

test "each list of pieces keeps its own order from page to page" {
  on_tuesday((Studio { meg, ann, hal }) => {
    bo = admit(meg, "bo", "member")
    [a, b, c, d] = [("A", ann), ("B", bo), ("C", ann), ("D", ann)].map(((name, owner)) => {
      path = add_piece(owner, bowl(wrapping_help, name: name, wrapping: "tight"))
      expect owner.post("{path}/trimmed", "").status() == 200
      move_clock(1m)
      path
    }) else panic("there are four")

    expect pages(ann, "/pieces?limit=2") == ["D C", "A"]
    expect pages(ann, "/warnings?limit=2") == ["A C", "D"]
    expect pages(hal, "/warnings?limit=3") == ["A B C", "D"]

    claim_a1(hal)
    for path in [c, a, d, b] {
      expect send_report(hal, path, "fully_dry").status() == 200
      move_clock(1m)
    }

    expect pages(hal, "/firing-list?limit=3") == ["C A D", "B"]
  })
}

test "a page has from 1 to 1,000 pieces" {
  on_tuesday((Studio { hal, .. }) => {
    for list in ["/pieces", "/warnings", "/firing-list"] {
      statuses = [0, 1, 1_000, 1_001].map(limit => hal.get("{list}?limit={limit}").status())
      expect statuses == [400, 200, 200, 400]
    }
  })
}
