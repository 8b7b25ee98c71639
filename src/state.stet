// The stored data, and the rules that every change to it follows.
import server/saved_state { Tx }
import server/store
import ./drying { Air }

const shelf_letters = ascii_set("abcdefghijklmnopqrstuvwxyz0123456789-")

// A name has one spelling, and can go in a path as it is.
pub type ShelfName = Text
  where 1 <= it.size <= 40 and it.bytes.all(letter => shelf_letters.has(letter)),
    "must be 1 to 40 lower-case letters, digits or hyphens"

pub data Shelf {}

pub type State { pub air: Air = Air {}, pub shelves: store.Table<Text, Shelf> = store.Table() }

pub State is store.Tables

pub const database = saved_state.Database<State>.new()

pub State is saved_state.Stored {
  keeps_members = true

  // This runs after every change, whichever route made it. If a rule is broken, nothing is saved.
  fn rules(before: State, after: State, edit tx: Tx) {
    State { air: _, shelves } = after  // A new table won't compile until it's listed here.

    tx.guard_rule(
      "a studio has at most 200 shelves",
      shelves.size() <= max(200, before.shelves.size()),
      message: "The studio has too many shelves.",
    )
  }
}
