// Setting puzzles in a scene, by calling the server.
import time { Date }
import server/scenarios { TestClient }
import /share/matching { Matching }
import /share/starter_themes { starter_themes }
import ../desk { Booking, Recipe }
import ./accounts { editor }
import ./sample_themes { vet_theme }

// A scene starts on March 1, at about nine in the morning.
pub fn march(day: Int) -> Date { Date.of(2027, 3, day) else panic("not a day in March") }

// Unless a seed is given, each day has its own. On March 1, Ann has the cat at ten, Bo the dog at
// eleven, and Cy the fish at nine. That's not the answer in small_riddle.tests.
pub fn vet_recipe(day: Int, seed: Int? = none) -> Recipe {
  Recipe { date: march(day), theme: vet_theme, difficulty: :medium, seed: seed else day }
}

pub fn regatta_recipe(day: Int) -> Recipe { Recipe { ..vet_recipe(day), theme: starter_themes[2] } }

// Has Ed set the vet's puzzle for each of these days.
pub fn set_puzzles(days: [Int]) -> TestClient {
  ed = editor("ed")
  for day in days { ed.send(Server.desk.schedule(vet_recipe(day))) }
  ed
}

// The answer to the puzzles that `set_puzzles` sets.
pub fn vet_answer(ed: TestClient, day: Int = 1) -> Matching {
  ed.send(Server.desk.preview(vet_recipe(day))).answer
}

pub fn bookings(editor: TestClient) -> List<Booking> {
  editor.send(Server.desk.upcoming()).bookings
}
