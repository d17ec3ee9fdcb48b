// Data that an earlier version saved.
//
// Commit 673c598 wrote earlier_data/ in a scene on March 1, so it's the store's own files. In them:
// - the editor Ed has set "Dinner" for March 2, worded "can't eat _", and that theme is alone in
//   the rotation;
// - he has set the vet's puzzle for March 10 and 11, both with the seed 1;
// - ed.smith@example.com is "Ed Smith", and moc.elpmaxe@htims.de is that, a space and U+202E.
import ../main { play_in }

const state_0: [u8] = embed "earlier_data/state.0"
const state_1: [u8] = embed "earlier_data/state.1"

pub fn play_on_earlier_data(scene: fn()) {
  play_in("UTC0", files: [("data/state.0", state_0), ("data/state.1", state_1)], scene)
}
