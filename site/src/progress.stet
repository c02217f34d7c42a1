// What's saved in the browser.
import json { Json }
import ./rules/moves { Move }

// Both of these are filed under a grove's name.
pub data Progress { played: Map<Text, List<Move>> = Map(), fewest_tiles: Map<Text, Int> = Map() }
pub Progress is Json

pub fn from_text(text: Str) -> Progress? { json.try_decode<Progress>(text) }
