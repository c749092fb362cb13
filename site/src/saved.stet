// What the browser remembers: this tab's match, and the player's results.
import json { Json }
import storage
import ./dictionary { Entry }
import ./fixture
import ./game { Move }
import ./report { Result }
import ./rivals { Rival }
import ./stage { Stage }

// A match is kept as its moves and is played again from them, so a save can't get round the rules.
pub data Match {
  code: Text = "",
  moves: List<Move> = [],
  coached: List<Int> = [],
  pending: Pending = Pending {},
}

Match is Json

// What has happened since the last move.
pub data Pending {
  has_played_on: Bool = false,  // Whether the player has ended the break that followed it.
  post: Entry? = none,
  typed: Text = "",
  seconds_used: Size = 0,
}

Pending is Json

pub fn Match.replay(self) -> Stage? {
  var resumed = try stage.resume(try fixture.from_code(@code), @moves)
  if @pending.has_played_on { resumed.play_on() }
  if @pending.post is some(post) { resumed.send_captain(post) }
  resumed
}

pub data Record { won: Size = 0, drawn: Size = 0, lost: Size = 0 }
Record is Json

// How often the match has been saved by another page in this tab. The browser's Back and Forward
// can bring this page back after that.
pub var outside_saves = 0

live kept_match =
  storage.slot("match", Match {}, area: :session, on.outside_change: @outside_saves += 1)

live records = storage.slot("records", Map<Text, Record>())

pub live last_match = @kept_match.value

pub fn keep(take latest: Match) { @kept_match.set(latest) }
pub fn forget_match() { keep(Match {}) }

pub fn record_against(rival: Rival) -> Record? { @records.value.get(rival.name) }

pub fn add_result(rival: Rival, result: Result) {
  @records.change(all => {
    edit record = all.get_or_insert(rival.name, Record {})
    match result {
      :won => record.won += 1
      :drawn => record.drawn += 1
      :lost => record.lost += 1
    }
  })
}
