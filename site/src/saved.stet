// What the browser remembers: this tab's match, and the player's results.
import json { Json }
import storage
import ./fixture
import ./game { Move }
import ./report { Result }
import ./rivals { Rival }
import ./stage { Stage }

// A match is kept as its moves and is played again from them, so a save can't get round the rules.
pub data Match { code: Text = "", moves: List<Move> = [], coached: List<Int> = [] }
Match is Json

pub fn Match.replay(self) -> Stage? { stage.resume(try fixture.from_code(@code), @moves) }

pub data Record { won: Size = 0, drawn: Size = 0, lost: Size = 0 }
Record is Json

live kept_match = storage.slot("match", Match {}, area: :session)
live records = storage.slot("records", Map<Text, Record>())

pub live last_match = @kept_match.value

pub fn keep(take latest: Match) { @kept_match.set(latest) }

pub fn record_against(rival: Rival) -> Record? { @records.value.get(rival.name) }

pub fn add_result(rival: Rival, result: Result) {
  @records.change(all => {
    edit record = all.get_or_insert(rival.name, Record {})
    match result {
      :won => record.won += 1
      :drawn => record.drawn += 1
      :lost => record.lost += 1
    }
  })
}
