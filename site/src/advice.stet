// Tells the player what their word would do, before they kick it.
import ./aim { Aim }
import ./dictionary { Entry, word }
import ./field { Foul }
import ./letters
import ./squad
import ./turn { Turn, Verdict }
import ./vocabulary { Word }

pub type Tone = plain | good | goal | bad

pub data Advice { text: Text, tone: Tone = :plain }

// An unfinished word only counts as a mistake once the player has tried to kick it.
pub fn on_aim(turn: Turn, aim: Aim, has_tried: Bool) -> Advice {
  claim (result.tone == :goal) == (aim is :legal(_, :goal))
  claim (result.tone == :good) == (aim is :legal(_, :passed(_)) and not turn.is_closing_gale)

  // In a closing gale, every kick that doesn't score is shown as a mistake.
  claim if turn.is_closing_gale and aim is :legal(_, :passed(_) | :caught(_, _) | :own_goal) {
    result.tone == :bad
  }

  match aim {
    :blank => Advice {
      text: "Type a word with three of these letters, within {field.range.with_commas()} entries.",
    }
    :unfinished(_) if not has_tried => Advice { text: "Keep typing…" }
    :unfinished(_) | :unknown(_) => Advice { text: "That isn’t in this dictionary.", tone: :bad }
    :foul(target, foul) =>
      Advice { text: on_foul(turn.ball, target, foul), tone: :bad }.about(target)
    :legal(target, outcome) => on_verdict(turn, turn.verdict_on(outcome)).about(target)
  }
}

fn Advice.about(self, target: Word) -> Advice {
  if target is :entry(_) { return self }
  Advice { ..self, text: "Counts from “{word(target.place())}”. {@text}" }
}

fn on_foul(ball: Entry, target: Word, foul: Foul) -> Text {
  match foul {
    :same_entry => "The ball is already on “{word(ball)}”."
    :out_of_range => {
      excess = (target.place() - ball).abs() - field.range
      "“{target.text()}” is {excess.with_noun("entry", "entries")} out of range."
    }
    :too_few_letters => {
      count = letters.shared(word(ball), target.text()).size
      "“{target.text()}” shares {count.with_noun("letter", "letters")} with “{word(ball)}”, and needs 3."
    }
  }
}

fn on_verdict(turn: Turn, verdict: Verdict) -> Advice {
  match verdict {
    :short(entry) => {
      lacking = turn.goal.depth_of(entry) + 1
      Advice {
        text: "Falls {lacking.with_noun("entry", "entries")} short, on “{word(entry)}”.",
        tone: :bad,
      }
    }
    :open(entry) => {
      gain = (entry - turn.ball) * turn.goal.step
      way = if gain > 0 { "forward" } else { "back" }
      Advice {
        text: "Lands in the open on “{word(entry)}”, {gain.abs().with_commas()} {way}.",
        tone: :good,
      }
    }
    :guarded(entry, role) => Advice {
      text: "Lands on “{word(entry)}”, where {squad.name(turn.team.other(), role)} is waiting.",
      tone: :bad,
    }
    :goal => Advice { text: "That’s over the line. Shoot!", tone: :goal }
    :own_goal => Advice { text: "Careful! That blows into your own goal.", tone: :bad }
    :given_up => Advice { text: "" }
  }
}
