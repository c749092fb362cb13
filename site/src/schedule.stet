// The shape of a match, which is measured in kicks.
import ./field { End }
import ./turn { Team }

// After the open play, the keepers take turns to kick in a gale.
pub table Format | title: Str      | open_kicks: Int | gale_kicks: Int | first_in_gale: Team {
  full           | "Full match"    | 30              | 2               | :away
  shootout       | "Gale shootout" | 0               | 10              | :home
}

pub type Period = first_half | second_half | gale | over

const minutes_a_kick = 3

pub fn Format.length(self) -> Int { @open_kicks + @gale_kicks }

pub fn Format.period(self, kicks: Size) -> Period {
  if kicks < @open_kicks / 2 { return :first_half }
  if kicks < @open_kicks { return :second_half }
  if kicks < @length() { :gale } else { :over }
}

// The teams change ends at half time.
pub fn Format.goal_for(self, team: Team, kicks: Size) -> End {
  have_changed_ends = @open_kicks > 0 and kicks >= @open_kicks / 2
  if (team == :home) != have_changed_ends { :z } else { :a }
}

pub fn Format.gale_kicker(self, kicks: Size) -> Team {
  if (kicks - @open_kicks) % 2 == 0 { @first_in_gale } else { @first_in_gale.other() }
}

// The time of the kick that follows `kicks` others, as a scoreboard would show it.
pub fn Format.clock(self, kicks: Size) -> Text {
  if self == :shootout { return "Round {kicks / 2 + 1}" }
  if kicks < @open_kicks {
    "{(kicks + 1) * minutes_a_kick}′"
  } else {
    "90+{kicks - @open_kicks + 1}′"
  }
}
