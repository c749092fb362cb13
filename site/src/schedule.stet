// The shape of a match, which is measured in kicks.
import ./field { End }
import ./turn { Team }

// After the open play, the keepers take turns to kick in a gale.
pub table Format | title: Str      | open_kicks: Int | gale_kicks: Int | first_in_gale: Team {
  full           | "Full match"    | 30              | 2               | :away
  shootout       | "Gale shootout" | 0               | 10              | :home
}

// `closing_gales` is stoppage time, or the whole of a shootout. Each of its turns says so, in
// `Turn.is_closing_gale`.
pub type Period = first_half | second_half | closing_gales | over

const minutes_a_kick = 3

pub fn Format.length(self) -> Int { @open_kicks + @gale_kicks }

pub fn Format.period(self, kicks: Size) -> Period {
  // A full match has two halves of fifteen kicks and two gales, and a shootout has ten gales.
  claim (result == :first_half) == (self == :full and kicks < 15)
  claim (result == :second_half) == (self == :full and 15 <= kicks < 30)
  claim (result == :over) == (kicks >= if self == :full { 32 } else { 10 })

  if kicks < @open_kicks / 2 { return :first_half }
  if kicks < @open_kicks { return :second_half }
  if kicks < @length() { :closing_gales } else { :over }
}

// The teams change ends at half time.
pub fn Format.goal_for(self, team: Team, kicks: Size) -> End {
  spec is_after_half_time = self == :full and kicks >= 15
  claim if team == :home {
    result == if is_after_half_time { End.a } else { End.z }
  }

  claim if team == :away {
    result == if is_after_half_time { End.z } else { End.a }
  }

  have_changed_ends = @open_kicks > 0 and kicks >= @open_kicks / 2
  if (team == :home) != have_changed_ends { :z } else { :a }
}

pub fn Format.gale_kicker(self, kicks: Size) -> Team {
  // The keepers take turns. The player has a full match's last kick, and a shootout's first.
  claim (result == :home) == (kicks % 2 == if self == :full { 1 } else { 0 })

  if (kicks - @open_kicks) % 2 == 0 { @first_in_gale } else { @first_in_gale.other() }
}

// The time of the kick that follows `kicks` others, as a scoreboard would show it.
pub fn Format.clock(self, kicks: Size) -> Text {
  if self == :shootout { return "Round {kicks / 2 + 1}" }
  if kicks < @open_kicks {
    "{(kicks + 1) * minutes_a_kick}′"
  } else {
    "90+{kicks - @open_kicks + 1}′"
  }
}
