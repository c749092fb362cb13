import ./game { Game }
import ./pitch { Pitch }
import ./referee { Fixture }

var current = Game(Fixture { format: :full, rival: :pocket, seed: 1 })

view Page() {
  <main style.overflow="hidden"><Pitch turn={@current.turn}/></main>
}
