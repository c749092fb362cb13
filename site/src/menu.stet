// The first screen, which explains the game and starts a match.
import ./aim
import ./ask
import ./dictionary
import ./fixture { Fixture }
import ./game { Game }
import ./rivals { Rival }
import ./saved
import ./schedule { Format }
import ./session
import ./stadium { Stadium }

// The steps below describe this turn, in which "mingle" is kicked to "pencil".
const example = Game(Fixture { format: :full, rival: :pocket, seed: 1 }).turn

var rival = Rival.pocket

table describe(rival: Rival) -> Str {
  :pocket     => "Few words, and wide gaps."
  :concise    => "Quicker and tighter."
  :unabridged => "They know every word."
}

pub view Menu() {
  <header class="entry">
    <h1>"The Dictionary Goalkeeper"</h1>
    <p>
      <i>"noun."</i>
      " Soccer on a field of {dictionary.size.with_commas()} words, with one goal at A and the other at Z."
    </p>
  </header>
  <Stadium
    turn={example}
    aim={aim.assess(example, "pencil")}
    kicked={none}
    progress={0.0}
  ></Stadium>
  <div class="lobby">
    <Steps/>
    <div class="choices">
      <Challenge/>
      <Rivals/>
      <div class="row">
        for format in Format.all {
          <button
            class.primary={format == :full}
            on.click={ask.to_start(session.draw_fixture(format, @rival))}
          >
            {format.title}
          </button>
        }
      </div>
    </div>
  </div>
}

view Steps() {
  <ol>
    <li>
      <b>"Kick by typing."</b>
      " Your word must be in range, and share three letters with the ball’s: "
      <i>"mingle"</i> " to " <i>"pencil"</i> "."
    </li>
    <li>
      <b>"Mind the wind."</b> " It carries the ball exactly as far as it says: 560 entries on, to "
      <i>"prolong"</i> "."
    </li>
    <li>
      <b>"Land between the defenders,"</b>
      " or blow it over the line. With a gale and the right word, even your keeper can score."
    </li>
  </ol>
}

view Rivals() {
  <div class="rivals" role="radiogroup" aria-label="Opponents">
    for choice in Rival.all {
      <label class="rival" class.chosen={choice == @rival}>
        <input
          class="sr-only"
          type="radio"
          name="rival"
          aria-label={choice.title}
          checked={choice == @rival}
          on.change={@rival = choice}
        />
        <b>{choice.title}</b>
        <small>{describe(choice)}</small>
        <small>
          if choice.seconds is some(seconds) {
            "{seconds} seconds a kick."
          } else {
            "Take your time."
          }
        </small>
        if saved.record_against(choice) is some(record) {
          <small class="record">"Won {record.won}, drew {record.drawn}, lost {record.lost}"</small>
        }
      </label>
    }
  </div>
}

view Challenge() {
  if session.challenge is some(offered) {
    <p class="challenge">
      "You’ve been challenged: {offered.format.title.lower_ascii()} against {offered.rival.title}."
      <button class="primary" autofocus on.click={ask.to_start(offered)}>"Accept"</button>
    </p>
  }
}
