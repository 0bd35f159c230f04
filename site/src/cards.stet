// The cards that lie over the room when play has stopped.
import ./commands
import ./controls
import ./doors
import ./here
import ./play
import ./room_buttons { RoomButtons }
import ./rules/game { Finish }
import ./rules/records { beats }
import ./rules/room { room_width }
import ./words { best_text, clock_text }

pub view Cards() {
  if controls.is_paused {
    <section class="notice" aria-label="Paused">
      <h2>"Paws"</h2>
      <p>"Move or jump to carry on."</p>
      <footer><button class="primary" on.click={controls.resume()}>"Resume"</button></footer>
    </section>
  } else if play.game.finish is some(finish) {
    <FinishCard finish={finish}/>
  }
}

table verdict(foam: Size) -> Str {
  0       => "Not a hair out of place"
  1..=9   => "She meant to do that"
  10..=19 => "Lightly packed"
  else    => "Ready for shipping"
}

table news_text(is_fastest: Bool, is_roundest: Bool) -> Str? {
  true  | true  => "New fastest and roundest!"
  true  | false => "New fastest!"
  false | true  => "New roundest!"
  false | false => none
}

view FinishCard(finish: Finish) {
  wardrobe = play.game.scene.room.wardrobe

  <section
    class="notice finish"
    class.on-right={wardrobe.middle() < room_width / 2.0}
    class.beside={here.place is not :house(_)}
    role="alert"
  >
    <h2>{verdict(finish.foam)}</h2>
    <p id="result">
      "On the wardrobe in {clock_text(finish.ticks)}, wearing {finish.foam.with_noun("piece")} of foam."
    </p>
    if here.time_to_beat is some(ticks) {
      <p id="challenge">
        if beats(finish, ticks) {
          "You beat the time of {clock_text(ticks)}!"
        } else {
          "The time of {clock_text(ticks)} wasn't beaten."
        }
      </p>
    }
    if here.best is some(best) {
      <p id="best" class="muted">{best_text(best)}</p>
    }
    if news_text(here.news.is_fastest, here.news.is_roundest) is some(text) {
      <p id="news">{text}</p>
    }
    if here.place == :house(:attic) { <p>"That was the last wardrobe. The van can wait."</p> }
    <footer>
      if here.place is :house(level) {
        <button on.click={doors.restart()}>"Play again"</button>
        if level.next() is some(next) {
          <button class="primary" autofocus on.click={doors.enter(:house(next))}>
            "Next room"
          </button>
        } else {
          <button class="primary" autofocus on.click={commands.run(:rooms)}>"See the house"</button>
        }
      } else {
        <button class="primary" autofocus on.click={doors.restart()}>"Play again"</button>
        <RoomButtons/>
      }
    </footer>
  </section>
}
