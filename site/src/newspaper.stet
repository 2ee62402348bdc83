// The next morning's front page, which ends a case.
import ./game
import ./inquiry
import ./modal { Modal }
import ./rules/alibi { Change }
import ./rules/railway { clock }

pub view Newspaper(lie: Change, on.close, on.next_case) {
  live story = game.mystery.story

  <Modal class="newspaper" aria-label="Case closed" on.close={on.close()}>
    <p class="nameplate">"The {game.mystery.scene()} Gazette"</p>
    <p class="dateline">"{@story.day + 1} {@story.month} 1934 · Late edition · One penny"</p>
    <h2>"Alibi in Shreds"</h2>
    <h3>"{@story.suspect.name} arrested; {@story.loot.name.lower_ascii()} found in a hatbox"</h3>
    <div class="report">
      <p>{account_of(lie)}</p>
      <p>{appraisal()}</p>
    </div>
    <footer>
      <button on.click={on.close()}>"Back to the desk"</button>
      <button class="primary" autofocus on.click={on.next_case()}>"Take another case"</button>
    </footer>
  </Modal>
}

fn account_of(lie: Change) -> Text {
  alibi = game.mystery.alibi
  (before, after) = (alibi.legs[lie], alibi.legs[lie + 1])
  papers = if game.mystery.rank.has_handbill() {
    "a timetable and a handbill"
  } else {
    "a timetable"
  }

  "The prisoner claimed to have changed trains at {alibi.junction(lie)}. "
    + "But {papers}, pieced together with tape, showed that train {before.train_number()} "
    + "did not arrive until {clock(alibi.arrival_in_force(lie))}. Train {after.train_number()} "
    + "had left at {clock(alibi.departure_in_force(lie + 1))}, a full {-alibi.wait_in_force(lie)} minutes before."
}

fn appraisal() -> Text {
  (hints, slips) = (Int(inquiry.notebook.hints_taken), Int(inquiry.notebook.failed_challenges))
  outlook = if hints + slips == 0 {
    "Promotion is thought certain."
  } else {
    "The Yard is satisfied."
  }

  "The {game.mystery.rank.title.lower_ascii()} sifted {game.mystery.basket.scraps.size} scraps, "
    + "with {counted(hints, "hint")} and {counted(slips, "failed challenge")}. {outlook}"
}

fn counted(count: Int, noun: Str) -> Text {
  if count == 0 { "no {noun}s" } else { count.with_noun(noun, "{noun}s") }
}
