// The dialog in which to choose another case.
import ./game
import ./inquiry
import ./modal { Modal }
import ./rules/alibi { leg_count }
import ./rules/mystery { CaseNumber, Rank, last_case }
import ./rules/saved { Saved }
import ./session

pub view NewCase(on.close) {
  var rank = game.mystery.rank
  var number: CaseNumber? = CaseNumber.of(1 + Random.below(last_case))

  fn begin() {
    session.open(Saved { number: @number else return, rank: @rank })
    on.close()
  }

  <Modal aria-label="Choose a case" on.close={on.close()}>
    <form on.submit={begin()}>
      <h2>"Another wastebasket"</h2>
      <fieldset>
        <legend>"Your rank"</legend>
        for choice in Rank.all {
          <label class="rank">
            <input
              type="radio"
              name="rank"
              aria-label={choice.title}
              checked={@rank == choice}
              on.change={@rank = choice}
            />
            <span><b>{choice.title}</b><small>{summary(choice)}</small></span>
          </label>
        }
      </fieldset>
      <label>
        "Case number"
        <input
          inputmode="numeric"
          aria-label="Case number"
          aria-invalid={@number is none}
          aria-describedby="number-problem"
          value={edit @number}
        />
        <small id="number-problem" class="danger" role="alert">
          if @number is none { "Case numbers run from 1 to {last_case}." }
        </small>
        <small>"A friend who enters the same rank and number gets the same case."</small>
      </label>
      if not inquiry.notebook.is_solved() {
        <p>"Your work on {game.mystery.title()} will be swept away."</p>
      }
      <footer>
        <button type="button" on.click={on.close()}>"Cancel"</button>
        <button class="primary" disabled={@number is none}>"Tip it out"</button>
      </footer>
    </form>
  </Modal>
}

fn summary(rank: Rank) -> Text {
  tickets = leg_count + rank.stale_tickets
  scraps = rank.timetable_pieces + rank.handbill_pieces + tickets * rank.ticket_pieces
  "{scraps} scraps. {twist(rank)}"
}

table twist(rank: Rank) -> Str {
  :constable      => "Each ticket has its own colour."
  :sergeant       => "One ticket is from the wrong day."
  :inspector      => "Two stale tickets, and black ink on both sides."
  :superintendent => "A handbill alters some trains’ times, on some nights."
}
