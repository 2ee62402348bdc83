// The case file beside the desk: the crime, the suspect's statement, and the three connections.
import icons { Icon }
import ./game
import ./inquiry
import ./rules/alibi { Change, change_count }
import ./rules/notebook { Blank, Verdict }
import ./rules/paper { time_in, train_in }
import ./rules/railway { clock }

live alibi = game.mystery.alibi
live story = game.mystery.story
live terminus = @alibi.legs[change_count].destination()

pub view Dossier() {
  <article class="sheet">
    <hgroup>
      <p>"Case {game.mystery.number} · {game.mystery.rank.title}"</p>
      <h2>{game.mystery.title()}</h2>
    </hgroup>
    <p>
      "At ten on the night of " <strong>"{@story.day} {@story.month}"</strong>
      ", {@story.loot.owner}’s {@story.loot.name.lower_ascii()} vanished from {game.mystery.scene()}. "
      "You have the wastebasket of " <strong>{@story.suspect.name}</strong>
      ", {@story.suspect.calling}, who says:"
    </p>
    <blockquote>
      "“I caught the evening train, changed three times, and was in {@terminus} by ten. "
      "My tickets would show which trains. A pity I tore them up.”"
    </blockquote>
    if game.mystery.rank.has_handbill() {
      <p>
        "A handbill alters four trains. Its times replace the timetable’s only if "
        "their dates include that night."
      </p>
    }
    <h3>"One connection was impossible. Which?"</h3>
    <ol class="route">
      <li class="terminus">{game.mystery.scene()}</li>
      for change in 0..change_count { <Connection change={change}/> }
      <li class="terminus">{@terminus}</li>
    </ol>
  </article>
}

view Connection(change: Change) {
  live note = inquiry.notebook.notes[change]
  live junction = @alibi.junction(change)

  <li class="connection" tabindex="-1">
    <header>
      <h4>"Change at {@junction}"</h4>
      match @note.verdict {
        some(:holds(_)) => <span class="stamp holds">"Holds"</span>
        some(:broken(_)) => <span class="stamp">"Impossible"</span>
        else => <button
          class="small"
          class.primary={@note.can_challenge()}
          aria-label="Challenge the change at {@junction}"
          disabled={not @note.can_challenge() or inquiry.notebook.is_solved()}
          on.click={inquiry.challenge(change)}
        >
          "Challenge"
        </button>
      }
    </header>
    <TimeBlank
      blank={Blank { change, half: :arrival }}
      label="In from {@alibi.legs[change].origin()}"
    />
    <TimeBlank
      blank={Blank { change, half: :departure }}
      label="Out to {@alibi.legs[change + 1].destination()}"
    />
    <div class="answer" aria-live="polite">
      if @note.verdict is some(verdict) { <p class="reply">"“{reply(verdict, change)}”"</p> }
    </div>
  </li>
}

view TimeBlank(blank: Blank, label: Str) {
  live note = inquiry.notebook.notes[blank.change]

  <button
    class="blank"
    aria-pressed={inquiry.blank == blank}
    disabled={inquiry.notebook.is_solved() or @note.verdict is some(:holds(_))}
    on.click={inquiry.toggle_pencil(blank)}
  >
    <small>{label}</small>
    if @note.cell(blank.half) is some(cell) {
      <span><b>{clock(time_in(cell, @alibi))}</b>" train {train_in(cell, @alibi)}"</span>
      if cell.is_altered { <small class="altered">"altered"</small> }
    } else {
      <span><Icon name={icons.pencil}/>" Note the time"</span>
    }
  </button>
}

fn reply(verdict: Verdict, change: Change) -> Text {
  match verdict {
    :wrong_train(:arrival) => "That’s not the train I came in on. Look at that night’s ticket."
    :wrong_train(:departure) => "That’s not the train I left by. Look at that night’s ticket."
    :wrong_station(:arrival) =>
      "That isn’t when we reached {@alibi.junction(change)}. Try another row."
    :wrong_station(:departure) =>
      "That isn’t when we left {@alibi.junction(change)}. Try another row."
    :not_in_force(half) => {
      verb = if half == :arrival { "reach" } else { "leave" }
      "That night we didn’t {verb} {@alibi.junction(change)} at that time. Look at the handbill."
    }
    :holds(spare) => "I had {spare} minutes to spare. I believe I bought a bun."
    :broken(missed_by) =>
      "It left {missed_by} minutes before I got in? I… should like my solicitor."
  }
}
