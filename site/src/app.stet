import icons { Icon }
import widgets/dialog
import widgets/toasts { ToastList }
import widgets/tooltips { Tooltips }
import ./coach { Coach }
import ./dossier { Dossier }
import ./game
import ./help { Help }
import ./inquiry
import ./knob { Knob }
import ./modal
import ./new_case { NewCase }
import ./newspaper { Newspaper }
import ./rules/notebook
import ./rules/saved
import ./session
import ./stage { Stage }
import ./tools { Toolbar }

// Only opening a save can set the counts of a case that's solved.
claim never uses notebook.Notebook.restore_counts except [saved.Saved.notebook]

// A Modal opens at its top, and a bare Dialog may not.
claim never uses dialog.Dialog except [modal.Modal]

type Overlay = nothing | help | new_case

var overlay = Overlay.nothing

// The newspaper has come, and is shown as soon as no other dialog is open.
var has_news = false

fn close() { @overlay = :nothing }

fn take_another_case() {
  @has_news = false
  @overlay = :new_case
}

// The pause leaves time to read the suspect's last words.
task break_the_news {
  restart on inquiry.notebook.is_solved()

  @has_news = false
  if not inquiry.notebook.is_solved() { return }
  await sleep(2.5s)
  @has_news = true
}

view Page() {
  // Enter notes the time under the pencil, but not once the player has gone on to a button.
  <main class="office light" on.keydown={tools.press_key(event)} on.focusin={inquiry.stop_aiming()}>
    <section class="desk" aria-label="Desk">
      <Coach/>
      <div class="blotter">
        if session.cases_opened > 0 { <Stage key={session.cases_opened}/> }
        if game.selected is some(scrap) { <Knob key={scrap} scrap={scrap}/> }
      </div>
      <Toolbar/>
    </section>
    <aside class="file" aria-label="Case file">
      <header>
        <h1>"The Torn Timetable"</h1>
        <button
          class="inlaid"
          aria-label="How to play"
          data-tip="How to play"
          on.click={@overlay = :help}
        >
          <Icon name={icons.circle_question_mark}/>
        </button>
        <button class="inlaid" on.click={@overlay = :new_case}>"New case"</button>
      </header>
      <Dossier/>
    </aside>
    match @overlay {
      :help => <Help on.close={close()}/>
      :new_case => <NewCase on.close={close()}/>
      :nothing => if @has_news and inquiry.notebook.broken_at() is some(lie) {
        <Newspaper lie={lie} on.close={@has_news = false} on.next_case={take_another_case()}/>
      }
    }
    <ToastList/>
    <Tooltips/>
  </main>
}
