import icons { Icon }
import widgets/toasts { ToastList }
import widgets/tooltips { Tooltips }
import ./coach { Coach }
import ./dossier { Dossier }
import ./game
import ./help { Help }
import ./inquiry
import ./knob { Knob }
import ./new_case { NewCase }
import ./newspaper { Newspaper }
import ./session
import ./stage { Stage }
import ./tools { Toolbar }

type Overlay = nothing | help | new_case | newspaper

var overlay = Overlay.nothing

fn close() { @overlay = :nothing }

// The pause leaves time to read the suspect's last words.
task break_the_news {
  run while inquiry.notebook.is_solved()

  await sleep(2.5s)
  if @overlay == :nothing { @overlay = :newspaper }
}

view Page() {
  // Enter notes the time under the pencil, but not once the player has gone on to a button.
  <main class="office light" on.keydown={tools.press_key(event)} on.focusin={inquiry.stop_aiming()}>
    <section class="desk" aria-label="Desk">
      <Coach/>
      <div class="blotter">
        if session.cases_opened > 0 { <Stage key={session.cases_opened}/> }
        if game.selected is some(scrap) { <Knob key={scrap} scrap={scrap}/> }
      </div>
      <Toolbar/>
    </section>
    <aside class="file" aria-label="Case file">
      <header>
        <h1>"The Torn Timetable"</h1>
        <button
          class="inlaid"
          aria-label="How to play"
          data-tip="How to play"
          on.click={@overlay = :help}
        >
          <Icon name={icons.circle_question_mark}/>
        </button>
        <button class="inlaid" on.click={@overlay = :new_case}>"New case"</button>
      </header>
      <Dossier/>
    </aside>
    match @overlay {
      :nothing => {}
      :help => <Help on.close={close()}/>
      :new_case => <NewCase on.close={close()}/>
      :newspaper => if inquiry.notebook.broken_at() is some(lie) {
        <Newspaper lie={lie} on.close={close()} on.next_case={@overlay = :new_case}/>
      }
    }
    <ToastList/>
    <Tooltips/>
  </main>
}
