import widgets/toasts { ToastList }
import widgets/tooltips { Tooltips }
import ./coach { Coach }
import ./dossier { Dossier }
import ./game
import ./inquiry
import ./knob { Knob }
import ./new_case { NewCase }
import ./newspaper { Newspaper }
import ./session
import ./stage { Stage }
import ./tools { Toolbar }

type Overlay = nothing | new_case | newspaper

var overlay = Overlay.nothing

fn close() { @overlay = :nothing }

// The pause leaves time to read the suspect's last words.
task break_the_news {
  run while inquiry.notebook.is_solved()

  await sleep(2.5s)
  if @overlay == :nothing { @overlay = :newspaper }
}

view Page() {
  <main class="office light" on.keydown={tools.press_key(event)}>
    <section class="desk" aria-label="Desk">
      <Coach/>
      <div class="blotter">
        if session.cases_opened > 0 { <Stage key={session.cases_opened}/> }
        if game.selected is some(scrap) { <Knob key={scrap} scrap={scrap}/> }
      </div>
      <Toolbar/>
    </section>
    <aside class="file" aria-label="Case file">
      <header>
        <h1>"The Torn Timetable"</h1>
        <button class="inlaid" on.click={@overlay = :new_case}>"New case"</button>
      </header>
      <Dossier/>
    </aside>
    match @overlay {
      :nothing => {}
      :new_case => <NewCase on.close={close()}/>
      :newspaper => if inquiry.notebook.broken_at() is some(lie) {
        <Newspaper lie={lie} on.close={close()} on.next_case={@overlay = :new_case}/>
      }
    }
    <ToastList/>
    <Tooltips/>
  </main>
}
