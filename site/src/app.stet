import widgets/tooltips { Tooltips }
import ./game
import ./knob { Knob }
import ./stage { Stage }
import ./tools { Toolbar }

view Page() {
  <main class="office light" on.keydown={tools.press_key(event)}>
    <section class="desk" aria-label="Desk">
      <div class="blotter">
        <Stage/>
        if game.selected is some(scrap) { <Knob key={scrap} scrap={scrap}/> }
      </div>
      <Toolbar/>
    </section>
    <Tooltips/>
  </main>
}
