import widgets/shortcuts
import ./modal { Modal }
import ./tools

pub view Help(on.close) {
  <Modal class="help" aria-label="How to break an alibi" on.close={on.close()}>
    <h2>"How to break an alibi"</h2>
    <ol>
      <li>
        <b>"Mend the papers. "</b>
        "Match tears, ruled lines and half words. Drag a scrap to move it, and its brass knob to "
        "turn it, or roll the wheel as you hold it. Double-tap or right-click to flip it. "
        "Edges that fit light up, and are taped when you let go."
      </li>
      <li>
        <b>"Read the tickets. "</b>
        "The front has the route and the date, and the back has the train’s number. "
        "Only tickets from the night of the crime count."
      </li>
      <li>
        <b>"Note the times. "</b>
        "Choose a blank in the case file, and then tap that time in the timetable, which is "
        "printed on both sides. Some edges are lost, but never one that you need."
      </li>
      <li>
        <b>"Challenge the lie. "</b>
        "At exactly one change, the next train had left before the suspect’s came in."
      </li>
    </ol>
    <p>
      <b>"A Superintendent also has a handbill "</b>
      "of altered trains. If a train’s dates include the night of the crime, counting both ends, "
      "note its times from the handbill. Otherwise the timetable’s stand."
    </p>
    <details>
      <summary>"Keys"</summary>
      <shortcuts.Sheet commands={tools.commands}/>
      <p>
        "While you’re noting a time, the arrows move the pencil, and you can still pick a paper and flip it."
      </p>
    </details>
    <footer><button class="primary" on.click={on.close()}>"To work"</button></footer>
  </Modal>
}
