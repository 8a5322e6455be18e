import widgets/dialog
import widgets/shortcuts
import ./toolbar

pub view Help(on.close) {
  // The focus starts on the button at the end, which would scroll the first lines out of sight.
  task start_at_top { Window.scroll("help", 0, 0) }

  <dialog.Dialog id="help" aria-label="How to play" on.close={on.close()}>
    <div class="stack">
      <h2>"How to play"</h2>
      <p>
        <strong>"Every guinea pig is born with a few whorls, "</strong>
        "the points that its hair turns around. Where their flows meet head on, the coat stands up in a ridge. Where they brush past each other, it mats."
      </p>
      <p>
        <strong>"Groom in the salon. "</strong>
        "Drag on the animal to use a tool, and beside it to turn the table. Every pull costs patience, most of all in a mat or against the grain. Pull too much and it walks off, and remembers the tool."
      </p>
      <p>
        <strong>"Each visitor hopes to see one style, "</strong>
        "and signs your guest book if any animal is wearing it. A week passes with every visit. That’s the only way cut hair comes back, and combing mostly falls out."
      </p>
      <p>
        <strong>"Some styles have to be bred. "</strong>
        "Choose a pair in the nursery. Pups get their parents’ whorls, and never their haircuts. Keep your best work in the studio."
      </p>
      <p>
        <strong>"A haircut can be repeated. "</strong>
        "Enlarge a portrait in the studio, and press the button that names the animal that’s out of the hutch, such as “Give Biscuit this haircut”. It costs the same patience as trimming by hand, and leaves braids and shorter hair as they are."
      </p>
      <p>
        <strong>"The stud book forgets nobody. "</strong>
        "Look up any animal’s family there, and choose a whorl to see who passed it down."
      </p>
      <h3>"Keys in the salon"</h3>
      <p>
        "Tab to the table. The arrow keys move your hand, Space presses and lifts it, and Escape lets go."
      </p>
      <shortcuts.Sheet commands={toolbar.commands}/>
      <button class="primary" on.click={on.close()}>"Got it"</button>
    </div>
  </dialog.Dialog>
}
