// How to play, in brief and in full.
import icons { Icon }
import ../rules/dance { grace }
import ./modal { Modal }

pub view Steps() {
  <ol class="steps">
    <li>
      <b>"Seat the guests"</b>
      "Pick two to swap them, or drag one onto another. Anyone may be in love with anyone."
    </li>
    <li>
      <b>"Hear the aunts"</b>
      "After dinner, each says how many couples sat at her table. She never says who."
    </li>
    <li>
      <b>"Call the dance"</b>
      "Put every couple side by side. There’s one dance, and the fewer dinners before it, the better."
    </li>
  </ol>
}

pub view HelpDialog(on.close) {
  <Modal title="How to play" on.close={on.close()}>
    <Steps/>
    <dl class="details">
      <dt>"The couples"</dt>
      <dd>
        "Nobody has more than one sweetheart, love is always returned, and hearts don’t change during a party. A couple is only counted if both are at the same table. Which chairs they’re in doesn’t matter."
      </dd>
      <dt>"Aunt Odile"</dt>
      <dd>
        "She comes to the last three parties, and only says whether her number was odd. “Even” may mean two couples, or none."
      </dd>
      <dt>"The notebook"</dt>
      <dd>
        "Press a square once for a cross, and again for a heart. The green diagonal is for guests with no sweetheart. A table is crossed out when its aunt says “No couples”. Odile never says so, even when she has none."
      </dd>
      <dt>"The diary"</dt>
      <dd>
        "Beside a report, "
        <Icon name={icons.check}/>
        " means “The notebook’s hearts explain this”, and "
        <Icon name={icons.triangle_alert}/> " means “Your marks contradict this”."
      </dd>
      <dt>"Hints"</dt>
      <dd>
        "A hint points out a mark that can’t be right, or else a guest to look at, and shows the reports that prove it. Try it yourself, or press Tell me. It builds on the ink and on those of your marks that must be right, and outlines any that are only guesses. Hints cost no dinners or roses, but a game that has had one can’t set an Unaided record."
      </dd>
      <dt>"The threads"</dt>
      <dd>"A thread across a table joins two guests whom your notebook hasn’t crossed out."</dd>
      <dt>"The dance"</dt>
      <dd>
        "The unattached can dance with one another in any way. Finish within par for three roses, or within {grace} more dinners for two. The butler costs no roses, but there’s a separate record for managing without him or hints."
      </dd>
      <dt>"Practice"</dt>
      <dd>
        "Once you’ve served a dinner, beginning the same invitation again hides the same couples, so that game is practice. It’s played and reviewed as usual, but sets no record."
      </dd>
      <dt>"A good dinner"</dt>
      <dd>
        "The best seating is one where you can’t guess what the aunts will say. The review scores each dinner on that, and not on its luck."
      </dd>
      <dt>"Trying again"</dt>
      <dd>
        "From the review you can go back to just before any dinner, with its own seating or a more even one. The couples are the same, so that game is practice too."
      </dd>
    </dl>
  </Modal>
}
