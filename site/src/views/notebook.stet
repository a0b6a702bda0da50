// The notebook, where the player works out who loves whom.
import icons { Icon }
import widgets/dialog
import ../play
import ../rules/notebook { Notebook }
import ./grid { Grid }

pub view NotebookPanel() {
  <section class="notebook" aria-label="Notebook">
    <header>
      <h3>"Notebook"</h3>
      <span class="hearts">
        "{play.sheet.couples().size} of {play.party.couple_count} couples marked"
      </span>
      <button
        class="ghost icon small"
        aria-label="Erase my marks"
        data-tip="Erase my marks"
        disabled={play.evening.notebook == Notebook()}
        on.click={
          if await dialog.confirm(
            "Erase all your pencil marks?",
            accept: "Erase",
            is_destructive: true,
          ) {
            play.erase_marks()
          }
        }
      >
        <Icon name={icons.eraser}/>
      </button>
    </header>
    <Grid/>
  </section>
}
