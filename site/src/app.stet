import widgets/dialog
import widgets/toasts
import widgets/tooltips
import ./invitation
import ./play
import ./views/controls { Controls }
import ./views/diary { Diary }
import ./views/heading { Heading }
import ./views/masthead { Masthead }
import ./views/notebook { NotebookPanel }
import ./views/outcome { Outcome }
import ./views/review { Review }
import ./views/room { Room }

// The warning comes first, since an invitation would write a new save.
task arrive {
  play.warn_of_unreadable_save()
  await invitation.accept_from_address()
}

view Page() {
  <div class="page" on.keydown.escape={play.put_down()}>
    <Masthead/>
    <main>
      <Heading/>
      <div class="floor">
        <Room/>
        if play.stage is :danced(line_up) and play.revealed is some(game) {
          <Outcome line_up={line_up} secret={game.secret}/>
        } else {
          <Controls/>
        }
      </div>
      <div class="record">
        if play.revealed is some(game) { <Review game={game}/> } else { <Diary/> }
      </div>
      <div class="aside"><NotebookPanel/></div>
    </main>
    <dialog.ConfirmDialog/>
    <toasts.ToastList/>
    <tooltips.Tooltips/>
  </div>
}
