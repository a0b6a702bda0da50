import icons { Icon }
import ./play
import ./views/room { Room }

view Page() {
  <div class="page" on.keydown.escape={play.put_down()}>
    <header class="masthead"><h1>"The Aunts Count Blushes"</h1></header>
    <main>
      <Room/>
      <button on.click={play.shuffle()}><Icon name={icons.shuffle}/>"Shuffle"</button>
    </main>
  </div>
}
