// The page's title, and the buttons that aren't about the dinner in hand.
import icons { Icon }
import ../invitation
import ../play
import ./help { HelpDialog }
import ./parties { PartiesDialog }

pub view Masthead() {
  var is_choosing = false
  var is_reading_help = false

  <header class="masthead">
    <h1>"The Aunts Count Blushes"</h1>
    <Tool label="Parties" on.click={@is_choosing = true}><Icon name={icons.calendar_heart}/></Tool>
    <Tool label="Start over" on.click={await play.start_over()}>
      <Icon name={icons.rotate_ccw}/>
    </Tool>
    <Tool label="Share" on.click={await invitation.copy_link()}><Icon name={icons.mail}/></Tool>
    <Tool label="How to play" on.click={@is_reading_help = true}>
      <Icon name={icons.circle_question_mark}/>
    </Tool>
  </header>
  if @is_reading_help { <HelpDialog on.close={@is_reading_help = false}/> }
  if @is_choosing { <PartiesDialog on.close={@is_choosing = false}/> }
}

// A phone has room only for the icon.
view Tool(label: Literal, children: view(), ...button) {
  <button class="ghost" aria-label={label} ...>children()<span>{label}</span></button>
}
