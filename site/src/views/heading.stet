// Which party this is, and how far along it is.
import ../play
import ../rules/party { Party }
import ../words { introduction }

pub view Heading() {
  <header class="heading">
    <div>
      <h2>
        {play.party.title} " " <small>"Party {Int(play.party) + 1} of {Party.all.size}"</small>
        if play.is_practice { " " <span class="badge primary">"Practice"</span> }
      </h2>
      <p>{introduction(play.party)}</p>
    </div>
    <dl>
      <div><dt>"Dinners"</dt><dd>"{play.evening.served.size}"</dd></div>
      <div><dt>"Par"</dt><dd>"{play.party.par}"</dd></div>
      <div class="possible">
        <dt>"Pairings possible"</dt><dd>{play.possibilities.size.with_commas()}</dd>
      </div>
    </dl>
  </header>
}
