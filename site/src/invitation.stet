// A link that gives a friend the same party, with the same secret couples.
import browser
import router
import widgets/toasts
import ./play
import ./rules/evening { Seed }
import ./rules/party { Party }

pub fn copy_link() {
  play.save()
  link = "{window.origin}/?party={play.party.name}&invitation={play.evening.seed}"
  if await Clipboard.write(link) {
    toasts.show("Link copied. Whoever opens it gets the same secret couples.", kind: :success)
  } else {
    toasts.show("Send a friend this link: {link}", duration: 0s)
  }
}

// The invitation is taken out of the address, or a reload would bring the player back to it.
pub fn accept_from_address() {
  number = router.query("invitation") else return
  party = Party.from_name(router.query("party") else "")
  router.replace("/")
  if party is some(place) and number.to_int() is some(whole) and Seed.of(whole) is some(seed) {
    await play.accept_invitation(place, seed)
  } else {
    toasts.show("That invitation is smudged. Ask your friend for the link again.", kind: :warning)
  }
}
