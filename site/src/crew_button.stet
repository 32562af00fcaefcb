// Copies a message that asks workmates for their names, with a link to the visit.
import browser
import icons { Icon }
import widgets/toasts
import ../../src/visits { Listing }
import ./turnout { names_needed }
import ./when

pub view CrewButton(visit: Listing, ...button) {
  <button
    aria-label="Ask your crew to {visit.details.occasion.site}"
    on.click={await copy_invitation(visit)}
    ...
  >
    <Icon name={icons.share_2}/>"Ask your crew"
  </button>
}

fn copy_invitation(visit: Listing) {
  needed = names_needed(visit).with_noun("more name", "more names")
  site = visit.details.occasion.site
  offer = "A benefits counselor will come to {site} on {when.day(visit)} if we get {needed}."
  link = "{window.location.origin}/visits/{visit.id}"
  if await Clipboard.write("{offer} Put yours down: {link}") {
    toasts.show(
      "A message and a link are copied. Paste them into a text or a group chat.",
      kind: :success,
    )
  } else {
    toasts.show(
      "That couldn't be copied. Open the visit, and send them its address instead.",
      kind: :error,
    )
  }
}
