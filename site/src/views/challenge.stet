// A link that gives a friend the same crop in the same wind.
import icons { Icon }
import ../link
import ../rules/evening { WindNumber }
import ../rules/plan { Plan }
import ../rules/weather { WindKind }

pub view Challenge(plan: Plan, number: WindNumber, kind: WindKind) {
  var address = ""
  var was_copied: Bool? = none

  fn copy_link() {
    @address = link.address_of(plan, number, kind)
    @was_copied = await Clipboard.write(@address)
  }

  <p class="challenge">
    <button type="button" on.click={await copy_link()}>
      <Icon name={icons.link}/>"Challenge a friend"
    </button>
    <span role="status">
      if @was_copied == true {
        "Copied a link to this very wind."
      } else if @was_copied == false {
        "Couldn't copy. Send them this address: " <span class="address">{@address}</span>
      }
    </span>
  </p>
}
