// The symbols, much as DIN and IEC diagrams have them. Each is drawn around (0, 0), and its wires
// meet it at `reach` above and below.
import markup
import ./wiring { Contact, Role, Symbol }

pub const reach = 18
pub const half_width = 22

pub fn battery() -> Html {
  "<path d='M0 -18V-11M-16 -11H16M-16 4H16M0 11V18'/><path stroke-width='4' d='M-7 -4H7M-7 11H7'/>"
}

// A wire has no symbol. `is_closed` matters only to a contact.
pub fn of_role(role: Role, is_closed: Bool) -> Html? {
  match role {
    :wire(_) => none
    :fuse(_) =>
      some("<rect class='body' x='-7' y='-16' width='14' height='32'/><path d='M0 -18V18'/>")
    :contact(details) => contact(details, is_closed)
    :coil => some(
      "<path d='M0 -18V-10M0 10V18'/><rect class='relay' x='-18' y='-10' width='36' height='20'/><path class='relay' d='M-7 10L7 -10'/>"
    )
    :load(details) => load(details.symbol)
    :ground => some(
      "<path d='M0 14V18'/><circle class='body' r='14'/><path d='M0 -18V0M-9 0H9M-6 4H6M-2 8H2'/>"
    )
  }
}

// A contact is drawn with what moves it: a relay's coil, or a hand.
fn contact(details: Contact, is_closed: Bool) -> Html {
  blade: Html = if is_closed {
    "<path d='M0 -18V-10H11M0 18V12L9 -14'/><path class='linkage' d='M4 0H-15'/>"
  } else {
    "<path d='M0 -18V-11M0 18V12L-12 -9'/><path class='linkage' d='M-6 0H-15'/>"
  }

  mover: Html = if details.coil is none {
    "<path d='M-17 -6H-21V6H-17M-21 0H-16'/>"
  } else {
    "<rect class='relay' x='-22' y='-6' width='7' height='12'/>"
  }

  "{blade}{mover}"
}

fn load(symbol: Symbol) -> Html {
  body: Html = match symbol {
    :box => "<rect class='lit' x='-14' y='-14' width='28' height='28'/>"
    :lamp => "<circle class='lit' r='14'/><path d='M-10 -10L10 10M-10 10L10 -10'/>"
    :motor => "<circle class='lit' r='14'/><path d='M-6 6V-6L0 3L6 -6V6'/>"
    :horn => "<path class='lit' d='M6 -5L20 -12V12L6 5Z'/><rect class='lit' x='-7' y='-12' width='14' height='24'/>"
    :resistor => "<rect class='lit' x='-7' y='-16' width='14' height='32'/>"
  }

  "<path d='M0 -18V18'/>{body}"
}
