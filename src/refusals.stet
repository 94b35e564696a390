// Puts into words why a circuit can't be drawn or read.
import ./circuit { DeadEquipment, NoPathLeft }
import ./routes { Route }
import ./simulation { Trouble }
import ./tracer { Short }
import ./wiring { LinkId, Wiring }

// What the master asked for can't be done with this list.
pub data Refusal { message: Text }

// Does the work, and turns each way that it can fail into a Refusal.
pub fn worded<T>(
  car: Wiring,
  work: fn() -> T fails Short | DeadEquipment | NoPathLeft | Trouble,
) -> T {
  work() catch e {
    message = match e {
      Short(short) => why_shorted(car, short.route)
      DeadEquipment(dead) => why_dead(car, dead)
      NoPathLeft(cut_off) => why_cut_off(car, cut_off)
      Trouble(trouble) => why_unsettled(car, trouble)
    }

    fail Refusal { message }
  }
}

fn why_shorted(car: Wiring, route: Route) -> Text {
  "the battery is shorted: {route.nodes.map(node => car.node_name(node)).join(" to ")}"
}

fn why_unsettled(car: Wiring, trouble: Trouble) -> Text {
  moment =
    trouble.after.map(setting => "after {setting.text(car)}") else "with the switches at rest"
  faults = if trouble.has_faults { " and with the faults in place" } else { "" }
  cause = match trouble.cause {
    :short(route) => why_shorted(car, route)
    :restless(relay) => "the relays never settle: {car.parts[relay].title()} keeps moving"
  }

  "{moment}{faults}, {cause}"
}

fn load_or_coil(car: Wiring, link: LinkId) -> Text {
  title = car.part_of(link).title()
  if car.links[link].role is :coil { "the coil of {title}" } else { title }
}

fn why_dead(car: Wiring, dead: DeadEquipment) -> Text {
  causes = if dead.is_wired {
    "a relay that can't be on while its path is closed, or contacts that together close across it or across a coil that it needs"
  } else {
    "a missing wire, a contact that closes across it, or a load in its way that should be marked series"
  }

  "{load_or_coil(car, dead.link)} has no working path from the battery to ground: look for {causes}"
}

fn why_cut_off(car: Wiring, cut_off: NoPathLeft) -> Text {
  problem = "{load_or_coil(car, cut_off.link)} has no path left"
  user = cut_off.needed_by else return "{problem}: each one runs through an omitted part"
  "{problem}, but {load_or_coil(car, user)} still has one through that relay: omit less, or omit the relay too"
}
