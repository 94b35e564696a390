// Finds the relays that can never pull in, and gives a search for the coil of any other.
part of tracer

// Relays in a ring can hold each other on, and one can hold itself on, but only if they can pull in
// to begin with. So each is taken to be stuck at rest until its coil has a path that works without
// those that still are.
fn Tracer.find_stuck(edit self, car: Wiring) {
  var may_need = List<(PartId, PartId)>()
  for relay, coil in @coils {
    for link in @ways.own[coil].flat_map(way => way.links()) {
      if car.links[link].coil() is not none { may_need.push((relay, car.owner_of(link))) }
    }
  }

  self_fed = Set.of(may_need.filter(((relay, needed)) => relay == needed).map(pair => pair.0))
  for ring in graph.strongly_connected_components(@coils.keys(), may_need) {
    if ring.size > 1 or self_fed.has(ring[0]) { @stuck.extend(ring) }
  }

  loop {
    before = @stuck.size
    for relay in @stuck.keys() {
      coil = @coils[relay]
      if @region(car, coil).find(car, :anything) is none { continue }

      // Whatever needs this relay tries its holding paths first. Otherwise each in a chain of them
      // would be traced back through all the rest.
      @stuck.swap_remove(relay)
      @holding[relay] =
        @ways.own[coil].map(way => way.keeping(link => (car.links[link].coil() else coil) == coil))
    }

    if @stuck.size == before { break }
  }

  @holding.clear()
}

pub fn Tracer.is_stuck(self, relay: PartId) -> Bool { @stuck.has(relay) }

// A search for the paths of the relay's coil, or none if the relay is stuck at rest.
pub fn Tracer.coil_search(self, car: Wiring, relay: PartId) -> Search? {
  if @is_stuck(relay) { return none }

  coil = @coils[relay]
  var search = Search(coil, @ways.of(car, coil), :anything)
  if @holding.get(relay) is some(ways) { search.try_first(ways) }
  search
}
