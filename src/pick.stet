// Works out which equipment the master's words stand for.
import unicode
import ./wiring { LinkId, PartId, Wiring }

// `equipment` has all that the words match, even if it's omitted.
pub data Pick { title: Text, equipment: List<LinkId>, omitted: Set<PartId> = Set() }

// The words are either all ids, or else words that a name has to have. Relays are only matched by
// name if no load is, so that "horn" means the horns, and "horn relay" means just the relay's coil.
pub fn pick(car: Wiring, words: [Text], omitted: Set<PartId> = Set()) -> Pick? {
  equipment = car.equipment()
  with_id = Map.of(equipment, link => (unicode.name_key(car.part_of(link).id), link))
  by_id = words.filter_map(word => with_id.get(unicode.name_key(word)))
  if by_id.size == words.size { return titled_by_names(car, Set.of(by_id).keys(), omitted) }

  phrase = words.join(" ")
  wanted = words_in(phrase)
  if wanted.is_empty() { return none }

  named = equipment.filter(link => words_in(car.part_of(link).name).has_all(wanted))
  loads = named.filter(link => car.links[link].role is :load(_))
  found = if loads.is_empty() { named } else { loads }
  if found.count(link => not car.is_inside(link, omitted)) > 1 {
    Pick { title: capitalized(phrase), equipment: found, omitted }
  } else {
    titled_by_names(car, found, omitted)
  }
}

fn titled_by_names(car: Wiring, equipment: [LinkId], omitted: Set<PartId>) -> Pick? {
  if equipment.is_empty() { return none }

  names = equipment.filter(link => not car.is_inside(link, omitted)).map(link => {
    part = car.part_of(link)
    if part.name.is_empty() { part.id } else { part.name }
  })

  Pick { title: names.join(" + "), equipment, omitted }
}

fn words_in(text: Str) -> Set<Text> {
  words = unicode.split_where(text, c => c.is_space() or unicode.is_punctuation_or_symbol(c))
  Set.of(words.filter(word => not word.is_empty()).map(word => unicode.name_key(word)))
}

fn capitalized(text: Str) -> Text {
  first = unicode.first_graphemes(text, 1)
  unicode.upper(first) + text[first.size..]
}
