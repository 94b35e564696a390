// Works out which equipment the master's words stand for.
import unicode
import ./circuit { is_omitted }
import ./omissions
import ./refusals { Refusal }
import ./wiring { LinkId, PartId, Wiring }

pub data Pick {
  title: Text,
  matched: List<LinkId>,    // All that the words stand for, even if it's omitted.
  equipment: List<LinkId>,  // What's left of that to draw.
  omitted: Set<PartId>,
}

// An omitted load or relay counts as not picked. The title has the names of the rest.
pub fn Pick.new(car: Wiring, matched: [LinkId], omitted: Set<PartId> = Set()) -> Pick {
  claim result.omitted == omitted
  claim every link in matched { is_omitted(car, omitted, link) or result.equipment.has(link) }
  claim every link in result.equipment { matched.has(link) and not is_omitted(car, omitted, link) }

  equipment = matched.filter(link => not car.is_inside(link, omitted))
  names = equipment.map(link => {
    part = car.part_of(link)
    if part.name.is_empty() { part.id } else { part.name }
  })

  Pick { title: names.join(" + "), matched, equipment, omitted }
}

// The pick as the command line gives it, which has to leave something to draw.
pub fn read_options(car: Wiring, words: [Text], omitted_ids: [Text]) -> Pick {
  picked = pick(car, words, omissions.read_options(car, omitted_ids)) else fail Refusal {
    message: "no load or relay matches \"{words.join(" ")}\": leave that out to see what can be picked",
  }

  if picked.equipment.is_empty() {
    titles = picked.matched.map(link => car.part_of(link).title())
    fail Refusal { message: "all that was picked is omitted: {titles.join("; ")}" }
  }

  picked
}

// The words are either all ids, or else words that a name has to have. Relays are only matched by
// name if no load is, so that "horn" means the horns, and "horn relay" means just the relay's coil.
pub fn pick(car: Wiring, words: [Text], omitted: Set<PartId> = Set()) -> Pick? {
  if words.is_empty() { return none }

  equipment = car.equipment()
  with_id = Map.of(equipment, link => (unicode.name_key(car.part_of(link).id), link))
  by_id = words.filter_map(word => with_id.get(unicode.name_key(word)))
  if by_id.size == words.size { return Pick(car, Set.of(by_id).keys(), omitted) }

  phrase = words.join(" ")
  wanted = words_in(phrase)
  named = equipment.filter(link => words_in(car.part_of(link).name).has_all(wanted))
  if wanted.is_empty() or named.is_empty() { return none }

  loads = named.filter(link => car.links[link].role is :load(_))
  picked = Pick(car, if loads.is_empty() { named } else { loads }, omitted)
  if picked.equipment.size > 1 { Pick { ..picked, title: capitalized(phrase) } } else { picked }
}

fn words_in(text: Str) -> Set<Text> {
  words = unicode.split_where(text, c => c.is_space() or unicode.is_punctuation_or_symbol(c))
  Set.of(words.filter(word => not word.is_empty()).map(word => unicode.name_key(word)))
}

fn capitalized(text: Str) -> Text {
  first = unicode.first_graphemes(text, 1)
  unicode.upper(first) + text[first.size..]
}
