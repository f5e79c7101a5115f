// An item's needs and groups, with positions in place of names.

import ../model/failures { Failure }
import ../model/items { Item }

// At least `least` of the members have to be carried. None is listed twice, and there are enough.
pub data Quota { members: List<Size>, least: Size }

// `needs` has each part that needs others, and lists those once each, in order. There is a quota
// for each of the item's groups.
pub data Links { needs: Map<Size, List<Size>> = Map(), quotas: List<Quota> = [] }

// Fails for the first name that isn't that of exactly one part.
pub fn Links.of(item: Item) -> Links fails Failure {
  names = item.listed_names()
  if names.is_empty() {
    return Links { quotas: item.groups.map(_ => Quota { members: [], least: 0 }) }
  }

  var owners = Map<Text, List<Size>>()
  for position, part in item.parts { owners.get_or_insert(part.name, []).push(position) }
  for name in names {
    found = owners.get(name) else fail Failure.unknown_part(name)
    if found.size > 1 { fail Failure.ambiguous_part(name) }
  }

  var links = Links {}
  for position, part in item.parts {
    needed = positions(part.needs, owners).filter(other => other != position)
    if not needed.is_empty() { links.needs[position] = needed }
  }

  for group in item.groups {
    members = positions(group.members, owners)
    links.quotas.push(Quota { least: min(group.at_least, members.size), members })
  }

  links
}

fn positions(names: [Text], owners: Map<Text, List<Size>>) -> List<Size> {
  var found = names.map(name => owners[name][0])
  found.sort()
  found.dedup()
  found
}
