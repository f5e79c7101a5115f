import ../model/content { Content }
import ../model/items { Group, Part }

fn part(name: Str, needs: [Text] = []) -> Part { Part { name, content: Content("file"), needs } }

test "a name that's repeated counts once, and a part doesn't need itself" {
  item = Item {
    container: "mail",
    parts: [part("a", ["c", "a", "b", "c"]), part("b", ["b"]), part("c")],
    groups: [Group { name: "ends", members: ["c", "a", "c"] }],
  }

  links = Links.of(item)
  expect links.needs.keys() == [0] and links.needs[0] == [1, 2]
  expect links.groups == [GroupLink { members: [0, 2], least: 1 }]
}

test "a group asks for no more members than it has" {
  groups = [
    Group { name: "pair", members: ["a", "b", "b"], at_least: 3 },
    Group { name: "empty", members: [] },
  ]

  links = Links.of(Item { container: "mail", parts: [part("a"), part("b")], groups })
  expect links.groups.map(group => group.least) == [2, 0]
}
