// The item that's to be sent.

import ./content { Content }
import ./limits { Loss }

// An optional part may be dropped, at the given loss.
pub type Need = required | optional(Loss)

// A part is only carried if all the parts that `needs` names are. To be carried is to be kept,
// converted or merged.
pub data Part { name: Text, content: Content, need: Need = :required, needs: List<Text> = [] }

// At least so many of the parts that `members` names have to be carried, or all of them if there
// are fewer.
pub data Group { name: Text, members: List<Text>, at_least: Size = 1 }

// `container` is the name of the one that the item is in now, which the recipient needn't support.
pub data Item { container: Text, parts: List<Part>, groups: List<Group> = [] }

pub data PartName { name: Text, position: Size }

pub data GroupName { name: Text, position: Size }

pub fn Group.asks_for_something(self) -> Bool { @at_least > 0 and not @members.is_empty() }

pub fn Item.part_name(self, position: Size) -> PartName {
  PartName { name: @parts[position].name, position }
}

pub fn Item.contents(self) -> List<Content> { @parts.map(part => part.content) }

pub fn Item.lists_no_names(self) -> Bool {
  @parts.all(part => part.needs.is_empty()) and @groups.all(group => group.members.is_empty())
}

pub spec fn Item.count_named(self, name: Str) -> Int { @parts.count(part => part.name == name) }

// Whether each name that a need or a group lists is that of exactly one part.
pub spec fn Item.has_clear_names(self) -> Bool {
  (every part in @parts {
    every name in part.needs { @count_named(name) == 1 }
  })
    and every group in @groups {
      every name in group.members { @count_named(name) == 1 }
    }
}
