// The recipient's capability table.

import ./content { Condition, Content, satisfies }

// The sum of the losses in a plan is its damage. The unit is up to the caller.
pub type Loss = u32

// What a limit asks of the parts that it applies to.
pub type Rule =
  | each(List<Condition>)
  | at_least_parts(Size)
  | at_most_parts(Size)
  | total_at_most(Text, Int)

// A limit applies to the parts that meet all of `when`. Plans give its name as their reason.
pub data Limit { name: Text, when: List<Condition> = [], rule: Rule }

// A container accepts whatever its limits don't rule out. `loss` is the damage of moving an item
// into it from another container.
pub data Container { name: Text, limits: List<Limit> = [], loss: Loss = 0 }

pub fn Limit.applies_to(self, content: Content) -> Bool { content.meets_all(@when) }

// Whether a part may be there at all, whatever the other parts are. A part that doesn't state its
// share of a total isn't known to fit.
pub fn Limit.admits(self, content: Content) -> Bool {
  if not @applies_to(content) { return true }

  match @rule {
    :each(conditions) => content.meets_all(conditions)
    :total_at_most(property, _) => content.number(property) is not none
    :at_least_parts(_) | :at_most_parts(_) => true
  }
}

// Every limit is treated as a capacity that the parts' shares have to fit in, which lets the search
// handle them all alike. A minimum is a negative capacity that negative shares fill.
pub fn Limit.capacity(self) -> i128 {
  match @rule {
    :each(_) => 0
    :at_least_parts(count) => -count
    :at_most_parts(count) => count
    :total_at_most(_, total) => total
  }
}

// The limit has to admit the part.
pub fn Limit.share(self, content: Content) -> Int {
  if not @applies_to(content) { return 0 }

  match @rule {
    :each(_) => 0
    :at_least_parts(_) => -1
    :at_most_parts(_) => 1
    :total_at_most(property, _) => content.number(property) else panic("the part was admitted")
  }
}

pub fn Limit.is_met_by(self, contents: [Content]) -> Bool {
  claim result == holds(self, contents)

  contents.all(content => @admits(content))
    and contents.sum(content => i128(@share(content))) <= @capacity()
}

pub fn Container.admits(self, content: Content) -> Bool {
  @limits.all(limit => limit.admits(content))
}

pub fn Container.accepts(self, contents: [Content]) -> Bool {
  claim result == every limit in @limits { holds(limit, contents) }

  @limits.all(limit => limit.is_met_by(contents))
}

// Returns the names of the limits that these parts break.
pub fn Container.broken_limits(self, contents: [Content]) -> List<Text> {
  claim result == unmet_names(self, contents)

  @limits.filter(limit => not limit.is_met_by(contents)).map(limit => limit.name)
}

// What each rule means, without the shares and capacities that the code turns it into.
pub spec fn holds(limit: Limit, contents: [Content]) -> Bool {
  match limit.rule {
    :each(conditions) => every content in contents {
      if satisfies(content, limit.when) { satisfies(content, conditions) }
    }
    :at_least_parts(least) => contents.count(content => satisfies(content, limit.when)) >= least
    :at_most_parts(most) => contents.count(content => satisfies(content, limit.when)) <= most
    :total_at_most(property, most) => {
      is_stated = every content in contents {
        if satisfies(content, limit.when) { content.properties.get(property) is some(:number(_)) }
      }

      total = contents.sum(content => {
        if satisfies(content, limit.when) and content.properties.get(property) is some(:number(n)) {
          n
        } else {
          0
        }
      })

      is_stated and total <= most
    }
  }
}

pub spec fn unmet_names(container: Container, contents: [Content]) -> [Text] {
  container.limits.filter(limit => not holds(limit, contents)).map(limit => limit.name)
}
