// What a part is, and the conditions that limits and conversions put on it.

pub type Value = text(Text) | number(Int)

// A part's kind, such as "video", and its properties, such as its codec and its width.
pub data Content { kind: Text, properties: Map<Text, Value> = Map() }

// Every case but `kind` begins with a property's name. If the property is missing, or is text where
// a number is expected or the other way around, then only `has` or `lacks` can hold.
pub type Condition =
  | kind(List<Text>)
  | one_of(Text, List<Text>)
  | none_of(Text, List<Text>)
  | number_in(Text, List<Int>)
  | at_least(Text, Int)
  | at_most(Text, Int)
  | has(Text)
  | lacks(Text)

pub fn Content.new(kind: Str) -> Content { Content { kind } }

pub fn Content.with_text(take self, property: Str, text: Str) -> Content {
  @properties[property] = :text(text)
  self
}

pub fn Content.with_number(take self, property: Str, number: Int) -> Content {
  @properties[property] = :number(number)
  self
}

pub fn Content.text(self, property: Str) -> Str? {
  if @properties.get(property) is some(:text(text)) { text } else { none }
}

pub fn Content.number(self, property: Str) -> Int? {
  if @properties.get(property) is some(:number(number)) { number } else { none }
}

pub fn Content.meets(self, condition: Condition) -> Bool {
  claim result == is_true_of(self, condition)

  match condition {
    :kind(kinds) => kinds.has(@kind)
    :one_of(property, texts) => @text(property) is some(text) and texts.has(text)
    :none_of(property, texts) => @text(property) is some(text) and not texts.has(text)
    :number_in(property, numbers) => @number(property) is some(number) and numbers.has(number)
    :at_least(property, least) => @number(property) is some(number) and number >= least
    :at_most(property, most) => @number(property) is some(number) and number <= most
    :has(property) => @properties.has(property)
    :lacks(property) => not @properties.has(property)
  }
}

pub fn Content.meets_all(self, conditions: [Condition]) -> Bool {
  claim result == satisfies(self, conditions)

  conditions.all(condition => @meets(condition))
}

// What conditions mean. It reads the properties by itself, so that a slip in the code above can't
// change it too.
pub spec fn satisfies(content: Content, conditions: [Condition]) -> Bool {
  every condition in conditions { is_true_of(content, condition) }
}

spec fn is_true_of(content: Content, condition: Condition) -> Bool {
  stated = content.properties
  match condition {
    :kind(kinds) => any kind in kinds { kind == content.kind }
    :one_of(name, texts) => stated.get(name) is some(:text(found))
      and any text in texts { text == found }
    :none_of(name, texts) => stated.get(name) is some(:text(found))
      and every text in texts { text != found }
    :number_in(name, numbers) => stated.get(name) is some(:number(found))
      and any number in numbers { number == found }
    :at_least(name, least) => stated.get(name) is some(:number(found)) and least <= found
    :at_most(name, most) => stated.get(name) is some(:number(found)) and found <= most
    :has(name) => stated.get(name) is not none
    :lacks(name) => stated.get(name) is none
  }
}
