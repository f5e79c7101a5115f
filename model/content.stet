// What a part is, and the conditions that limits and conversions put on it.

pub type Value = text(Text) | number(Int)

// A part's kind, such as "video", and its properties, such as its codec and its width.
pub data Content { kind: Text, properties: Map<Text, Value> = Map() }

// Every case but `kind` begins with a property's name. If the property is missing, or is text where
// a number is expected or the other way around, then only `has` or `lacks` can hold.
pub type Condition =
  | kind(List<Text>)
  | one_of(Text, List<Text>)
  | none_of(Text, List<Text>)
  | number_in(Text, List<Int>)
  | at_least(Text, Int)
  | at_most(Text, Int)
  | has(Text)
  | lacks(Text)

pub fn Content.new(kind: Str) -> Content { Content { kind } }

pub fn Content.with_text(take self, property: Str, text: Str) -> Content {
  @properties[property] = :text(text)
  self
}

pub fn Content.with_number(take self, property: Str, number: Int) -> Content {
  @properties[property] = :number(number)
  self
}

pub fn Content.text(self, property: Str) -> Str? {
  if @properties.get(property) is some(:text(text)) { text } else { none }
}

pub fn Content.number(self, property: Str) -> Int? {
  if @properties.get(property) is some(:number(number)) { number } else { none }
}

pub fn Content.meets(self, condition: Condition) -> Bool {
  match condition {
    :kind(kinds) => kinds.has(@kind)
    :one_of(property, texts) => @text(property) is some(text) and texts.has(text)
    :none_of(property, texts) => @text(property) is some(text) and not texts.has(text)
    :number_in(property, numbers) => @number(property) is some(number) and numbers.has(number)
    :at_least(property, least) => @number(property) is some(number) and number >= least
    :at_most(property, most) => @number(property) is some(number) and number <= most
    :has(property) => @properties.has(property)
    :lacks(property) => not @properties.has(property)
  }
}

pub fn Content.meets_all(self, conditions: [Condition]) -> Bool {
  conditions.all(condition => @meets(condition))
}
