import ../model/conversions { Change }
import ../model/items { Item, Part }
import ../model/limits { Rule }
import ./signs { signed_properties }

const halve = Conversion { name: "halve", changes: [:scale("bytes", 1, 2)], loss: 1 }
const zip = Merge { name: "zip", host: [], guests: [], adds: ["bytes"], loss: 1 }

fn is_size(
  limits: [Limit] = [],
  others: [Conversion] = [],
  merges: [Merge] = [],
  bytes: Int = 9,
) -> Bool {
  part = Part { name: "scan", content: Content("file").with_number("bytes", bytes) }
  conversions = others + [halve]
  usable = List.filled_by(conversions.size, at => Size(at))
  item = Item { container: "mail", parts: [part] }
  signed = signed_properties(item, conversions, usable, merges)
  Sizes.of([Container { name: "mail", limits }], conversions, usable, merges, signed).has("bytes")
}

fn is_size_under(when: [Condition], rule: Rule) -> Bool {
  is_size([Limit { name: "limit", when, rule }])
}

test is_size_under {
  [], :total_at_most("bytes", 5)                       => true
  [], :each([:at_most("bytes", 5)])                    => true
  [], :each([:at_least("bytes", 0)])                   => true
  [], :each([:at_least("bytes", 1)])                   => false
  [], :each([:number_in("bytes", [5])])                => false
  [:at_least("bytes", 5)], :at_most_parts(1)           => true
  [:at_least("bytes", 5)], :at_least_parts(1)          => false
  [:at_least("bytes", 5)], :total_at_most("pages", -1) => false
  [:at_most("bytes", 5)], :at_most_parts(1)            => false
}

test "a number isn't a size if a step asks for it to be large, or it can be negative" {
  expect is_size(others: [Conversion { ..halve, when: [:at_most("bytes", 5)] }], merges: [zip])
  expect not is_size(others: [Conversion { ..halve, when: [:at_least("bytes", 5)] }])
  expect not is_size(merges: [Merge { ..zip, host: [:at_least("bytes", 5)] }])
  expect not is_size(merges: [Merge { ..zip, guests: [:at_least("bytes", 5)] }])
  expect not is_size(bytes: -1)

  change: Change = each(:scale("bytes", -1, 1), :number("bytes", -1), :cap("bytes", -1))
  expect not is_size(others: [Conversion { ..halve, changes: [change] }])
  expect not is_size(merges: [Merge { ..zip, changes: [change] }])
}
