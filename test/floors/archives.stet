// Works out a loss that no plan for the workload `archives` can be below. Its zips have a size,
// which a table has no room for. So this tries each way to convert or drop the parts that's cheap
// enough to matter, and counts the zips as if a part could be split between them.

import ../../bench/workloads { Problem }
import ./tables { forms, stated, total_limit }

// Every part that's carried is charged as a guest, and that's refunded for each output.
data Choice { loss: Int, bytes: Int, can_go_alone: Bool }

data Search {
  choices: List<List<Choice>>,
  // The least that the parts from a position on can weigh, for each loss that they may have.
  least_bytes: List<List<Int?>>,
  most_outputs: Int,
  zip_bytes: Int,
  zip_loss: Int,
  zip_count: Int,
}

// If this is false, no plan loses so little.
pub fn might_lose(problem: Problem, most_loss: Int) -> Bool {
  mailbox = problem.containers[0]
  zip = problem.merges[0]
  :at_most_parts(most_outputs) = mailbox.limits[1].rule else panic("this limits the attachments")
  :each([:at_most(_, zip_bytes)]) = mailbox.limits[3].rule else panic("this limits a part's size")

  choices = problem.item.parts.map(part => {
    var found = forms(part.content, problem.conversions).map(form => Choice {
      loss: form.loss + zip.loss_per_guest,
      bytes: stated(form.content, "bytes"),
      can_go_alone: mailbox.admits(form.content),
    })

    if part.need is :optional(loss) { found.push(Choice { loss, bytes: 0, can_go_alone: true }) }
    found
  })

  allowance = most_loss + most_outputs * zip.loss_per_guest
  search = Search {
    least_bytes: least_bytes(choices, allowance),
    choices,
    most_outputs,
    zip_bytes,
    zip_loss: zip.loss,
    zip_count: problem.merges.size,
  }

  search.can_finish([], allowance, total_limit(mailbox).1)
}

fn least_bytes(choices: [List<Choice>], allowance: Int) -> List<List<Int?>> {
  var rows: List<List<Int?>> = [List.filled(allowance + 1, some(0))]
  for offered in reverse choices {
    row = List.filled_by(allowance + 1, loss => {
      offered
        .filter_map(choice => some(choice.bytes + try (try rows[0].get(loss - choice.loss))))
        .min()
    })

    rows.insert(0, row)
  }

  rows
}

fn Search.can_finish(self, chosen: [Choice], allowance: Int, room: Int) -> Bool {
  if allowance < 0 { return false }
  least = @least_bytes[chosen.size][allowance] else return false
  if least > room { return false }

  offered = @choices.get(chosen.size) else return @can_pack(chosen, allowance)

  // allow(may-not-terminate): each call chooses for one more part, of a few dozen at most.
  offered.any(
    choice => @can_finish(chosen + [choice], allowance - choice.loss, room - choice.bytes)
  )
}

// It's best to send the largest parts alone, and to zip the others.
fn Search.can_pack(self, chosen: [Choice], allowance: Int) -> Bool {
  alone = chosen.filter(choice => choice.can_go_alone).map(choice => choice.bytes).sorted()
  for zips in 0..=min(@zip_count, allowance / @zip_loss) {
    zipped = chosen.sum(choice => choice.bytes) - alone.last_items(@most_outputs - zips).sum()
    if zipped <= zips * @zip_bytes { return true }
  }

  false
}
