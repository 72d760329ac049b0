// What a preview, a close and a closed payroll show.
import json { Json }
import server/row_ids
import ./names { NamedUncovered, NamedUnsupported, Names }
import ./pay_lines { PayLine }
import ./unmatched { Uncovered, Unsupported }

pub data Total { substitute_id: Int, substitute_name: Text, cents: Int }
pub Total is Json
pub Total is row_ids.Searchable { skip substitute_name }

fn totals_of(lines: [PayLine], people: Names) -> List<Total> {
  claim result.sum(total => total.cents) == lines.sum(line => line.cents)

  by_substitute = lines.chunks_by(line => line.substitute_id)
  proof sum_by_pieces(lines, by_substitute, line => line.cents)
  by_substitute.map(theirs => {
    substitute_id = theirs[0].substitute_id
    Total {
      substitute_id,
      substitute_name: names.name_of(people, substitute_id),
      cents: theirs.sum(line => line.cents),
    }
  })
}

pub data Report {
  total_cents: Int,
  totals: List<Total>,
  pay_lines: List<PayLine>,
  back_pay: List<PayLine>,
  uncovered: List<NamedUncovered>,
  unsupported: List<NamedUnsupported>,
}

pub Report is Json

// The lines are in order of substitute.
pub fn Report.new(
  lines: [PayLine],
  uncovered: [Uncovered],
  unsupported: [Unsupported],
  people: Names,
) -> Report {
  // A close saves every line, so the two lists have to show them all.
  claim is_permutation(result.pay_lines + result.back_pay, lines)

  // The pay office pays out the same, whichever part of the report it goes by.
  claim result.total_cents == result.totals.sum(total => total.cents)
  claim result.total_cents
    == result.pay_lines.sum(line => line.cents) + result.back_pay.sum(line => line.cents)

  // What's paid goes by the lines alone, whatever people are called, and even if they share a name.
  claim result.pay_lines == lines.filter(line => not line.is_back_pay)
  claim result.back_pay == lines.filter(line => line.is_back_pay)
  claim result.totals.map(total => (total.substitute_id, total.cents))
    == lines
      .chunks_by(line => line.substitute_id)
      .map(theirs => (theirs[0].substitute_id, theirs.sum(line => line.cents)))

  // Each name belongs to the person whose id is beside it.
  claim every total in result.totals {
    people.get(total.substitute_id) == some(total.substitute_name)
  }

  claim every each in result.uncovered {
    people.get(each.listed.value.teacher_id) == some(each.teacher_name)
  }

  claim every each in result.unsupported {
    people.get(each.listed.value.substitute_id) == some(each.substitute_name)
      and people.get(each.listed.value.teacher_id) == some(each.teacher_name)
  }

  // Naming the periods loses none, and keeps their order.
  claim result.uncovered.map(each => each.listed.value) == uncovered
  claim result.unsupported.map(each => each.listed.value) == unsupported

  Report {
    total_cents: lines.sum(line => line.cents),
    totals: totals_of(lines, people),
    pay_lines: lines.filter(line => not line.is_back_pay),
    back_pay: lines.filter(line => line.is_back_pay),
    uncovered: uncovered.map(each => NamedUncovered(each, people)),
    unsupported: unsupported.map(each => NamedUnsupported(each, people)),
  }
}
