// The marks that keep a packing list from passing for a good one. Each shows in the head of every
// page, in the file's name, and as a warning on the first page.
import ./issue { Cancellation }
import ./review { Term }
import ./words

// `warns_in_file` is whether the CSV file has the warning too, and `style` is its class on paper.
pub table MarkKind | in_head: Text | in_file_name: Text | warns_in_file: Bool | style: Literal {
  sample           | "Sample"      | "Sample"           | true                | "stamp"
  draft            | "DRAFT"       | "DRAFT"            | false               | "draft"
  cancelled        | "Cancelled"   | "CANCELLED"        | true                | "stamp"
}

pub data Mark { kind: MarkKind, warning: Text }

// The marks are in the order that they're printed.
pub fn marks_of(
  is_sample: Bool,
  unmet: [Term] = [],
  cancelled: Cancellation? = none,
) -> List<Mark> {
  var marks = List<Mark>()
  if is_sample {
    marks.push(Mark {
      kind: :sample,
      warning: "Sample. This cocoa is invented, and can't be shipped.",
    })
  }

  if not unmet.is_empty() {
    warning = "DRAFT. These terms of the contract aren't met: {words.term_names(unmet)}."
    marks.push(Mark { kind: :draft, warning })
  }

  if cancelled is some(record) {
    marks.push(Mark { kind: :cancelled, warning: words.cancellation(record) })
  }

  marks
}
