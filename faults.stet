// Why a pattern or a table was refused, and how that's printed.

part of totalmap

// Why a pattern was refused. Each case holds the pattern, word or range that's at fault.
pub type PatternFault = bad_form(Text) | unknown_key(Text) | backward_range(Text)

// Why a line was refused, with the text that's at fault. E is the caller's failure.
pub type LineFault<E> =
  | bad_form(Text)
  | unknown_key(Text)
  | backward_range(Text)
  | refused_value(Text, E)

pub data BadLine<E> { number: Size, fault: LineFault<E> }

// Why a text couldn't be read. The lines are in order.
pub data BadLines<E> { name: Text, lines: List<BadLine<E>> }

// The text is the whole pattern or line.
fn bad_form_in(text: Str) -> PatternFault { :bad_form(text.trim_chars(blanks)) }

// A line can have any fault that a pattern can.
fn line_fault<E>(take fault: PatternFault) -> LineFault<E> {
  match take fault {
    :bad_form(text) => :bad_form(text)
    :unknown_key(word) => :unknown_key(word)
    :backward_range(range) => :backward_range(range)
  }
}

// It prints as the same fault in a line does.
PatternFault is Shown {
  fn text(self) -> Text { line_fault<Nothing>(self).text() }
}

// The caller's failure is left out, so that this can be printed whatever that is.
LineFault<E> is Shown {
  fn text(self) -> Text {
    match self {
      :bad_form(text) => "bad form: {on_one_line(text)}"
      :unknown_key(word) => "unknown key: {on_one_line(word)}"
      :backward_range(range) => "backward range: {on_one_line(range)}"
      :refused_value(value, _) => "refused value: {label_for(value)}"
    }
  }
}

BadLines<E> is Shown {
  fn text(self) -> Text {
    var report = counted(@lines.size, "bad line")
    for line in @lines {
      report.add("\n{on_one_line(@name)}:{line.number}: {line.fault}")
    }

    report
  }
}
