// Reading a table into a builder: the sources that its lines get, and how bad lines are reported.

import totalmap { Assignment, BadLine, Builder }
import ./helpers { report_of }
import ./samples { Day, Level, Visit }

data NotANumber { text: Text }

fn whole_number(text: Str) -> Int { text.to_int() else fail NotANumber { text } }

fn weekday_fares(line_end: Str = "\n") -> Builder<Visit, Int> {
  lines = [
    "# weekday fares",
    "(mon..fri, (adult, *)) = 400",
    "",
    "( mon .. fri ,(child..staff, *) )=0",
    "(sat, *) = 700",
  ]

  var builder = Builder<Visit, Int>.new()
  builder.read_table(lines.join(line_end) + line_end, "rates", whole_number)
  builder
}

test "each line is a slice, named by its number, and gaps don't fail the reading" {
  builder = weekday_fares(each("\n", "\r\n"))
  expect builder.assignment((:fri, (:staff, 23))) == Assignment { value: 0, source: "rates:4" }
  report = report_of(builder)
  expect report.lines()[..2] == ["0 conflicts, 72 missing keys", "(sun, (adult, 0)) has no value"]
}

test "a text may agree with what the builder holds, and a conflict is left for finishing" {
  var agreeing = weekday_fares(), clashing = weekday_fares()
  agreeing.read_table("(sat..sun, *) = 700", "extra", whole_number)
  expect report_of(agreeing) == "finished"

  clashing.read_table("(sat..sun, *) = 700\n(fri..sat, (adult, 23)) = 700", "extra", whole_number)
  expect report_of(clashing) == """
    1 conflict, 0 missing keys
    (fri, (adult, 23)) has different values from rates:2 and from extra:2
    """
}

test "every bad line is listed, and nothing is assigned" {
  typos = [
    `* = 1`,
    `(mon, (adlut, 9)) = 1`,
    `(fri..mon, *) = 1`,
    `(mon, (adult, 24)) = x`,
    `(mon, *) = ten`,
    `(mon, *) 5`,
    `(mon, *) =`,
    `(mon, *) = "5" 6`,
    `(mon, *) = "\xff"`,
  ]

  var builder = weekday_fares()
  expect builder.read_table(typos.join("\n"), "typos", whole_number) fails failure
    and failure.lines == [
      BadLine { number: 2, fault: :unknown_key("adlut") },
      BadLine { number: 3, fault: :backward_range("fri..mon") },
      BadLine { number: 4, fault: :unknown_key("24") },
      BadLine { number: 5, fault: :refused_value("ten", NotANumber { text: "ten" }) },
      BadLine { number: 6, fault: :bad_form(typos[5]) },
      BadLine { number: 7, fault: :bad_form(typos[6]) },
      BadLine { number: 8, fault: :bad_form(typos[7]) },
      BadLine { number: 9, fault: :bad_form(typos[8]) },
    ]
    and "{failure}".split('\n').list() == [
      `8 bad lines`,
      `typos:2: unknown key: adlut`,
      `typos:3: backward range: fri..mon`,
      `typos:4: unknown key: 24`,
      `typos:5: refused value: ten`,
      `typos:6: bad form: (mon, *) 5`,
      `typos:7: bad form: (mon, *) =`,
      `typos:8: bad form: (mon, *) = "5" 6`,
      `typos:9: bad form: (mon, *) = "\xff"`,
    ]
  expect report_of(builder).starts_with("0 conflicts, 72 missing keys\n")
  expect report_of(builder) == report_of(weekday_fares())
}

fn read_days(text: Str, name: Str = "days") -> Builder<Day, Int> {
  var builder = Builder<Day, Int>.new()
  builder.read_table(text, name, whole_number)
  builder
}

test "a fault in the pattern wins over one in the value" {
  expect read_days(each("sun =", `sun = "`, "sun = x")) fails failure
    and failure.lines == [BadLine { number: 1, fault: :unknown_key("sun") }]
}

test "a bad line prints on one line, whatever it and the name hold" {
  expect read_days("mon = 1\r", "a\nb") fails failure
    and "{failure}" == "1 bad line\n" + `a\x0ab:1: bad form: mon = 1\x0d`
  expect read_days(`mon = "1\x0a"` + "\nm\ron = 1\n\r\r\nm\u{1b}on = 1") fails other
    and "{other}".split('\n').list() == [
      `4 bad lines`,
      `days:1: refused value: "1\x0a"`,
      `days:2: bad form: m\x0don = 1`,
      `days:3: bad form: \x0d`,
      `days:4: unknown key: m\x1bon`,
    ]
}

test "blank lines and comments are skipped, but counted" {
  expect read_days("").missing().count() == 3
  builder = read_days(" \t\r\n\n\t # tue = \"\n \tmon\t=\t1 \t\n#")
  expect builder.assignment(:mon) == Assignment { value: 1, source: "days:4" }
  expect builder.missing().count() == 2
}

test "the caller is asked once for each line that has no other fault" {
  var builder = Builder<Day, Int>.new(), asked = List<Text>()
  expect builder.read_table("* = 1\nsun = 2\nmon = x\nmon =\ntue = \"3\"", "days", text => {
    asked.push(text)
    whole_number(text)
  }) fails _

  expect asked == ["1", "x", "3"]
}

test "a user's own keys are found by their labels, unless two share one" {
  var builder = Builder<(Level, Day), Int>.new()
  builder.read_table("(low, mon) = 1", "levels", whole_number)
  expect builder.missing().count() == 9 - 1
  builder.read_table("(*, mon) = 1", "levels", whole_number)
  expect builder.missing().count() == 9 - 3
  expect builder.read_table("(high, mon) = 1", "levels", whole_number) fails failure
    and failure.lines == [BadLine { number: 1, fault: :unknown_key("high") }]
}
