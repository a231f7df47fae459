// A swimming pool's price list, with a rate in cents for each weekday and customer class.
import totalmap { Builder, KeySet, TotalMap, fix_first, fold_first, product, set_column, set_row }

type Day = mon | tue | wed | thu | fri | sat | sun
type Class = adult | child | staff

fn main() {
  weekend = KeySet<Day>.of([:sat, :sun])
  public = KeySet<Class>.of([:staff]).complement()

  var builder = Builder<(Day, Class), Int>.new()
  set_column(edit builder, :staff, TotalMap.filled(0), "staff perk")
  builder.set_slice(product(weekend.complement(), public), 400, "weekday rate")
  builder.set((:sat, :adult), 700, "Saturday rate")

  // This draft has gaps, and a rule that forgets about the staff.
  var draft = copy builder
  set_row(edit draft, :sun, TotalMap.filled(500), "Sunday rate")
  _ = draft.finish() catch problems { Console.print("The draft is refused:\n{problems}\n") }

  builder.set_slice(builder.missing(), 500, "standard rate")
  rates = builder.finish()

  Console.print("An adult on Saturday: {rates.get((:sat, :adult))}")
  Console.print("Everyone on Sunday: {fix_first(rates, :sun)}")
  Console.print("A whole week: {fold_first(rates, 0, (take sum, _, rate) => sum + rate)}")

  free = KeySet<Class>.matching(class => rates.get((:mon, class)) == 0)
  Console.print("Free on Monday: {free}, and paying: {free.complement()}")
}
