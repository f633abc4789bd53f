import ./plan { Plan }
import ./rules/helpers { day_at }

test "the examples raise the same questions on every day of a leap year" {
  today: Day = day_at("2027-01-04") + each(0..371)
  expect Plan(example_book(today)).unsettled().map(it => (it.department, it.status()))
    == [("Physics", :to_choose), ("Geography", :unclear)]
}
