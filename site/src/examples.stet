// The requests that a first visit shows. Their dates are in the current week, so they never go
// stale.
import ./book { Book }
import ./language/names
import ./rules/calendar { Day, ethiopian, monday_of }

pub fn add_examples(edit into: Book, today: Day) {
  monday = monday_of(today)
  thursday = ethiopian(monday + 3)
  lines: List<Text> = [
    "Physics: Optics simulation, {names.ethiopian_day(monday + 1).english}, 2:00-4:00, weekly for 8 weeks",
    "Computer Science: Programming I, every Mon and Wed from {names.gregorian_day(monday)}, 9-11 am, for 10 weeks",
    survey_on(names.ethiopian_date(monday + 2).english),
    "ኬሚስትሪ፦ የሶፍትዌር ሥልጠና፣ {names.ethiopian_day(monday + 4).amharic}፣ ከሰዓት 8:00-10:30፣ በየሳምንቱ ለ6 ሳምንታት",
    "Registrar: Exit exam practice, {thursday.day}/{thursday.month}/{thursday.year}, 13:00-17:00",
    "Statistics: R clinic, {names.ethiopian_day(monday).english}, 7:30-9:30, every other week, 5 times",
    "Geography: Mapping workshop, Friday {names.ethiopian_day(monday + 5).english}, 3:00-6:00",
  ]
  into.paste(lines.join("\n"), today, is_example: true)
}

fn survey_on(date: Str) -> Text {
  "Statistics: Survey analysis, {date}, four to six in the morning"
}

// The survey has no year in an older book, and would be asked about if its day had passed.
pub fn update_examples(edit older: Book) {
  for edit request in older.requests {
    if not request.is_example { continue }
    day: Day = monday_of(request.pasted_on) + 2
    if request.text == survey_on(names.ethiopian_day(day).english) {
      request.text = survey_on(names.ethiopian_date(day).english)
    }
  }
}

pub fn example_book(today: Day) -> Book {
  var first = Book(today)
  add_examples(edit first, today)
  first
}
