import ./examples { add_examples }
import ./rules/helpers { day_of_pasting }

type Step = paste | show_examples | remove_examples | remove_real | remove_all

test "a convention outlasts every removal once it has had a real request" (steps: List<Step>) {
  var book = Book(day_of_pasting)
  book.paste("Physics: Tir 3, 2-4", day_of_pasting)
  book.conventions["physics"] = Conventions { counting: :local }
  for step in steps {
    match step {
      :paste => book.paste("Physics: Tir 4, 2-4", day_of_pasting)
      :show_examples => add_examples(edit book, day_of_pasting)
      :remove_examples | :remove_real | :remove_all => {
        going = book.requests.filter(
          it => step == :remove_all or it.is_example == (step == :remove_examples)
        )
        ids = going.map(it => it.id)
        _ = remove_requests(edit book, ids)
      }
    }

    expect book.conventions.get("physics") == Conventions { counting: :local }
  }
}
