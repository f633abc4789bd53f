fn texts(line: Str, meaning: Meaning) -> List<Text> {
  chunks(line).filter(it => it.meaning == meaning).map(it => Text(it.text.trim()))
}

test "labels are found with commas, dashes, tabs or nothing between the parts" {
  line = each(
    "Physics: Optics lab, Tir 3, 2-4",
    "Physics - Optics lab - Tir 3 - 2:00 - 4:00",
    "Physics\tOptics lab\tTir 3\t2-4",
    "Physics on Tir 3 from 2 to 4 for Optics lab",
  )
  expect texts(line, :label) == ["Physics", "Optics lab"]
  expect texts(line, :stray) == []
}

test "a full stop never ends a department's name, but still divides a title" {
  expect texts("Dept. of Law: Moot. Year 2, Tir 3, 2-4", :label)
    == ["Dept. of Law", "Moot", "Year 2"]
  expect texts("Law Dept., Moot. Tir 3. 2-4.", :label) == ["Law Dept.", "Moot"]
  expect texts("Inst. of Daily Life: Tir 3, 2-4", :label) == ["Inst. of Daily Life"]
  expect texts("Dept. of EC, Tir 3, 2-4", :label) == ["Dept. of EC"]
  expect texts("... Law: Tir 3, 2-4", :label) == ["Law"]
}

test "a name may begin with a word about hours, except in the clause that has the schedule" {
  line = each(
    "Intl.Law: Moot, Tir 3, 2-4",
    "Intl.Law, Moot, Tir 3, 2-4",
    "Intl.Law - Moot - Tir 3 - 2-4",
    "Tir 3\t2-4\tIntl.Law\tMoot",
  )
  expect texts(line, :label) == ["Intl.Law", "Moot"]
  expect texts("{each("Intl.Law", "Intl Law")} on Tir 3 from 2 to 4", :stray) == ["Law"]
}

test "every other mark ends a department's name" {
  mark = each(",", ";", ":", "|", "\t", " -", "፣", "፤", "፦")
  expect texts("Dept. of Law{mark} Moot, Tir 3, 2-4", :label) == ["Dept. of Law", "Moot"]
}

test "a title may have numbers, and words that could be about time" {
  title = each(
    "Year 2 evening class",
    "International trade",
    "Ethiopian history",
    "40 students",
    "Past papers",
    "\"Units 1-2\"",
    "\"All term papers\"",
  )
  expect texts("EC: Tir 3, 2-4, {title}", :label) == ["EC", title]
}

test "what might change the schedule is never taken for a title" {
  expect texts("Law: Tir 3-5 exam, 2-4", :stray) == ["5 exam"]
  expect texts("Law: Tir 3 and 5, 2-4", :stray) == ["5"]
  expect texts("Law: Mondays, 2-4, except holidays", :stray) == ["except holidays"]
  expect texts("Law: every Monday or Friday, 2-4", :stray) == ["or"]
  expect texts("Law: every Monday, 2-4, never on Friday", :stray) == ["never on Friday"]
  expect texts("Law: Mondays upto Tir 30, 2-4", :stray) == ["upto"]
  expect texts("Law: weekly 2-4, last session: Tir 30", :stray) == ["last session"]
  expect texts("Law: Mondays, 2-4, skip Tir 10", :stray) == ["skip"]
  expect texts("Law: Mondays, 2-4, for 2 months", :stray) == ["2 months"]
  expect texts("Law: Mondays, 2-4, from next week", :stray) == ["next week"]
  expect texts("Law: Tir 3, 2-4, bi-weekly", :stray) == ["bi"]
  expect texts("Law: cancel Tir 3, 2-4", :stray) == ["cancel"]
  expect texts("Law. Cancel Tir 3, 2-4", :stray) == ["Cancel"]
  expect texts("Law: Tir 3, half past 2 to 4", :stray) == ["half past"]
  expect texts("Law: ጥር 3፣ ከ2 እስከ 4 ተኩል", :stray) == ["ተኩል"]
  expect texts("Law: Tir 3 2-4 International trade", :stray) == ["trade"]
}

test "the chunks spell out the line" {
  line = "Law: moot court (Year 2), from Tir 3 - Tir 30, weekly 2:00–4:00 or so."
  expect chunks(line).map(it => it.text).join("") == line
}
