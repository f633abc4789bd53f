# Reviews

Each review describes the page as it was at its commit. Since then:

- Bugs 1, 6 and 12 are fixed, and so is 10 apart from its line with "Ethiopian date". The lines in bugs 2 and 11 wait to be confirmed. README.md gives the limits of those rules.
- Bugs 3 to 5, 7 to 9 and 13 to 18 are open.
- The owner has settled both lists of questions as built, except that a date over 180 days off is confirmed even if it gives its year, and that an unknown word beside a morning or an afternoon can hold a request up.

## 8 January 2027, at 04a0b76

I read the code and its claims, and ran about 250 request lines in English and Amharic through it. In Chromium I tried moves, cancellations, edits, weekend hours, new ends of term, two tabs, full storage, a saved book cut in half, Pagume 6 in the converter, and 150 random steps. Pasting 300 repeats of sixteen weeks, and opening the list and the door, took under 5 s in all. No proved rule failed. Bugs 1 to 6 are in reading a request's words, and 7 and 8 in writing them out.

Unless it says otherwise, each line is pasted by itself on Friday 8 January 2027, the room is open 08:00–18:00 every day, term ends on 7 February, and there's no convention. "Booked" means with no question. Each bug's first line was seen on the page in Chromium.

### Bugs, worst first

1. **Naming the calendar settles the hours, and not the date.**
   - Input: `Law: Lab, 18 January (international calendar), 2-4`
   - Right: the attendant chooses between 08:00–10:00 and 14:00–16:00. The line says nothing about its count of hours and both are within opening hours, so SPEC.md requires the choice.
   - Seen: booked at 14:00–16:00, even once Law has local hours. `Law: Lab, Tir 10 (local calendar), 8-10` is booked at 14:00–16:00 too, though with `(Ethiopian calendar)` it asks. `በፈረንጅ አቆጣጠር` after a date does the same.
   - With Law's calendar set to Ethiopian, `Law: Exam, 3/6 (international calendar), 14:00-16:00` is booked on 10 February. It should be 3 June, as it is with `(Gregorian calendar)`, since "a request's own words come first".

2. **A batch's year puts the session in another year.**
   - Input: `Law: Lab, Tir 10 (2018 batch), 14:00-16:00`
   - Right: Monday 18 January 2027, or unclear. README.md says that a number that could count something else makes a request unclear, and `Tir 10, 2018 batch` is.
   - Seen: booked on Sunday 18 January 2026, almost a year ago. So the class is on no coming door sheet, and isn't listed as unclear. The same goes for `Tir 10 2018 batch` and `Tir 10, 2018 E.C. batch`. `18 January (2028 graduates)` is booked in 2028.

3. **"Monday to Friday" can lose days.**
   - Input: `Law: Lab, every Monday to Friday, 15 January, 14:00-16:00`
   - Right: sixteen sessions, on every weekday from 15 January, as `every Monday-Friday` gets with that date, or else unclear. README.md says that such a run takes in the days between.
   - Seen: booked once, on Monday 11 January, which is before the only date in the line.
   - `Law: Lab, every Monday to Friday, 11 January - 22 January, 14:00-16:00` should have ten sessions, as it does with `Monday-Friday`. It's unclear, and its card says "The weekday doesn't match the date. Tir 14, 2019 is 22 Jan 2027, a Friday."
   - `Law: Lab, every Monday up to Friday, 14:00-16:00` should have 21 sessions. It's booked with nine, on Mondays and Fridays alone. So is `every Monday -- Friday`.

4. **"In 2 weeks" is booked as "for 2 weeks".**
   - Input: `Law: Lab, Mondays, 14:00-16:00, starting in 2 weeks`
   - Right: 25 January and 1 February, or unclear, as README.md has it for words about when that the page can't follow. No word here is left over as a title.
   - Seen: booked on 11 and 18 January, just the two Mondays that weren't asked for. So is `ሕግ፦ ላብ፣ ዘወትር ሰኞ፣ 14:00-16:00፣ ከ2 ሳምንታት በኋላ` ("after 2 weeks"), though the English for that is unclear. `once in 2 weeks` gets the same two days, and should get 11 and 25 January.

5. **A number in a title or a remark becomes the schedule.**
   - Input: `IT: x86 assembly, every Mon and Wed, 14:00-16:00`
   - Right: eight sessions, to the end of term, or unclear by README.md's rule on a number that could count something else.
   - Seen: booked with 86 sessions, until 3 November, under the title "assembly".
   - `Law: Lab, Mondays, 14:00-16:00, 25x computers` gets 25 sessions and not four. With `1/2 of the class` in that place it gets one, on 1 February. `Law: Exam, Tir 3, 15-18 students`, which gives no hours, is booked at 15:00–18:00.

6. **"Evening" in a title rules out a daytime reading, unless a comma follows the title.**
   - Input: `Law: Lab for evening students on Saturdays 10-12`
   - Right: the attendant chooses between 10:00–12:00 and 16:00–18:00, as for `Law: Evening class, Saturdays, 10-12`. README.md says that being an evening class rules out no reading.
   - Seen: booked at 16:00–18:00, under the title "Lab, students". With Saturday at 08:00–12:00 it's unclear, and its card says "It could only mean 16:00–18:00 or 22:00–24:00". `Law: Evening class Saturdays 10-12` and `Law: Lab, Saturdays, 10-12 (evening students)` are booked at 16:00 too.

7. **Thirteen hours are written as one in the local count.**
   - Input: Saturday open 08:00–21:00, and `Art: Exam, 9 January, 8 am - 9 pm`
   - Right: local hours that end at 3:00 in the evening, as the door's line on that day's opening hours does.
   - Seen: the door, the list and the clash card give "ጠዋት 2:00–3:00" (morning), which is just what they'd give for 08:00–09:00. The room's card has "2:00–3:00 local".

8. **The door offers a choice between a date and itself.**
   - Input: `Law: Lab, Mondays until 10/6, 14:00-16:00`
   - Right: the door's list of unclear requests names the dates in doubt, 17 February and 10 June, as the request's card does.
   - Seen: "Is it 8 Jan 2027 or 8 Jan 2027?"

### For the owner to decide

These keep to the rules as they're written, but could hurt someone.

- **Should closing a day take a whole class off the door, unasked?** Paste `Law: Lab, every Wed and Sun, 14:00-16:00`, move all its Sundays to Fridays, and close on Sundays. All nine sessions go, though none is on a Sunday, and Room settings doesn't warn of it. This is README.md's open question.
- **Should new opening hours move a booked class without asking?** `Law: Lab, Saturdays, 1-3` is booked at 13:00–15:00. Set Saturday to 07:00–12:00, and it's booked at 07:00–09:00.
- **Should a date that has passed be confirmed when it gives its year?** `Law: Exam, 11 January 2026, 14:00-16:00`, a likely slip in January, is booked last year.
- **Should an unknown word hold a request up when it looks like part of the schedule?** `every Mon and Wendesday` is booked on Mondays alone. `no class on Fridays, Mondays` is booked on Fridays too, and a line that ends in `postponed` is booked. `Tir 3, 2½-4½ local time` is booked at 08:00–10:00, half an hour early.
- **Should correcting a mistyped end of term ask before lengthening classes?** With `Law: Lab, Mondays, 14-16`, save the end as 20 June 2026 and then as 20 June 2027. It goes from four sessions to 23 with no question, since it "starts after the old end".
- **Should Room settings undo what another tab has saved?** Open it in one tab, close on Sundays in another, and then change only the name in the first. Sunday is open again, and its requests are booked, with no message.
- **Should a cancellation outlast new hours?** Cancel a class on all the days of its clash, and then edit it to free hours. It stays canceled, and each day has to be restored from its card.

## 8 January 2027, second review, at b8a2478

I looked where the first review didn't, and ran about 370 new request lines through the code, some with a convention set. In Chromium I tried the list's search and filter, double clicks, printing in dark mode, a phone's width, dates typed a key at a time, midnight in Addis Ababa with the Move dialog open, and rewording an example. Pasting 1,500 single requests, and opening the list and the door, took under 10 s in all. No proved rule failed. Bugs 9 to 16 book the wrong thing with no question, and 17 and 18 are in what's shown.

The settings are the first review's, and so is "booked". The numbers go on from its bugs, which are all still open. Each bug's first input was seen on the page in Chromium.

### Bugs, worst first

9. **"Ethiopian" after the hours is ignored, and the class is six hours out.** This is the reverse of bug 1.
   - Input: ሕግ has international hours, and `ሕግ፦ ላብ፣ ጥር 3፣ ከ2-4 ሰዓት በኢትዮጵያ አቆጣጠር` ("2-4 o'clock by the Ethiopian count")
   - Right: 08:00–10:00, as with `ከ2-4 በኢትዮጵያ ሰዓት አቆጣጠር`, or a question. The page says that "a request's own words come first".
   - Seen: booked at 14:00–16:00, "by convention". The same goes for `Law: Lab, Tir 3, 2-4 (Ethiopian)` and `2-4 o'clock Ethiopian`. With local hours, `Law: Lab, 11 January, 2-4 (European)` is booked at 08:00–10:00.

10. **One more word beside "afternoon" or "morning" cancels it, if a comma comes first.**
    - Input: Law has local hours, and `Law: Lab, Tir 3, 2-4, in the afternoon please`
    - Right: 14:00–16:00, as it is without "please", or without the last comma. README.md says that a request is booked as if the words that the page doesn't know weren't there, and that a local convention doesn't move "afternoon" into the morning.
    - Seen: booked at 08:00–10:00, under the title "Lab, in the afternoon please".
    - With no convention, `ሕግ፦ ላብ፣ ጥር 3፣ ጠዋት ላይ፣ 1-3` ("in the morning") is booked at 13:00–15:00, though it's unclear without ላይ. With Law's calendar set to Gregorian, `Law: Exam, 3/6, 14:00-16:00, Ethiopian date` is booked on 3 June, and not on 10 February.

11. **The second of two days is taken for a year.**
    - Input: `Law: Exam, January 27/28, 14:00-16:00`
    - Right: unclear or a question, as `27/28 January` and `January 12/13` are. README.md says that a number that could count something else makes a request unclear.
    - Seen: booked on 27 January 2028, so the exam is on none of this term's door sheets. `Tir 17/18` and `January 25/26` are booked on 25 January 2026, and `Tir 19/20` on 28 January 2028.

12. **"Monday afternoons" is booked once.**
    - Input: `Law: Lab, Monday afternoons from 11 January, 14:00-16:00`
    - Right: four sessions, as for `Mondays in the afternoon from 11 January`, or unclear. The page knows every word, and a repeat with no end runs to the end of term.
    - Seen: booked on 11 January alone. So is `Monday mornings from 11 January, 9-11`, and `ሕግ፦ ላብ፣ ሰኞ ሰኞ ከጥር 3 ጀምሮ፣ 14:00-16:00`, where the doubled weekday means "on Mondays".

13. **A dash doesn't end the department's name if a colon comes later, and the repeat can be lost in it.**
    - Input: `Law - every other week: Mondays 14:00-16:00`
    - Right: Law, on 11 and 25 January, as with a comma for the colon. README.md says that a name ends at a dash after a space, or where the schedule begins.
    - Seen: booked on all four Mondays, for a department called "Law - every other week". `Law - weekly - Lab: Tir 3, 14-16` is booked once. `Law - Moot: Tir 3, 2-4` makes a second department, which Law's convention doesn't reach.

14. **How long a session lasts is booked as when it is.**
    - Input: `Law: Exam, Tir 3, for 1 to 2 hours`
    - Right: unclear, since it gives no start and no end.
    - Seen: booked at 13:00–14:00. `Law: Exam, Tir 3, in the afternoon, for 2-3 hours` is booked for one hour, at 14:00–15:00.

15. **A count of Mondays is dropped into the title.**
    - Input: `Law: Lab for 2 Mondays, 14:00-16:00`
    - Right: two sessions, or unclear, as it is with a comma after "Lab". README.md says that a leftover number makes a request unclear.
    - Seen: booked on every Monday to the end of term, under the title "Lab for 2". `Law: Lab, the first two Mondays, 14:00-16:00` gets all four too.

16. **A convention that was only tried on an example can stay, and settle a real request.**
    - Input: on a first visit, set Physics to local hours, reword example #1 to `Biology: Lab, Tir 3, 2-4`, and remove the examples. Then paste `Physics: Lab, Tir 3, 2-4`.
    - Right: the attendant chooses. README.md says that such a convention goes when the example does, and that a reworded example is still one.
    - Seen: Conventions lists no department before the paste, but the request is booked at 08:00–10:00, "by convention".

17. **The list's filter splits one department by its spellings.**
    - Input: paste `IT: Intro, 11 January, 14-16`, `I.T.: Exam, 12 January, 14-16` and `it: Lab, 13 January, 14-16`, and filter Sessions by department.
    - Right: one choice, with three sessions. README.md says that these are one department, and Conventions shows them as one.
    - Seen: three choices, and picking "I.T." shows one session.

18. **"C++" and "C#" are both printed as "C".**
    - Input: `IT: C++ on Tir 3, 14:00-16:00`
    - Right: the title "C++", as `Law, C#, Tir 3, 2-4 pm` keeps its "#".
    - Seen: the door says "IT C", and `C# on Tir 3` gets the same title. `IT: Lab (group A) Tir 3, 2-4 pm` has the title "Lab (group A", and `IT: Node.js, Tir 3, 2-4 pm` has "Node, js".

### For the owner to decide

These keep to the rules as they're written, but could hurt someone.

- **Should a repeat's date need "from" to be its start, when unknown words are beside it?** `Law: Lab, Mondays, 14:00-16:00, 18 January excluded` is booked on 18 January and loses the 11th, though with `excluding 18 January` it's unclear. `Law: Lab, up to and including 25 January, Mondays, 14:00-16:00` starts on 25 January.
- **Should an interval or a start that follows one weekday apply to them all?** `Law: Lab, Mondays 14-16 and Fridays 14-16 every other week` makes the Mondays fortnightly too. `Law: Lab, Mondays 14-16, and from 25 January Wednesdays 14-16` loses the first two Mondays.
- **Should a local convention settle "7-9 pm" without asking?** It's booked at 13:00–15:00. With no convention, the page doubts that same reading and asks.
- **Should a slot that has already begun be offered?** At 14:00 on 8 January, with `Law: Lab, Fridays, 14-16` and `Art: Exam, 8 January, 15-17`, the suggestion for moving Law is 13:00–15:00 that day, and 08:00 is on offer too.
- **Should next term's request be skipped as a repeat of this term's?** With `Law: Lab, Mondays, 14:00-16:00`, move the end of term to 20 June and keep the old end. Pasting the line again adds nothing. A toast says that it's "already in the list", and the card says "Booked", though its last session is on 1 February.
- **Should the door mark the examples?** Until they're removed, it prints them as real bookings, and lists their clashes with real ones. And an example that's been reworded into a real request goes with "Remove the examples", which doesn't ask.
- **Should the search take a date as it's pasted?** "11 January", "Monday" and "2027-01-11" find nothing, though there's a session that day. "Tir 3" also finds 13 January and 3 February.
