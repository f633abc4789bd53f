# Reviews

## 8 January 2027, at 04a0b76

I read the code and its claims, and ran about 250 request lines in English and Amharic through it. In Chromium I tried moves, cancellations, edits, weekend hours, new ends of term, two tabs, full storage, a saved book cut in half, Pagume 6 in the converter, and 150 random steps. Pasting 300 repeats of sixteen weeks, and opening the list and the door, took under 5 s in all. No proved rule failed. Bugs 1 to 6 are in reading a request's words, and 7 and 8 in writing them out.

Unless it says otherwise, each line is pasted by itself on Friday 8 January 2027, the room is open 08:00–18:00 every day, term ends on 7 February, and there's no convention. "Booked" means with no question. Each bug's first line was seen on the page in Chromium.

### Bugs, worst first

1. **Naming the calendar settles the hours, and not the date.**
   - Input: `Law: Lab, 18 January (international calendar), 2-4`
   - Right: the attendant chooses between 08:00–10:00 and 14:00–16:00. The line says nothing about its count of hours and both are within opening hours, so SPEC.md requires the choice.
   - Seen: booked at 14:00–16:00, even once Law has local hours. `Law: Lab, Tir 10 (local calendar), 8-10` is booked at 14:00–16:00 too, though with `(Ethiopian calendar)` it asks. `በፈረንጅ አቆጣጠር` after a date does the same.
   - With Law's calendar set to Ethiopian, `Law: Exam, 3/6 (international calendar), 14:00-16:00` is booked on 10 February. It should be 3 June, as it is with `(Gregorian calendar)`, since "a request's own words come first".

2. **A batch's year puts the session in another year.**
   - Input: `Law: Lab, Tir 10 (2018 batch), 14:00-16:00`
   - Right: Monday 18 January 2027, or unclear. README.md says that a number that could count something else makes a request unclear, and `Tir 10, 2018 batch` is.
   - Seen: booked on Sunday 18 January 2026, almost a year ago. So the class is on no coming door sheet, and isn't listed as unclear. The same goes for `Tir 10 2018 batch` and `Tir 10, 2018 E.C. batch`. `18 January (2028 graduates)` is booked in 2028.

3. **"Monday to Friday" can lose days.**
   - Input: `Law: Lab, every Monday to Friday, 15 January, 14:00-16:00`
   - Right: sixteen sessions, on every weekday from 15 January, as `every Monday-Friday` gets with that date, or else unclear. README.md says that such a run takes in the days between.
   - Seen: booked once, on Monday 11 January, which is before the only date in the line.
   - `Law: Lab, every Monday to Friday, 11 January - 22 January, 14:00-16:00` should have ten sessions, as it does with `Monday-Friday`. It's unclear, and its card says "The weekday doesn't match the date. Tir 14, 2019 is 22 Jan 2027, a Friday."
   - `Law: Lab, every Monday up to Friday, 14:00-16:00` should have 21 sessions. It's booked with nine, on Mondays and Fridays alone. So is `every Monday -- Friday`.

4. **"In 2 weeks" is booked as "for 2 weeks".**
   - Input: `Law: Lab, Mondays, 14:00-16:00, starting in 2 weeks`
   - Right: 25 January and 1 February, or unclear, as README.md has it for words about when that the page can't follow. No word here is left over as a title.
   - Seen: booked on 11 and 18 January, just the two Mondays that weren't asked for. So is `ሕግ፦ ላብ፣ ዘወትር ሰኞ፣ 14:00-16:00፣ ከ2 ሳምንታት በኋላ` ("after 2 weeks"), though the English for that is unclear. `once in 2 weeks` gets the same two days, and should get 11 and 25 January.

5. **A number in a title or a remark becomes the schedule.**
   - Input: `IT: x86 assembly, every Mon and Wed, 14:00-16:00`
   - Right: eight sessions, to the end of term, or unclear by README.md's rule on a number that could count something else.
   - Seen: booked with 86 sessions, until 3 November, under the title "assembly".
   - `Law: Lab, Mondays, 14:00-16:00, 25x computers` gets 25 sessions and not four. With `1/2 of the class` in that place it gets one, on 1 February. `Law: Exam, Tir 3, 15-18 students`, which gives no hours, is booked at 15:00–18:00.

6. **"Evening" in a title rules out a daytime reading, unless a comma follows the title.**
   - Input: `Law: Lab for evening students on Saturdays 10-12`
   - Right: the attendant chooses between 10:00–12:00 and 16:00–18:00, as for `Law: Evening class, Saturdays, 10-12`. README.md says that being an evening class rules out no reading.
   - Seen: booked at 16:00–18:00, under the title "Lab, students". With Saturday at 08:00–12:00 it's unclear, and its card says "It could only mean 16:00–18:00 or 22:00–24:00". `Law: Evening class Saturdays 10-12` and `Law: Lab, Saturdays, 10-12 (evening students)` are booked at 16:00 too.

7. **Thirteen hours are written as one in the local count.**
   - Input: Saturday open 08:00–21:00, and `Art: Exam, 9 January, 8 am - 9 pm`
   - Right: local hours that end at 3:00 in the evening, as the door's line on that day's opening hours does.
   - Seen: the door, the list and the clash card give "ጠዋት 2:00–3:00" (morning), which is just what they'd give for 08:00–09:00. The room's card has "2:00–3:00 local".

8. **The door offers a choice between a date and itself.**
   - Input: `Law: Lab, Mondays until 10/6, 14:00-16:00`
   - Right: the door's list of unclear requests names the dates in doubt, 17 February and 10 June, as the request's card does.
   - Seen: "Is it 8 Jan 2027 or 8 Jan 2027?"

### For the owner to decide

These keep to the rules as they're written, but could hurt someone.

- **Should closing a day take a whole class off the door, unasked?** Paste `Law: Lab, every Wed and Sun, 14:00-16:00`, move all its Sundays to Fridays, and close on Sundays. All nine sessions go, though none is on a Sunday, and Room settings doesn't warn of it. This is README.md's open question.
- **Should new opening hours move a booked class without asking?** `Law: Lab, Saturdays, 1-3` is booked at 13:00–15:00. Set Saturday to 07:00–12:00, and it's booked at 07:00–09:00.
- **Should a date that has passed be confirmed when it gives its year?** `Law: Exam, 11 January 2026, 14:00-16:00`, a likely slip in January, is booked last year.
- **Should an unknown word hold a request up when it looks like part of the schedule?** `every Mon and Wendesday` is booked on Mondays alone. `no class on Fridays, Mondays` is booked on Fridays too, and a line that ends in `postponed` is booked. `Tir 3, 2½-4½ local time` is booked at 08:00–10:00, half an hour early.
- **Should correcting a mistyped end of term ask before lengthening classes?** With `Law: Lab, Mondays, 14-16`, save the end as 20 June 2026 and then as 20 June 2027. It goes from four sessions to 23 with no question, since it "starts after the old end".
- **Should Room settings undo what another tab has saved?** Open it in one tab, close on Sundays in another, and then change only the name in the first. Sunday is open again, and its requests are booked, with no message.
- **Should a cancellation outlast new hours?** Cancel a class on all the days of its clash, and then edit it to free hours. It stays canceled, and each day has to be restored from its card.
