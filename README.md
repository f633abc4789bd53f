# Two Calendar Booking Converter

This page is for the attendant of a computer room at an Ethiopian university. Requests for the room come in Ethiopian or Gregorian dates, and in international hours or in local ones, which count from about dawn, so that two o'clock can mean eight. The page turns them into one list of sessions in Amharic and English, asks about what could mean two things, and prints a schedule for the door. It has no server, and keeps everything in the browser.

## From requests to a door sheet

You need Stet, and Node 22.15 or later. Run this in the project's folder, and open http://127.0.0.1:8080.

    stet run --watch

A date with no year is counted from the day that it's pasted. This example is pasted on **Friday 8 January 2027**, and on another day the page may ask about its years.

1. A first visit shows examples, so click **Remove the examples**. The room starts out open 08:00–18:00 every day, and its term ends after sixteen weeks. **Room settings** changes both.
2. Paste these lines, and click **Add requests**.

       Physics: Optics lab, Tir 3, 2:00-4:00, weekly for 6 weeks
       Law: Moot court, every Mon and Wed from 11 January until 26 March, 2-4 pm
       ኬሚስትሪ፦ ጥር 5 ቀን 2019 ዓ.ም. ከጠዋቱ 2:00 እስከ 4:00

3. Each line gets a card, which highlights what was read as the date, the hours and the repeat. Glance at each, since the page knows only a fixed set of words. The cards for Law and ኬሚስትሪ (Chemistry) say "Booked". The one for Physics asks "Both readings fall within opening hours. Which is meant?", and offers 08:00–10:00 and 14:00–16:00.
4. Click **08:00–10:00**. To settle all of that department's requests that way, you could set its hours to Local under **Conventions** instead.
5. Open **Sessions**, which lists all 29 sessions, to search, download, cancel or move. If you had chosen 14:00–16:00, it would also have a card for the clash with Law on six Mondays.
6. Open **Door schedule**, click the arrow for the next week, and then **Print**. Each day and time is in both systems. The week's clashes, and any request that isn't settled, would be listed under them. The other five days say "Not booked", and these two have sessions:

   | Day | Local hours | International hours | Who |
   |-|-|-|-|
   | ሰኞ ጥር 3, Monday 11 Jan | ጠዋት 2:00–4:00 | 08:00–10:00 | Physics Optics lab |
   | | ከሰዓት 8:00–10:00 | 14:00–16:00 | Law Moot court |
   | ረቡዕ ጥር 5, Wednesday 13 Jan | ጠዋት 2:00–4:00 | 08:00–10:00 | ኬሚስትሪ |
   | | ከሰዓት 8:00–10:00 | 14:00–16:00 | Law Moot court |

The last screen, **Convert**, looks up a single date or time.

## What's proved, and what's only tested

It's proved that a date converts to the other calendar and back, and that the attendant must choose when no convention is set and two readings of a time are within opening hours. It's also proved that the timetable has exactly the settled requests' sessions, that each is within opening hours, that every clash is found, and that moving to an offered slot never makes one. The rules below say which others are proved.

The proofs start from the dates, hours, repeat and department that were read from a line, and end at the rows that the list, the door and the CSV are drawn from. They say nothing about a call that panics.

**Reading a line's words is only tested,** and [some lines are misread](#known-limits). So where a proved rule speaks of what a request says, it means what the page took it to say. Also only tested are why a request is unclear, what each question says, writing dates and hours out, saving, what each button changes, and all that the page shows, including the door's choice of a week's rows and the CSV's text.

## The rules

A rule that ends in *Proved* is proved, apart from anything that it then names. The others are only tested.

A *reading* is one thing that a request's date or hours could mean, and an *answer* is the reading that the attendant chose. A department's *conventions* say which calendar and which count of hours it uses. A request is *settled* once its date and its hours each have one reading picked. It *waits* while the attendant has to choose or confirm one, and is *unclear* if it has to be corrected.

### The brief's two rules

- **A date converted to the other calendar and back is the same day,** leap years included. That covers the Gregorian years 0 to 9999 and the Ethiopian years 1 to 9991. No Ethiopian date is skipped or repeated. *Proved.* That the calendars line up on the right day, and which weekday a day is, are only tested.
- **When no convention is set and both readings of a time are within opening hours, the attendant must choose.** Any one of the request's days that's open for both is enough, so one day's hours never choose another's. Just the readings that fit all its days are offered. *Proved.* The card says which days rule another out, which is only tested.

### The timetable

- The timetable is exactly the settled requests' sessions, less the canceled ones and with the moves that apply, each once and in order. No request has two on one day. A request that waits or is unclear has none, and is listed as unsettled. *Proved.*
- Every session was asked for on a day and at hours that its request could mean, and is there or where the attendant moved it. *Proved.*
- Each request is read with its own answers, its own day of pasting and its own department's conventions. *Proved.* Finding the department's name, and which spellings are the same name, are only tested.
- An answer is never overruled. It settles the date or the hours for as long as the request can mean it, and the hours fit. *Proved.*
- There's a row for each session, with its day, its hours, where it was moved from and its request's department. *Proved.*

### Departments and titles

- A department's name ends at a colon, a comma, a semicolon, a bar or a tab. It ends sooner at a dash after a space, or where the schedule begins, unless that mark is a colon with no number or weekday before it. A full stop (. or ።) doesn't end a name, so "Law. Moot" is one. "Ext. Evening" needs a colon after it, or its last word is read as the schedule.
- Case, spacing and full stops make no difference to a convention, so "I.T.", "I T" and "it" share one.
- Words that the page doesn't know become the title. So a request with "postponed", "GMT", "second semester" or "break from Tir 10" is booked as if those words weren't there. Nothing in quotation marks is read as the schedule.
- Some words make a request unclear, since they bear on when it is in a way that the page can't follow. Examples are "except", "for a week", "weekdays", "in the late evening", "four thirty", and numbers in Amharic words.
- So do some numbers that could count something else, as in "Tir 3 and 5", "2 times weekly", "Year 2 classes" or "Tir 10, 2018 batch". Write "weekly, 6 times" for six in all, and put a title that has a number in quotation marks.

### Dates and calendars

- In figures, the day comes before the month, unless the year comes first.
- A settled date has the day, the month and any year and weekday that were written, and agrees with itself if it's given twice. That goes for a last date too, as in "until Tir 21 (29 January)". *Proved.*
- A first and a last date are in one calendar, and one that names it speaks for the other. So "from 11/1 until Megabit 20" starts in September.
- With no convention, the attendant chooses between both readings of figures that fit both calendars, unless their year is recent in one. A recent year is within two of the year of pasting. *Proved.*
- A date that needs no confirming is settled if it can be in the department's calendar, or has one meaning and no convention. Only an answer, or a calendar or recent year that the request gives, goes against the convention. *Proved.*
- "International calendar" means Gregorian, and "local calendar" means Ethiopian. Such a name bears on the date alone, and comes before the convention. "E.C." or "G.C." straight after a date names the calendar even if "time" follows. በፈረንጅ አቆጣጠር names it straight after a date, or beside one that can be Gregorian, and otherwise names the count of hours.
- A dash between two dates means "until", unless they're in different calendars. "Tir 3 - 11 January" is one date given twice, so write "Tir 3 until 26 March" in full.

### Years

- A date with no year is the first such day, counting from 90 days before the request was pasted. A last date counts from 90 days before the first date. A request gives a year if any of its dates has one, even a date that only restates another. *Proved.*
- Whatever the convention, the attendant confirms the date in these cases. *Proved.*
  - A single or first date is over 180 days before or after the day of pasting, even if it gives its year.
  - No year is given, and a single or last date is before the day of pasting.
  - No year is given, and a repeat such as "for 6 weeks" or "6 times" has its last session before that day, even if its last week isn't over.
- The 180 days count from pasting, even after an edit. They go by a repeat's first date as it's written, and not by its sessions or its last date.
- The question shows the year in both calendars, and offers only what was written. For another year, edit the request. Choosing between two calendars confirms the date that's chosen. If the room isn't open for the request on the far day, it's unclear, and its card gives that reason instead.
- A date that has passed is booked with no question if it gives its year and is within the 180 days.
- A number that looks like a year straight after a date is taken for its year, as in "Tir 10 (2018 batch)" or "January 27/28". Only the 180 days catch that, so "Hamle 20 (2018 batch)", pasted on 8 January 2027, is booked in July 2026.

### Hours and conventions

- A reading keeps the written figures, apart from local hours being six behind, and never goes against a count that's named. Bare hours that span less than twelve always have what was meant among their readings. *Proved.*
- "Am" and "pm" bind only the time that they follow, so "11-1 pm" can start at 11:00. They needn't mean the international count, since "2 am" can mean 08:00.
- With no answer, the convention settles the hours wherever it leaves one reading that fits, apart from the rules below on "pm" and on a morning or afternoon in the name. Hours are only settled against it if they have a single meaning, or if the request names the other count, as in "2-4 local time". That request is read as if no convention were set. *Proved.*
- So with local hours, "7-9 pm" is booked at 13:00–15:00, though with no convention it would have to be confirmed.
- With no convention, the only reading that fits is booked, unless another rule has the attendant choose or confirm. Hours with a single meaning, such as "14:00-16:00", are booked if they fit, whatever the convention or the title says. That these raise no question is only tested.

### Parts of the day

A part of the day can go with the hours, as in "2-4 in the afternoon", or be in the request's *name*, which is its title and its department's name. Morning is before 12:00, afternoon is 12:00 to 18:00, daytime is 06:00 to 18:00, evening is from 16:00, and night is 18:00 to 06:00. Hours with a single meaning never need confirming.

With the hours:

- It rules out just the readings that have no minute in it. *Proved.*
- Opening hours alone never settle a reading that starts before 12:00 for "afternoon", or before 16:00 for "evening". Of two parts of the day, the earlier counts. *Proved.* "Daytime" (ከቀኑ) with "afternoon" counts as the afternoon, and "night" has no start.
- The attendant confirms such a reading, and also a local one for "am" or "pm" that only the opening hours would pick. The question names the likelier hours that the room is closed for.
- A local convention doesn't move "pm" into the morning. If a request says "pm" or "afternoon", and neither "am" nor "morning", it doesn't settle hours that start before 12:00, and the attendant is offered what they would be if it weren't set. *Proved.*

In the name:

- It rules out no reading. All that it can do is to have the attendant asked, with every reading that fits on offer. *Proved.*
- Whatever the convention, hours that have no minute in a morning or an afternoon in the name have to be confirmed. With both words, they need a minute in each. *Proved.*
- Opening hours alone never start an evening class before 16:00, and the attendant confirms such a reading. An evening never overrules a convention. *Proved.* So with international hours, "10-12, in the evening please" is booked at 10:00.
- "Morning" and "afternoon" count in either language, and even in quotation marks. An evening class has the whole word "evening", "night", ማታ or ምሽት, with or without the የ, ለ, በ or ከ that Amharic joins to it. "Movie nights" isn't one. "Daytime", and other words for the evening, have no effect.

Telling the two apart:

- A part of the day that stands among words that the page doesn't know stays in the title. Before a word such as "class", "program" or "students", it always does.
- Otherwise, in the same clause as the schedule, it still goes with the hours if it comes straight before them, or after "in the", "at", ከ or በ. So it does straight after the schedule, if it's plural or ከሰዓት, or if "for" or a bracket comes next.
- So "Movie night 7-9" and "10-12 in the evening lab" are read as evening hours. A comma or quotation marks keep the word in the title.

### Opening hours

- Monday to Friday share their hours. Saturday and Sunday are each the same as weekdays, have their own hours, or are closed. New and older books start with both the same as weekdays, and the room's card shows each that isn't, in both counts.
- No session, and no slot on offer in any of its weeks, is outside its own day's opening hours. *Proved.* That each day gets the hours that were set for it is only tested, here and in the other rules.
- Once a request has its days, a reading *fits* just if the room is open for it on every one of them. If none fits, the request is unclear, and none of it is booked. With Saturday and Sunday the same as weekdays, it makes no difference which the days are. *Proved.*
- A canceled, moved or past day counts too, but not a weekday that a repeat names and never reaches. So closing on Sundays makes a whole class for Wednesdays and Sundays unclear, even if all its Sundays have been moved. Editing the request, or opening the day again, books it.
- The card then names the days that can take none of its readings, or if there are none, those that rule one out. It gives their hours, or says that they're closed.
- While a request waits for its date, hours fit if they fit either reading of the date, and they're read again once that's chosen. Opening hours never choose a date. A repeat that's refused, as for starting after the term, goes by the weekdays that it names.
- New opening hours can book a request, unbook it or change its reading, with no warning. "Saturdays, 1-3" goes from 13:00–15:00 to 07:00–09:00 if Saturday is set to 07:00–12:00.

### Repeats

These rules, and those on the end of term, are about the days that are asked for. The attendant may move a session off them.

- A request that doesn't repeat has just its one day. A repeat has exactly its wanted weekdays in its wanted weeks, each once, from its start to its end. Weeks run from Monday to Sunday. For "every other week", or any longer interval, they count from the week of the first wanted day on or after the start. *Proved.* Holidays aren't skipped, and a canceled day isn't made up.
- A repeat ends with its last date, after its weeks, after its number of times, or with the last day of term, unless the attendant has kept an earlier end for it. *Proved.* One with no start begins when it's pasted, and one with no end follows the term.
- None lasts over 366 days. Opening hours aside, a repeat is only refused if it would, if it has no days, or if it starts in the year 9999. *Proved.* A number of times lasts until its last session, but a number of weeks lasts all of them, so "53 times" can fit and "53 weeks" can't.
- "Once a week" means "weekly". "For the whole semester", "all semester" and "throughout the semester", or the same with "term", mean until the end of term, and are unclear unless the request also says how it repeats. A title such as "All term papers" needs quotation marks. "This semester", "for the entire term" and the like mean the same, but only outside a title.
- "Tue-Thu" and "Tuesdays to Thursdays" are three days, but "Mon-Wed-Fri" is a list. A run with "to" is misread if a date follows it, as the known limits show.
- A repeat's weekdays are listed together, and share one interval and one start. So "Mondays, starting Saturday" and "Mondays and every other Friday" are unclear.
- In "from Tir 1 (Saturday)" or "until Tir 21 (Friday)", the lone weekday in brackets describes the date, and isn't a day to repeat on. So does one without brackets, if the repeat has days of its own, as in "Mondays until Tir 21, Friday".
- A weekday with "mornings", "afternoons", "evenings" or "nights" repeats weekly, and so does a doubled Amharic weekday, as in ሰኞ ሰኞ. That goes for all the weekdays that are listed with it. A plural in the title makes no repeat, as in "Movie nights, Monday 11 January". "From 11 January, Mon, Wed afternoons" is unclear, since Monday may only describe the date, so put the days first.
- Any other weekday with a start is unclear, unless the request says how it repeats. A start is known by words such as "from", "starting", "commencing", "effective", "as of", "onwards", ከ and ጀምሮ. Without one, "Monday afternoon, 11 January" and "Monday, start date 11 January" are booked once. So are "from 11 January" and "afternoons from 11 January", which have no weekday.

### Moving the end of term

- A class gains sessions from a new end of term only if the attendant lets it run on, or if it starts after the old end. Any other repeat that a later end would lengthen keeps the old end, and nothing else about a request changes. *Proved.* The old end is whichever was saved last, so correcting one that was typed too early can lengthen classes with no question.
- No new end drops a kept end or puts it later, and no repeat that follows the term asks for a day after its kept end. *Proved.* A card shows its kept end, which outlasts an edit, and can let it run on after all.
- The question about a later end says how many repeats it would lengthen, and gives both ends in both calendars. The attendant lets them all run on, or keeps the old end. Backing out saves none of the room's settings.
- It counts a repeat that lasts "all semester", one with a reading still on offer that would be lengthened, and one that lacks its hours. It can't count a line whose dates or repeat can't be read, or that has a leftover word, so once that's corrected it runs to the end of term as it then is. A request that Undo brings back after the end has moved keeps the old end.
- A repeat that's let run on becomes unclear if it gains a day that can't take it, or would last over a year. An earlier end can book such a repeat, and the page asks about that too.

### Clashes and cancellations

- Every pair of sessions that share a minute is listed as a clash, and no other pair, so a session may start as another ends. A row is marked just when it's in one. *Proved.* A clash cancels nothing by itself.
- Each clash from today on is in just one of the groups that become cards, and no earlier clash is. *Proved.* Earlier ones stay marked in the list, on the door and on the request's card.
- Each pair of requests has one card, in the order of their first clashes, and the tab counts the cards. Until a card is opened, its hours and its Move buttons are those of its first day. One click cancels either side on all of a card's days, and Undo brings back only what that click canceled.
- Any session can be canceled. A cancellation belongs to the day that was asked for, so it stays whether or not a move applies, and even if the request is edited to other hours. Each day is restored from the request's card.

### Moving sessions

- A session that's today or later can be moved, alone or with every later one that its request asks for on the same weekday and that isn't canceled. That goes by the weekday that was asked for, wherever they are now.
- The slots on offer are exactly the free ones, less any that would change nothing. *Proved.* Which later sessions go along, what a waiting request holds, and which days other moves hold are only tested. For each session being moved, a free slot:
  - keeps its length, starts on the hour or half hour, and is in its own week, even past the end of the repeat or the term;
  - is today or later, even if its hours have already begun today;
  - shares no minute with another request's session, or with what a waiting request holds. That's every day of each reading that the room can take, even a canceled or moved one, and wherever a move would put it once it's answered;
  - isn't on another day that its own request asks for, even a canceled one, or that its other moves hold.
- The suggestion is the fewest days from where the first session now is, then the closest start, then the earlier. *Proved.*
- Moving to an offered slot never makes a clash. The slot is checked again in the newest book, and the move is made just if it's still on offer. The sessions that were picked then have its weekday and hours, and every other stays where it was. *Proved.* If nothing moves, the page says so.
- Whatever moves a book has, each session that's asked for and not canceled is in the timetable once, at its full length and in its own week. *Proved.*
- A move belongs to the day and hours that were asked for. It applies just while its request is settled and asks for those, doesn't also ask for the new day, and the room is open for the new hours. *Proved.* Otherwise it's kept, the request is booked without it, and the card says why. Sessions that a repeat gains later aren't moved.
- A move holds its new day against the request's other sessions with the same hours, even while it doesn't apply, since two would be on one day if it applied again. Putting it back frees the day. One that doesn't apply holds nothing against other settled requests.
- Moving a session again replaces its move, so "moved from" is always what was asked for. Moving it to where it was asked for drops its move.
- A move, putting one back, and their Undo change nothing but one request's moves. *Proved.* Undo does nothing, and says so, if one of its sessions has been moved since, or if another of the request's has been moved to its day. A move that applies again, is put back or is undone can land in a clash, which is listed like any other.
- A card folds more than three moves behind their count, and says how many don't apply. The list says where a session was moved from in a line under its row, and the CSV in two last columns, one for each system. So does the door, where a day that a session left says where it went.

### The door

- A closed day says "Closed", and a day with its own hours gives them in both counts. The ruler runs from the week's earliest opening to its latest closing, and each day's bar covers that day's hours.
- Until the examples are removed, the door prints them as real bookings, and lists their clashes.

### Pasting, editing and removing

- A line that's already in the list isn't pasted again, even if it's last term's and has kept its old end.
- Editing a request drops its answer about the date if the date now reads differently, and likewise for the hours. An edit that stops the line from being read drops both, even if it's only to the title. Nothing else changes but its text. *Proved.*
- "Remove all" asks first, with the count, and can be undone while its toast shows.
- "Remove the examples" doesn't ask, and an example that's been reworded goes with the others. Removing a department's last example also removes its convention, unless that has had a real request.

### The saved book

- A book has one room.
- An older book is read by today's rules, and keeps its answers. If a date that was chosen goes against the calendar that its request names, the request waits, and its card says what was chosen. If two spellings of a department have conventions that disagree, that convention counts as not set.
- A book that can't be read gives way to the examples. Every screen says so, and offers the unread text as a download, until the attendant dismisses that. If it's lost again before that, each text is a file of its own. The browser keeps what was last dismissed as "book.aside".
- As a book is loaded, its days and hours are checked for range, and its moves for keeping their length and their week, and for never putting two sessions on one day. Those, that hours end after they start, and that a day is in the years 0 to 9999, are also checked at run time wherever the compiler can't prove them.
- The proofs take each request to have its own number. That's proved for a new book, and for pasting, removing and restoring requests. It isn't for other changes, and a saved book's numbers are taken on trust.
- Room settings saves all that it showed when it was opened, so it undoes what another tab has set there meanwhile.

## Known limits

Each line here is pasted on Friday 8 January 2027, with the term ending on 7 February, the room open 08:00–18:00 and no convention, unless it says otherwise.

These are misread, and booked with no question:

| Line | What the page does |
|-|-|
| `Law: Lab, every Monday to Friday, 15 January, 14:00-16:00` | It takes "to Friday, 15 January" for a last date, and books only Monday 11 January. "Monday-Friday" works. |
| `Law: Lab, Mondays, 14:00-16:00, starting in 2 weeks` | It reads "for 2 weeks", and books 11 and 18 January. |
| `IT: x86 assembly, every Mon and Wed, 14:00-16:00` | It books 86 sessions of "assembly". Quotation marks keep the title whole. |
| `Law: Lab for 2 Mondays, 14:00-16:00` | It books all four Mondays, under the title "Lab for 2". |
| `Law: Exam, Tir 3, for 1 to 2 hours` | It takes the length for the hours, and books 13:00–14:00. |
| `Law: Lab, Tir 3, 2-4 (Ethiopian)`, where Law has international hours | It books 14:00–16:00. "Ethiopian time" works. |
| `Law: Exam, 3/6, 14:00-16:00, Ethiopian date`, where Law has the Gregorian calendar | It books 3 June, and not 10 February. "3/6 E.C." works. |
| `Law - every other week: Mondays 14:00-16:00` | It books all four Mondays, for a department called "Law - every other week". |
| `Law: Lab, every Mon and Wendesday, 14:00-16:00` | It puts the unknown word in the title, and books Mondays alone. |
| `Law: Lab, Mondays, 14:00-16:00, 18 January excluded` | It starts on 18 January, since a repeat's date is its start even with no "from". |
| `Law: Lab, Mondays 14-16 and Fridays 14-16 every other week` | It makes the Mondays fortnightly too. A start that follows one weekday applies to all in the same way. |

These are in what's shown or kept:

- Local hours name only the part of the day in which they start. With Saturday open until 21:00, `Art: Exam, 9 January, 8 am - 9 pm` is written "ጠዋት 2:00–3:00", as if it lasted one hour.
- The door's question names only first dates. For `Law: Lab, Mondays until 10/6, 14:00-16:00` it asks "Is it 8 Jan 2027 or 8 Jan 2027?" The card has both last dates.
- A title can lose its marks. `IT: C++ on Tir 3, 14:00-16:00` has the title "C". A comma after it keeps them.
- The list's filter goes by spelling, so "IT", "I.T." and "it" are three choices there.
- The search goes by the words that the list shows. "11 Jan" finds a session, but "11 January" finds none, and "Tir 3" also finds 13 January and 3 February.
- A convention stays if its example is reworded to another department. Set Physics to local hours, reword example #1 to `Biology: Lab, Tir 3, 2-4`, and remove the examples. `Physics: Lab, Tir 3, 2-4` is then booked at 08:00–10:00, "by convention".

No native speaker has checked the Amharic. It was written on a machine with no Ge'ez font, so its layout has only been seen in Latin letters, which the page falls back on there. That spelling is approximate. Stet's pages are experimental, and this one has only been tried in Chromium.

## The code

    stet test                   # runs the tests, some of which need Chromium
    stet prove                  # proves the claims
    stet prove --list-claims    # prints them
    stet release                # writes the site to site/dist

It's all in site/src/.

- reading/ turns a line into what it asks for. The top of chunks.stet lists its passes.
- rules/ has the calendars, hours, opening hours, clashes and moves. stages.stet runs the three stages, which each have a file, and their rules are in rules/proofs/. The brief's two are `gregorian_date_comes_back`, with `ethiopian_date_comes_back`, and `the_attendant_must_choose`.
- book.stet is what's saved, and plan.stet works the sessions out from it. term.stet moves its end of term, slots.stet finds the free slots, and moving.stet moves sessions to them.
- state.stet holds the book and the plan, language/ writes both languages, and views/ draws the screens.

To add a reason for a request to wait, give `DateDoubt` or `HoursDoubt` a case, and return it from that stage's `doubt_about`. The compiler then asks for its sentence in language/explain.stet.

Tests are filed by subject, beside the code, and share the three helpers.tests files. Many draw their inputs, such as the one in which a date and time as the page writes them read back as the same session. moving.tests compares the sessions, the slots and the suggestion with a slow model, through drawn moves, cancellations, edits, answers and opening hours. readme.tests runs the example above and most of the known limits. The list's layout is tested at 1280 pixels wide, in Latin letters. Keep the model and every spec function apart from the code that it checks, even where it looks like a copy.

The page uses Stet's look, data_table, tabs, dialog, toasts and icons. It leaves these parts:

- **data_table, for the door sheet and the month.** They're a poster and a calendar, whose empty days have to show, with nothing to sort or filter. The free slots are buttons to choose from, and not rows.
- **code_view's field, for pasting.** Requests are prose, and its lines don't wrap.
- **undo.** It keeps whole copies, which would erase another tab's work. A toast's Undo reverses only its own change.
- **uploads.** Requests are pasted, and there's nowhere to send a file.
