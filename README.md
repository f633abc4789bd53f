# Two Calendar Booking Converter

A page for the attendant of a computer room at an Ethiopian university. It turns requests written in Ethiopian or Gregorian dates, and in local or international hours, into one list of sessions in Amharic and English, and prints a schedule for the door. There's no server, and everything is kept in the browser.

It's written in Stet, whose pages are experimental. It has only been tried in Chromium.

    stet run --watch    # serves the page, and needs Node 22.15 or later
    stet test           # runs the tests, some of which need Chromium
    stet prove          # proves the claims
    stet release        # writes the site to site/dist

## Using it

1. **Requests.** Remove the examples, set the opening hours for weekdays, Saturday and Sunday and the end of term, and paste one request on each line. A card shows what was read as the date, the hours and the repeat. Answer its question, or set the department's conventions to say which calendar and count its requests use.

       Physics: Optics lab, Tir 3, 2:00-4:00, weekly for 6 weeks
       Law: Moot court, every Mon and Wed from 11 January until 26 March, 2-4 pm
       ኬሚስትሪ፦ ጥር 5 ቀን 2019 ዓ.ም. ከጠዋቱ 2:00 እስከ 4:00

2. **Sessions** has a card for each pair of requests that clash, where either side can be canceled or moved to a free slot. Under those is the whole list, to search, download, cancel from or move from.
3. **Door schedule** prints a week in both systems, with that week's clashes and every request that isn't settled.
4. **Convert** looks up a single date or time.

## The rules that are proved

The proofs start from the dates, hours, repeat and department that were read from a line, and end at the rows that the list, the door and the CSV are drawn from. They say nothing about a call that panics. `stet prove --list-claims` prints the claims.

A *reading* is one thing that a request's date or hours could mean, and an *answer* is the reading that the attendant chose. A request is *settled* once its date and its hours each have one reading picked, and nothing makes it unclear.

Several rules share these gaps:

- **Reading a line's words is only tested.** Wherever a rule speaks of what a request says or gives, it means what the page took it to say. REVIEWS.md has lines that are still misread, and booked with no question.
- **That each day gets the opening hours that were set for it is only tested.** The proofs would still hold if Saturday's setting were given to Sunday.
- **That clear hours are booked with no question is only partly proved.** It's proved where an answer or the convention picks the reading. It's only tested where neither does, as for "14:00-16:00" in a department with local hours or with no convention.
- **Each request is taken to have its own number.** That's proved for a new book, and for pasting, removing and restoring requests. It isn't for other changes, and a saved book's numbers are taken on trust.

**The calendars**

- **A date converted to the other calendar and back is the same day,** leap years included. That covers the Gregorian years 0 to 9999 and the Ethiopian years 1 to 9991. No Ethiopian date is skipped or repeated. That the calendars line up on the right day is only tested, against dates such as Adwa's, and so is which weekday a day is.

**The whole book**

- **With no convention set and both readings of a time within opening hours on any one of a request's days, the attendant must choose.** Just the readings that fit all its days are offered. The attendant also chooses between both readings of a date whose figures fit both calendars, unless its year is recent in one. Until one is chosen, the request has no session in the timetable, and is listed as unsettled.
- **Hours or dates that need confirming have no session until the attendant answers, and are listed as unsettled.** The rules on "pm", on a part of the day in a name, on evening classes and on years below say which need it.
- **The timetable is exactly the settled requests' sessions, less the canceled ones and with the moves that apply,** each once and in order. No request has two on one day. The unsettled list is exactly the other requests.
- Each request is read with its own answers, its own day of pasting and its own department's conventions. Finding the department's name, and which spellings are the same name, are only tested.
- **Every session is within its own day's opening hours. It was asked for on a day and at hours that its request could mean, and it's there or where the attendant moved it.** An unsettled request has none, moved or not.
- Every pair of sessions that share a minute is listed as a clash, and no other pair.
- There's a row for each session, with its day, its hours, where it was moved from and its request's department. It's marked as a clash just when another request shares a minute with it.
- Editing a request drops its answer about the date if the date now reads differently, and likewise for the hours. An edit that stops the line from being read drops both, even if it's only to the title. Nothing else changes but its text.

**Dates**

- A settled date has the day, the month and any year and weekday that were written, and agrees with itself if it's given twice.
- With no year, it's the first such day, counting from 90 days before the request was pasted. A last date counts from 90 days before the first date.
- An answer is never overruled. Only an answer, or a calendar or recent year that the request gives, goes against the department's convention.
- **No request whose single or first date is over 180 days before or after its day of pasting is booked until the attendant confirms it,** even if it gives its year, and whatever the convention. That the question shows the year in both calendars is only tested.
- **Where a request gives no year, the attendant confirms a doubtful guess,** whatever the convention. What the question says is only tested. A guess is doubtful in three cases:
  - A single or last date is before the day of pasting.
  - A repeat such as "for 6 weeks" or "6 times" has its last session before that day.
  - A single or first date is over 180 days after that day.
- A date is settled once it's answered. One that needs no confirming is also settled if it can be in the department's calendar, or has one meaning and no convention.

**Hours**

- **Once a request has its days, a reading fits just if the room is open for it on every one of them.** If none fits, the request is unclear. What fits while the date is still to choose or the repeat is refused, and which days the card names, are only tested.
- **With Saturday and Sunday the same as weekdays, a reading fits, and a day is open for it, just if it's within the weekdays' hours,** whatever the request's days. That nothing else has changed for such a book is only tested.
- A reading keeps the written figures, apart from local hours being six behind, and never goes against a count that's named. An "am" or "pm" binds only the time that it follows, so "11-1 pm" can start at 11:00. Bare hours that span less than twelve always have what was meant among their readings.
- **A part of the day rules out just the readings that have no minute in it.** Morning is before 12:00, afternoon is 12:00 to 18:00, daytime is 06:00 to 18:00, evening is from 16:00, and night is 18:00 to 06:00.
- **Opening hours alone never move an afternoon request into the morning.** They never settle a reading that starts before 12:00 for "afternoon", or before 16:00 for "evening". Of two parts of the day, the earlier counts. The question that the attendant gets instead is only tested.
- **A local convention doesn't move "pm" into the morning either.** If a request says "pm" or "afternoon", and neither "am" nor "morning", the convention doesn't settle hours that start before 12:00, and the attendant is asked as if it weren't set. This leaves out hours that have only one meaning.
- **Opening hours alone never start an evening class before 16:00.** The attendant confirms such a reading, unless the hours have one meaning. Being an evening class changes nothing else, and rules out no reading. Telling whether "evening" is part of its name or of its hours, and the hours that the question names, are only tested.
- **Hours are only booked wholly outside the morning or afternoon in a request's name once the attendant confirms them,** whatever the convention. This leaves out hours that have only one meaning. The name rules out no reading and changes nothing else, and every reading that fits is offered. Finding those words in the name, and telling them from the hours, are only tested.
- An answer is never overruled, and settles the hours for as long as it fits.
- With no answer, the department's convention settles the hours wherever it leaves one reading that fits, apart from the rules above on "pm" and on a morning or afternoon in the name. Hours are only settled against it if they have a single meaning, or if the request names the other count. A request that names it is read as if no convention were set.

**Repeats**

These and the rules on the end of term are about the days that are asked for. The attendant may move a session off them, even past the end.

- A request that doesn't repeat has just its one day. A repeat has exactly its wanted weekdays in its wanted weeks, each once, from its start to its end. Weeks run from Monday to Sunday. For "every other week", or any longer interval, they count from the week of the first wanted day on or after the start.
- **It ends with its last date, after its weeks, after its number of times, or with the last day of term.** One that follows the term stops sooner if the attendant has kept an earlier end for it.
- None lasts over 366 days. Opening hours aside, a repeat is only refused if it would, if it has no days, or if it starts in the year 9999. Which reason the card gives is only tested.

**Moving the end of term**

- **A class gains sessions from a new end of term only if the attendant lets it run on, or if it starts after the old end.** Any other repeat that a later end would lengthen keeps the old end, and nothing else about a request changes.
- "The old end" is whichever was saved last, even by mistake. New opening hours are outside this rule: they can book a request, unbook it or change its reading, with no question.
- No new end drops a kept end or puts it later, and no repeat that follows the term asks for a day after its kept end.
- Which requests the question counts, that those still unsettled are among them, and what its buttons pass on, are only tested. So is Undo of a removal from before the move.

**Clashes and moves**

- Each clash from today on is in just one of the groups that become clash cards, and no earlier clash is. That each pair of requests has a group of its own, the groups' order, and the cards themselves are only tested.
- **Moving to an offered slot never makes a clash.** Any two sessions that share a minute afterward were both in the same places before. The slot is checked again in the newest book, and the move is made just if it's still on offer. Otherwise nothing changes.
- The sessions that were picked then have the slot's weekday and hours, each in its own week, and every other session stays where it was. A move, putting one back, and their Undo change nothing but one request's moves. Where putting back and Undo leave its sessions is only tested.
- **No move loses, doubles, shortens or lengthens a session.** Whatever moves a book has, each session that's asked for and not canceled is in the timetable once, at its full length and in its own week.
- A move applies just while its request is settled, asks for its day and hours, doesn't also ask for the new day, and the new hours are within the new day's opening hours. What the card says about that is only tested.
- **No slot on offer is outside its own day's opening hours,** in any of the weeks that it's for.
- **The slots on offer are exactly the free ones,** as "Clashes and moves" below has them, and the suggestion is the nearest. Three things that this starts from are only tested: which later sessions go along, what a waiting request holds, and which days a request's other moves hold.

## What's only tested

Reading the words of a request, the reason that it's unclear, writing dates and hours out, saving, what each button changes, and all that the page shows. That includes picking the week's rows and clashes for the door, and writing the CSV. A generated test checks that a date and time as the page writes them, in either language, read back as the same session. Another checks that a department's convention reaches every spelling of its name, and no other department. Others check that a calendar's name never bears on the hours, that a part of the day in a title stays there, that a weekday with a start is never booked just once, that a repeat has just the weekdays that it asks for, that Undo gives back the book that there was, that a book which can't be read is reported until that's dismissed, and that a real convention outlasts the examples. A slow model of the rules on moves is compared with the sessions, the slots and the suggestion, through drawn moves, cancellations, edits, answers and opening hours, with short, late and closed weekend days. The list's layout is tested at 1280 pixels wide, in Latin letters.

A saved book's days and hours are checked for range as it's loaded. Its moves are checked then too, for keeping their length and their week, and for never putting two sessions on one day. Those, that hours end after they start, and that a day is in the years 0 to 9999, are checked at run time wherever the compiler can't prove them.

The page knows a fixed set of words. A leftover number, or a word such as "except", makes a request unclear, but words that it doesn't know become the title. So glance at each card: only what's highlighted affects the schedule.

## Opening hours

- Monday to Friday share their hours. Saturday and Sunday are each the same as weekdays, have their own hours, or are closed. New and older books start with both the same as weekdays. The room's card shows each that isn't, in both counts.
- No session, and no slot on offer, is outside its own day's opening hours.
- A reading of a request's hours fits only if the room is open for it on every day that the request asks for. A weekday that it names but never reaches, as when the term ends first, doesn't count. If no reading fits, the request is unclear and none of it is booked.
- A canceled, moved or past day counts too, as it's still a day that the request asks for. So closing on Sundays makes a request for Sunday unclear even if that session was canceled, was moved to Monday, or is over. Editing the request, or opening the day again, books it.
- Its card then names the days that can take none of its readings, or if there are none, those that rule one out. It gives their hours, or says that they're closed.
- One day's hours never choose another's. With no convention, a request waits if any one of its days is open for two readings, even if only one fits them all. Its card offers that one, and says which days rule the other out.
- While a request waits for its date, hours fit if they fit either reading of the date, and they're read again once that's chosen. Opening hours never choose a date. A repeat that's refused, as for starting after the term, goes by the weekdays that it names.
- An earlier end of term can book a repeat by leaving out a day that held it up. The page asks first. A repeat that's let run on to a later end becomes unclear if it gains a day that can't take it.
- On the door, a closed day says "Closed", and a day with its own hours gives them in both counts. The ruler runs from the week's earliest opening to its latest closing, and each day's bar covers that day's hours.

## Clashes and moves

- A card has the clashes of two requests from today on, and the tab counts the cards. They're in the order of their first clashes. Until a card is opened, its hours and its Move buttons are those of its first day. One click cancels either side on all of a card's days, and Undo brings back only what that click canceled. Earlier clashes stay marked in the list, on the door and on the request's card.
- Any session can be canceled. One that's today or later can be moved, alone or with every later one that its request asks for on the same weekday and that isn't canceled. That goes by the weekday that was asked for, wherever they are now. They all go to one weekday and time, and each stays in its own Monday-to-Sunday week.
- For each session being moved, a free slot keeps its length, starts on the hour or half hour, is within its day's opening hours, and is today or later. It may pass the end of the repeat or the term. It shares no minute with another request's session, or with a reading that a waiting request offers. It isn't on another day that its own request asks for, even a canceled one, or has been moved to.
- A waiting request holds every day of each reading that the room can take, even a canceled or moved one, and wherever a move would put it once it's answered.
- A slot that would change nothing is left out. The suggestion is the fewest days from where the first session now is, then the closest start, then the earlier. If the slot has been taken or the sessions have changed by the time that it's chosen, nothing moves, and the page says so.
- A move belongs to the day and hours that were asked for. It applies while the request is settled and asks for those, doesn't also ask for the new day, and the new hours are within the new day's opening hours. Otherwise it's kept, the request is booked without it, and the card says why. Sessions that a repeat gains later aren't moved.
- A move that doesn't apply still holds its day against the request's other sessions with the same hours, since two of them would be on one day if it applied again. Putting it back frees the day. It holds nothing against other settled requests.
- A card folds more than three moves behind their count, and says how many of them don't apply.
- A move that applies again can land in a clash, as can one that's put back or undone. It's then listed like any other.
- Moving a session again replaces its move, so "moved from" is always what was asked for. Moving it to where it was asked for drops its move.
- A cancellation belongs to the day that was asked for, so a session stays canceled whether or not its move applies.
- Undo of a move, or of putting one back, does nothing if one of its sessions has been moved since, or if another of the request's sessions has been moved to its day. The page says so.
- The list, the CSV and the door say where a session was moved from. In the list that's a line under its row. If its day changed, the door's old day says where it went. The CSV has that in two last columns, one for each system.

## Other rules and limits

- A department's name ends at a colon, a comma, a semicolon, a bar, a tab or a dash after a space, or where the schedule begins. A full stop (. or ።) doesn't end it, so "Law. Moot" is one name. A name such as "Ext. Evening" needs a colon after it, or its last word is read as the schedule.
- Case, spacing and full stops don't make a different department, so "I.T.", "I T" and "it" are one. If an older book has conventions for two such spellings that disagree, that convention counts as not set.
- "International calendar" means Gregorian, and "local calendar" means Ethiopian. A calendar's name bears on the date alone, and comes before the department's convention. በፈረንጅ አቆጣጠር names the calendar straight after a date, or beside one that can be Gregorian, and otherwise the count of hours. "E.C." or "G.C." straight after a date names the calendar even if "time" follows.
- "Am" and "pm" needn't mean the international count, since "2 am" can mean 08:00.
- A request that says both "daytime" (ከቀኑ) and "afternoon" is an afternoon one. "Night" has no start, so among the hours, that word alone never calls for confirming.
- Where only the opening hours would pick a reading that starts before its afternoon or evening, or a local one for "am" or "pm", the attendant confirms it, and the question names the likelier hours that the room is closed for. Hours that have one meaning need no confirming, and nor do those that a convention settles, apart from the rules on "pm" and on a morning or afternoon in the name.
- A request is an evening class if its title or its department's name has the whole word "evening", "night", ማታ or ምሽት, with or without the የ, ለ, በ or ከ that Amharic joins to it. "Movie nights" isn't one.
- A part of the day that stands among words that the page doesn't know stays in the title, and rules out no reading. If the title or the department's name has "morning" or "afternoon", in either language and even in quotation marks, hours with more than one meaning are confirmed before they're booked wholly outside it. With both words, they have to have a minute in each.
- A part of the day still goes with the hours, in the same clause as the schedule, if it comes straight before them, or after "in the", "at", ከ or በ. So it does straight after the schedule, if it's plural or ከሰዓት, or if "for" or a bracket comes next. But before a word such as "class", "program" or "students", it's always in the title.
- That rule has limits, since the words can't always tell a title from the hours:
  - "Movie night 7-9" and "10-12 in the evening lab" are read as evening hours. A comma or quotation marks keep the word in the title.
  - An evening in the title never overrules a convention. So with international hours, "10-12, in the evening please" is booked at 10:00.
  - "Daytime", and a word for the evening that doesn't make an evening class, have no effect in a title.
  - Hours with one meaning are booked whatever the title says, as in "Morning class, 14:00-16:00". So are any with one minute in its part of the day.
- In figures, the day comes before the month, unless the year comes first.
- A year is recent if it's within two of the one in which the request was pasted.
- A first and a last date are in one calendar, and one that names it speaks for the other. So "from 11/1 until Megabit 20" starts in September.
- A number that looks like a year straight after a date is taken for its year, as in "Tir 10 (2018 batch)" or "January 27/28", and the rule on 180 days is all that catches it. That has limits:
  - A wrong year that lands within 180 days is booked, as "Hamle 20 (2018 batch)" is if it's pasted on 8 January 2027.
  - The rule goes by a repeat's first date as it's written, and not by its sessions or its last date.
  - The days count from pasting, even after an edit. Choosing between two calendars confirms the date that's chosen.
  - The question offers only what was written. For another year, edit the request.
  - If the room isn't open for it on the far day, the request is unclear, and its card gives that reason in place of the question.
- A request gives a year if any of its dates has one, even a date that only restates another. With no year, a repeat of so many weeks or times is confirmed if its last session is before the day of pasting, even if its last week isn't over.
- A repeat with no start begins when it's pasted, and one with no end runs to the end of term. A number of times lasts until its last session, but a number of weeks lasts all of them, so "53 times" can fit in 366 days and "53 weeks" can't. Holidays aren't skipped, and a canceled day isn't made up.
- When a later end of term would lengthen repeats that gave no end and start by the old one, the page says how many, gives both ends in both calendars, and the attendant lets them all run on or keeps the old end. Backing out saves none of the room's settings. A card shows its kept end, which outlasts an edit, and can let it run on after all.
- That question counts a repeat that lasts "all semester", one with a reading still on offer that would be lengthened, and one that lacks its hours. It can't count a line whose dates or repeat can't be read, or that has a leftover word, so once that's corrected it runs to the end of term as it then is. A request that Undo brings back after a move keeps the old end.
- A repeat that would run for over a year is unclear, so an earlier end of term can book it. The page asks about that too.
- A number that could count something else makes a request unclear, as in "2 times weekly", "Year 2 classes" or "Tir 10, 2018 batch". Write "weekly, 6 times" for six in all, and put such a title in quotation marks.
- "Once a week" means "weekly". "For the whole semester", "all semester" and "throughout the semester", or the same with "term", mean until the end of term, and are unclear unless the request also says how it repeats. A title that contains one, such as "All term papers", needs quotation marks. "This semester", "for the entire term" and the like mean the same, but only when they aren't part of a title.
- A word that the page doesn't know becomes the title. So a request with "postponed", "GMT", "second semester" or "break from Tir 10" is booked as if the words that it doesn't know weren't there.
- Words that say nothing but when, in a way that the page can't follow, make a request unclear. Examples are "for a week", "weekdays", "in the late evening", "four thirty", and numbers in Amharic words.
- A weekday has to match its date, and a date that's given in both calendars has to agree with itself. That goes for a last date too, as in "until Tir 21 (29 January)". In "from Tir 1 (Saturday)" or "until Tir 21 (Friday)", the lone weekday in brackets describes the date, and isn't a day to repeat on. So does one without brackets, if the repeat has days of its own, as in "Mondays until Tir 21, Friday".
- A weekday with "mornings", "afternoons", "evenings" or "nights" repeats weekly, and so does a doubled Amharic weekday, as in ሰኞ ሰኞ. That goes for all the weekdays that are listed with it. Any other weekday with a date that it starts from is unclear, unless the request says how it repeats. The limits are these:
  - A start is known by words such as "from", "starting", "commencing", "as of", "onwards", ከ and ጀምሮ. Without one, "Monday afternoon, 11 January" is booked once, and so is "Monday, start date 11 January".
  - With no weekday, "from 11 January" and "afternoons from 11 January" are booked once.
  - A plural in the title makes no repeat, as in "Movie nights, Monday 11 January".
  - "From 11 January, Mon, Wed afternoons" is unclear, since Monday may only describe the date. Put the days first.
- A dash between two dates means "until", unless they're in different calendars. "Tir 3 - 11 January" is one date given twice, so write "Tir 3 until 26 March" in full.
- "Tue-Thu" and "Tuesdays to Thursdays" are three days, and take in Wednesday, but "Mon-Wed-Fri" is a list.
- A repeat's weekdays are listed together, and share one interval. So "Mondays, starting Saturday" and "Mondays and every other Friday" are unclear.
- A clash cancels nothing by itself. A session may start as another ends.
- A line that's already in the list isn't pasted again. Editing a request's date or hours drops the answer about them.
- An older book is read by today's rules, and keeps its answers. If a date that was chosen goes against the calendar that its request names, the request waits, and its card says what was chosen.
- "Remove all" asks first, with the count, and can be undone while its toast shows.
- A saved book that can't be read gives way to the examples. Every screen says so, and offers the unread text as a download, until the attendant dismisses that. If it's lost again before that, each text is a file of its own. The browser keeps what was last dismissed as "book.aside".
- An example that's been reworded is still an example, and goes with the others.
- A convention that was only tried on an example goes when the example does. One that has had a real request stays.
- The owner has settled the questions in REVIEWS.md as the page was built, apart from the rules above on a part of the day in a title and on far dates.
- There's one room.
- No native speaker has checked the Amharic. It was written on a machine with no Ge'ez font, so its layout has only been seen in Latin letters, which the page falls back on there. That spelling is approximate.

## The code

In site/src/, rules/ has the calendars, hours, opening hours, decisions, repeats, clashes and moves, reading/ turns a line into what it asks for, and language/ writes both languages. book.stet is what's saved, plan.stet works the sessions out from it, term.stet moves its end of term, slots.stet finds the free slots, moving.stet moves sessions to them, state.stet holds the book and the plan, and views/ draws them.

The page uses Stet's look, data_table, tabs, dialog, toasts and icons. It leaves these parts:

- **data_table, for the door sheet and the month.** They're a poster and a calendar, whose empty days have to show, with nothing to sort or filter. The free slots are buttons to choose from, and not rows.
- **code_view's field, for pasting.** Requests are prose, and its lines don't wrap.
- **undo.** It keeps whole copies, which would erase another tab's work. A toast's Undo reverses only its own change.
- **uploads.** Requests are pasted, and there's nowhere to send a file.
