# Two Calendar Booking Converter

A page for the attendant of a computer room at an Ethiopian university. It turns requests written in Ethiopian or Gregorian dates, and in local or international hours, into one list of sessions in Amharic and English, and prints a schedule for the door. There's no server, and everything is kept in the browser.

It's written in Stet, whose pages are experimental. It has only been tried in Chromium.

    stet run --watch    # serves the page, and needs Node 22.15 or later
    stet test           # runs the tests, some of which need Chromium
    stet prove          # proves the claims
    stet release        # writes the site to site/dist

## Using it

1. **Requests.** Remove the examples, set the opening hours and the end of term, and paste one request on each line. A card shows what was read as the date, the hours and the repeat. Answer its question, or set the department's conventions to answer for all of its requests.

       Physics: Optics lab, Tir 3, 2:00-4:00, weekly for 6 weeks
       Law: Moot court, every Mon and Wed from 11 January until 26 March, 2-4 pm
       ኬሚስትሪ፦ ጥር 5 ቀን 2019 ዓ.ም. ከጠዋቱ 2:00 እስከ 4:00

2. **Sessions** has the clashes, where either side can be canceled for that day, and the whole list, to search or download.
3. **Door schedule** prints a week in both systems, with that week's clashes and every request that isn't settled.
4. **Convert** looks up a single date or time.

## Open questions

- **Is the Amharic right?** No native speaker has checked it. It was written on a machine with no Ge'ez font, so its layout has only been seen in Latin letters, which the page falls back on there. That spelling is approximate.
- **Do "am" and "pm" mean the international count?** The page assumes that they needn't, since "2 am" can mean 08:00. If only the local reading is within opening hours and there's no convention, the attendant confirms it.
- **Is "daytime" (ከቀኑ) earlier than "afternoon", and when does "night" start?** The page treats a request that says both "daytime" and "afternoon" as an afternoon one. It gives night no start, so that word alone never calls for confirming.
- **Does the day always come before the month?** The page assumes so, unless the year comes first.

## The rules that are proved

The claims are in site/src/rules/.

- **A date converted to the other calendar and back is the same day,** leap years included. That covers the Gregorian years 0 to 9999 and the Ethiopian years 1 to 9991. No Ethiopian date is skipped or repeated. That the calendars line up on the right day is only tested, against dates such as Adwa's.
- **With no convention set and both readings of a time within opening hours, the attendant must choose.** Both are offered, and the request has no sessions until then. Bare hours that span less than twelve always have what was meant among their readings. Which readings a word such as "morning" rules out is only tested, and so is finding the request's department and its conventions.
- A session is within opening hours, and is something that the written hours could mean. Local hours are six behind.
- **Opening hours alone never move an afternoon request into the morning.** They never settle a reading that starts before 12:00 for "afternoon", or before 16:00 for "evening". Of two parts of the day, the earlier counts. Finding those words, and the question that the attendant gets instead, are only tested.
- The choice between readings follows the attendant's answer, and asks again if that no longer fits and another does. Otherwise it follows the department's convention wherever that leaves one reading that fits, and only goes against it when the words have a single meaning. The one exception is a request that names its count of hours, which is read as if a convention for the other count weren't set.
- A weekly repeat has exactly the wanted days between its first and last, each once. Working out its last day from "6 weeks" or the end of term is only tested.
- The timetable keeps every session that it's given, in order. It lists every pair that share a minute, and no other pair.

## What's only tested

Reading the words of a request, finding the readings of a date, writing dates and hours out, saving, Undo, and all that the page shows. A generated test checks that a date and time as the page writes them, in either language, read back as the same session. Another checks that a department's convention reaches every spelling of its name, and no other department.

The page knows a fixed set of words. A leftover number, or a word such as "except", makes a request unclear, but words that it doesn't know become the title. So glance at each card: only what's highlighted affects the schedule.

## Other rules

- A department's name ends at a colon, a comma, a semicolon, a bar, a tab or a dash after a space, or where the schedule begins. A full stop (. or ።) doesn't end it, so "Law. Moot" is one name. A name such as "Ext. Evening" needs a colon after it, or its last word is read as the schedule.
- Case, spacing and full stops don't make a different department, so "I.T.", "I T" and "it" are one. If an older book has conventions for two such spellings that disagree, that convention counts as not set.
- Where only the opening hours would pick a reading that starts before its afternoon or evening, or a local one for "am" or "pm", the attendant confirms it, and the question names the likelier hours that the room is closed for. Hours that a convention settles, or that have one meaning, need no confirming.
- A date with no year is the first one that's at most 90 days before the request was pasted. A date over a year ago, or over two years ahead, has to be confirmed.
- A repeat with no start begins when it's pasted, and one with no end runs to the end of term. None may last over 366 days. Holidays aren't skipped.
- "Once a week" means "weekly". "For the whole semester", "all semester" and "throughout the semester", or the same with "term", mean until the end of term, and are unclear unless the request also says how it repeats. A title that contains one, such as "All term papers", needs quotation marks.
- A weekday has to match its date, and a date that's given in both calendars has to agree with itself. That goes for a last date too, as in "until Tir 21 (29 January)". In "from Tir 1 (Saturday)" or "until Tir 21 (Friday)", the lone weekday in brackets describes the date, and isn't a day to repeat on.
- A clash cancels nothing by itself. A session may start as another ends.
- A line that's already in the list isn't pasted again. Editing a request's date or hours drops the answer about them.
- There's one room, with the same opening hours every day.

## The code

In site/src/, rules/ has the calendars, hours, decisions, repeats and clashes, reading/ turns a line into what it asks for, and language/ writes both languages. book.stet is what's saved, plan.stet works the sessions out from it, state.stet holds both, and views/ draws them.

The page uses Stet's look, data_table, tabs, dialog, toasts and icons. It leaves these parts:

- **data_table, for the door sheet and the month.** They're a poster and a calendar, whose empty days have to show, with nothing to sort or filter.
- **code_view's field, for pasting.** Requests are prose, and its lines don't wrap.
- **undo.** It keeps whole copies, which would erase another tab's work. A toast's Undo reverses only its own change.
- **uploads.** Requests are pasted, and there's nowhere to send a file.
