# Clear Sightlines

This page finds a meeting room for a deaf employee. A room with enough chairs may still be useless to someone who follows a meeting by sight. So the page tests every chair in eight made-up rooms, and keeps the free rooms where one chair gives her a well-lit view of every speaker, the interpreter and the captions. It has no server, and it doesn't book anything.

## Running it

It's written in Stet, whose pages are experimental and have been tried mostly in Chromium. Run these commands from the project's top.

    stet run --watch     # This serves it at http://127.0.0.1:8080, and needs Node 22.15 or later.
    stet test --scripts  # This runs the tests. Some of them need Chromium.
    stet prove           # This proves the claims.
    stet release         # This writes the site to site/dist.

## An example

Set Day to Tuesday 2 March 2027, and leave the rest as it is on a first visit. That's an hour from 9:30 for 7 people who may all speak, with a presentation, one interpreter and captions. Her viewing angle is 60°, she can read a face within 5.0 m, and I sign is off. This shortlist comes back:

    3 rooms work
      Cedar   Take chair 7. Every speaker is within 4.2 m.
      Fern    Take chair 4. Every speaker is within 3.9 m.
      Hazel   Take chair 10. Every speaker is within 4.5 m.
    1 with a blind closed
      Birch   Close the east blind, then take chair 6.
    4 ruled out
      Alder   Booked 10:00–12:00: Interviews.
      Damson  It's free, but a pillar gets in the way.
      Elder   It has 5 chairs, and you need 8.
      Gorse   Booked 9:00–12:30: Induction.

Cedar is the best room, so it's already open. **Ask for this room** writes this message, with the date in the browser's own style:

> Could we meet in Cedar on Tuesday, March 2, 2027, 9:30–10:30? I follow meetings by sight, and this seating lets me see everyone who speaks.
>
> - I'll sit in chair 7.
> - The interpreter needs chair 2.
> - Anyone who will speak should take chair 4, 5, 6, 9, 10 or 12.
> - If one more person comes to listen, they can take chair 8.
> - Please leave chairs 1, 3, 11 and 13 empty.
> - Please show captions on the main screen.

The open room has a seating sketch and the view from her chair. She can choose any chair to try it, open or close the blinds, or pick another start time from the strip. **Print** gives the organizer the sketch.

## The rules

### What she asks for

- The head count includes her, but not the interpreters. Everyone else may speak, unless she says that fewer will, and then the rest are listeners. If the head count shrinks to fit that number, the form shows "Everyone", and the number comes back if it grows again.
- She has five needs, which the browser remembers. They are whether she uses an interpreter, whether she uses captions, whether she signs, how wide an angle she takes in, and how far off she can read a face.
- **Two interpreters** belongs to the meeting, so it isn't remembered. The form recommends it while a meeting of over an hour has one interpreter. While Interpreter is off, that switch and **I sign** are hidden and have no effect.
- While Day is empty or isn't a real date with a four-digit year, the page says "Choose a day." in place of Ask for this room and Print. The last results stay in view.

### When a seating works

A seating works if it keeps these seven rules, and only such a seating is suggested. With two interpreters, the rules hold for each.

1. **Nothing is in the way.** No pillar or occupied seat blocks her view of a speaker's face, any of the interpreter, or any part of a screen that's in use.
   - Plans are flat, so nobody is seen over, and a person is 40 cm wide. Tables and empty chairs hide nothing.
   - Listeners needn't be seen, but can be in the way. Either interpreter can be in the way of anything, including the other.
   - Every line of sight to a face or a screen passes an obstacle by 8 cm, which is half a face. The rest of the interpreter has no such margin. An obstacle covers them if the two overlap as she sees them, and any of it is nearer than their middle.
   - A room with no caption display shows the captions on its main screen.
2. **One look takes it in.** The *fan* fits within her viewing angle, which needn't be centered on her chair.
   - The fan is the narrowest angle, from her chair, that holds all of each screen in use and a 40 cm square round each interpreter. It holds both interpreters together, so that she can't miss a handover.
   - The angle that a seating or an attempt is said to take is the width of its own fan, rounded up, even past 180°.
3. **Each attendee has exactly one seat,** including the interpreter. Two interpreters each have a chair for the whole meeting, and needn't sit side by side.
4. **Faces can be read.** None that she needs is beyond her distance, in a dark patch, or in front of a bright window.
   - A window is *bright* if the sun is on it for any of the meeting, and its blind is open or missing. The sun's hours are 7:00–11:00 in the east, 10:30–15:00 in the south and 14:00–19:00 in the west, all year.
   - A person has to clear a bright window by 8 cm.
5. **The room is free** for every minute of the meeting. Bookings repeat weekly.
6. **The seating is usable.** Nothing that she needs is more than 110° from the way her chair faces, and no speaker's chair faces more than 110° away from her.
   - A screen is within five times its width and 60° of square on, measured from its middle.
   - The interpreter is more than 1.2 m away. They turn their chair to face her, so it doesn't matter which way it stood.
7. **She can be seen,** while I sign is on. From the interpreter's chair, no pillar or occupied seat covers any of her, and she isn't in a dark patch or in front of a bright window. This is measured just as rules 1 and 4 measure her view of an interpreter, with the same 8 cm for her face.

### Which seating she gets

Of all the seatings that work in a room, its suggestion is chosen by these three things, in this order. A chair that she tries gets its seating by the last two, from among the seatings with her in that chair and the blinds as shown.

1. **As few blinds are closed as will do.** All those on one wall close together, and count as one. One may be closed just so that she can be seen.
2. **She has a long turn only if every seating that works with those blinds has one.** Her *turn* is the angle from the way her chair faces to the middle of the fan, and it's *long* if it's more than 60°. With no interpreter and no screen in use, there's no turn.
3. **It's the easiest that's left.** The measure is the distance to the farthest face that she needs, an interpreter's included, plus the width of the fan. Ten centimeters count the same as a degree.

Neither a long turn nor a speaker in profile rules a seating out, but she's told of both.

- With a long turn, the room's card, its banner and the verdict on a chair that she tries end with a sentence such as "You'd sit turned 77°." The figure is rounded up.
- Where a speaker's chair faces more than 80° away from her, the notes of a seating that works add "You'd see the speaker in chair 5 from the side." That's never said of an interpreter or a listener.

The shortlist has the rooms that work, then those that would with a blind closed, and then the rest with a reason for each. In each of the first two groups, rooms with a long turn come after those without. Apart from that, they are ranked by how easy their suggestions are.

### When no seating works

If a free room has enough chairs but no seating that works, the page shows an *attempt* in red, with what goes wrong. So it does for a chair that she tries. An attempt needn't be the easiest, and takes no account of her turn.

- The room is blamed on the first of these that would be enough to mend: a bright window, the pillars, a dark patch, her angle, her distance or someone who hides her from an interpreter. Otherwise it's blamed on the commonest fault in the attempt, and there may be others. Its card names only one window, even where two would need a blind.
- Where her angle is an attempt's only problem, and some step of the slider would do, the attempt is a seating that works at the lowest such step, with the blinds as shown. For a chair that she tries, that's among the seatings from that chair.
- An attempt that covers an interpreter, but not their face, says that a hand is hidden.
- An attempt that breaks rule 7 says that she can't be seen, and marks her in the sketch. It gives one reason for each interpreter who can't see her.
- A problem with one of two interpreters gives that one's chair.

### Trying a chair

A chair that she tries stays hers while she changes the meeting, and gets the same answer as if she had chosen it afterward.

- Until she switches a blind herself, it's as it would be if she had just opened the room for the meeting on the form. Trying a chair doesn't switch one.
- A blind that she has switched stays as she left it, also after a time when the sun is off it. Each wall's is separate. Switching one keeps her in the chair that's shown.
- Back to the suggestion, Start over, a time from the strip and another room each end the trial, and forget her blinds.

### The spare chair

A seating that works names one *spare* chair, for a guest who wasn't counted and comes just to listen. An attempt doesn't.

- It's one of the chairs that the seating leaves empty, and the rules still hold with a listener in it. So a chair is passed over if a guest there would be in her way (rule 1), or would hide her from an interpreter (rule 7).
- Of those, it's the farthest from the middle of the main screen, whether or not that's in use. Of two that are as far, it's the one with the lower number.
- Who sits where, the open room's sketch, the printout and the message all name it, and don't list it among the chairs to leave empty. If that leaves none to list, the row and the line are dropped.
- If no chair can be spared, nothing speaks of a spare, though some chairs may be empty.
- The guest isn't in the head count, and nobody moves for them. They have no part in the shortlist, the rings, the strip or the view from her chair.

### The names on the sketch

- A person's name, or "Spare", goes behind its chair or as near there as it can. It's nearer to that chair than to any other, and is clear of the chairs, their rings and the other names.
- Two interpreters' names become one where they'd run into each other, if that one can be nearer to both their chairs than to any other.
- The name of a window or a screen moves along its wall to clear them all.

## Known limits

- "Your 60°" can be cut off in the view from her chair, when the screen is behind her.
- Where an attempt's fan is over 180°, the wedge on the sketch may not point at its middle.
- With 24 px text, the page is wider than a 375 px phone.
- A zoomed sketch doesn't follow the keyboard's focus.
- A printout in landscape takes two sheets.
- A day in the past gets no warning.

## What's proved, and what's only tested

### Proved

These hold for any floor plan, and not just the eight. The proofs cover the answers that the page works out, and not how it shows them. They also rely on a few measurements that are only tested, which are listed next.

- **A seating that's said to work keeps all seven rules,** for each interpreter. That's checked on every call: the search proposes a seating, and a proved check accepts it, or else the page reports an error ([suggestion.stet](site/src/suggestion.stet)). A view that counts as clear really does miss the obstacle ([geometry.stet](site/src/geometry.stet)).
- **A room is ruled out only if no seating keeps the rules,** whichever blinds are closed. One that's called too small, booked or free really is ([finder.stet](site/src/finder.stet), [search.stet](site/src/search.stet)). Two rules are measured cautiously, so a room that would only just do can be ruled out. Rule 2 fits a 40 cm square round each interpreter into her angle. In rules 4 and 7, a person has to clear a bright window by 8 cm.
- **A room's suggestion closes the blinds on as few walls as will do.**
- **With those blinds, she has a long turn only if every seating that works has one.** Rooms with a long turn come last in their group.
- **Once the blinds and the turn are settled, she gets the easiest seating that works.**
- **The shortlist has each room once, in the right group,** judged for the whole of the meeting that she asked about ([request.stet](site/src/request.stet)).
- **A chair is ringed, and works when she tries it, exactly when some seating from it keeps the rules.** It's judged for the same room and meeting. The blinds that she switched are as she left them, and the rest are as the shortlist has them. Trying a chair switches none, and switching one leaves the others alone. She gets the easiest seating from that chair, with a long turn only if they all have one. Until she tries a chair, the open room has the shortlist's seating ([trial.stet](site/src/trial.stet)).
- **The spare chair is never an attendee's, and a guest in it spoils no view** under rules 1 and 7. Of the empty chairs that would do, it's the farthest from the screen, with a tie going to the lower number. There's none only in an attempt, or if no chair would do with everyone staying put. Another seating might still have room for a guest ([spare.stet](site/src/spare.stet)).
- **Each mark on the strip of other times** is true of the same meeting, moved to that time ([availability.stet](site/src/availability.stet)).

### Measurements that the proofs rely on

These are only tested, so a mistake in one could make a sentence above false.

- The proofs of rules 2 and 6 ask only whether two directions fit in an angle, such as those to a screen's two edges. That check is compared with trigonometry. Tests alone show that everything then fits in one fan, and that all of a screen is within 110°.
- A view should count as blocked only if the obstacle really reaches it. That's compared with trigonometry too.
- How easy a seating is, and how many degrees she turns, are compared with figures that are worked out separately.
- The day of the week that a date falls on, which decides the bookings that apply, is tested on known dates.

### Only tested

- The search never proposes a bad seating, which would show as an error. It's compared with trying every seating, in 800 small random rooms, and for small meetings in the real ones. Suggestions in the eight rooms are also checked by walking along their sightlines, with none of the page's own geometry.
- The page keeps a trial while the meeting changes, and forgets it when it ends. Random choices are compared with making them afresh.
- Examples check the rest of the rooms' order, which room opens first, and the nearest time that works.
- The angle that a seating or an attempt is said to take is compared with a fan that's worked out separately, for random meetings and from every chair.
- She's told of a long turn, and of the speakers that she'd see from the side.
- An attempt says what's wrong with it, including a hidden hand and an interpreter who can't see her. For random meetings, a room's reason is compared with the changes that would make it work, and an attempt that's blamed on her angle alone is checked at the lowest step that would do.
- The sketch, Who sits where and the message name the same spare chair, and leave it out of the empty ones. They all ask one function for it, and are read back.
- The names on the sketch can be read, and are by the right chairs. They're tried for every way to seat her and the interpreters in the eight rooms, with estimated widths. They and the walls' names are also measured in Chromium, for some meetings.
- With forced colors on, the cards, the open room and the message can be read, apart from the drawings, and the open room's card stands out. Their pixels are measured in Chromium's light and dark emulation, and not in a real contrast theme ([high_contrast.mjs](test/high_contrast.mjs)).
- The message is only offered for the day that the form shows. Random keys are pressed in Day, in Chromium.
- Changing one of her needs leaves the others as they were last saved, by any tab.
- Tests also cover the floor plans, the form's controls, the passing of values between the views, and the page's words and drawings, including the example above. The message and the notes are read back and compared with the seating.

### Not checked

The printout's words and chairs are tested, but not how it falls on sheets of paper. No page test has two blinds' switches, since no meeting gives one of the eight rooms two sunny blinds. The page hasn't been tried with a screen reader. The measurements are plausible guesses, and aren't from an accessibility standard.

## The code

The page is in site/src. Only app.stet and the files in views/ have vars or views, and the rest are plain functions. The code calls her the *viewer*.

| Files | What they hold |
|-|-|
| geometry, schedule, room, meeting | The plain types, and exact arithmetic on them |
| measures, fan | Distances and bearings, and the fan with each of its measures |
| sight, seating, suggestion | The seven rules |
| burden | Her turn, and how easy a seating is |
| survey, search, finder | The search for seatings, and the shortlist |
| attempt | What's shown when no seating works, and the order of blame |
| spare | The chair for an unexpected guest |
| request, trial, availability | What she has asked for, what she's trying out, and the strip of other times |
| building, furniture | The eight rooms |
| words | Figures, lists and phrases for the sentences |
| verdicts, briefing, problems, message | The sentences on a card or a banner, in the notes, about an attempt and for the organizer |
| labels, camera | Where the sketch's names go, and the projection for the view from her chair |
| app, views/ | The page's state, and its parts with their styles |
| proofs/ | The lemmas behind the claims in geometry, suggestion, search, finder and spare |

A .tests file is beside the file or the view that it tests, and the shortlist's page tests are in app.tests. Three more hold what the tests share: samples.tests has rooms and meetings, models.tests has slow answers to compare with, and steps.tests has steps on the page. The models, like the spec functions in the claims, repeat some of the code on purpose, so keep them apart from it. The proofs/ folder at the project's top holds searches that `stet prove` has saved.

From Stet's parts, it uses the look, icons, dialog, toasts and extra/zoomable. It leaves extra/data_table, since the shortlist is eight sketches in a fixed order with no columns to sort, and tabs, since the rooms are in three groups that change. It leaves tooltips too, as each hint is written out where a touch screen can show it.
