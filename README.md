# Clear Sightlines

A meeting room finder for a deaf employee. A room with enough chairs may still be useless to someone who follows a meeting by sight, so this page tests every chair in eight made-up rooms, and keeps the free rooms where one chair gives a well-lit view of every speaker, the interpreter and the captions.

It's written in Stet, whose pages are experimental and have been tried mostly in Chromium. It has no server, and it doesn't book anything.

    stet run --watch     # serves it at http://127.0.0.1:8080, and needs Node 22.15 or later
    stet test --scripts  # some page tests, and the script in test/, need Chromium
    stet prove
    stet release         # writes the site to site/dist

## Using it

1. Give the head count, who speaks and the time. Say whether you use an interpreter or captions, whether you sign, how wide an angle you take in, and how far off you can read a face. Those five are remembered in the browser. **Two interpreters** belongs to the meeting, so it isn't, and the form recommends it while a meeting of over an hour has one. While Interpreter is off, that switch and **I sign** are hidden and have no effect.
2. The shortlist has the rooms that work, then those that would with a blind closed, then the rest with a reason for each.
3. Open a room for its seating sketch and the view from your chair. Choose any chair to try it, open or close the blinds, or pick another start time from the strip. A seating that doesn't work is shown in red, as an attempt, with what goes wrong.
4. **Ask for this room** writes a message for the organizer, and **Print** gives them the sketch. Both name a spare chair for an unexpected guest, if one can be spared. While Day is empty or isn't a real date with a four-digit year, the page says "Choose a day." in their place, and the last results stay in view.

## The rules

In every suggested seating, and for each interpreter if there are two:

1. **Nothing is in the way.** No pillar or occupied seat blocks her view of a speaker's face, any of the interpreter's 40 cm, or any part of a screen that's in use. An attempt that covers the interpreter, but not their face, says that a hand is hidden.
2. **One look takes it in.** All of the interpreter, the presentation and the captions fall within her viewing angle together. With two interpreters, both do, so that she can't miss a handover.
3. **Each attendee has exactly one seat,** including the interpreter.
4. **Faces can be read.** None that she needs is beyond her distance, in a dark patch, or in front of a sunny window whose blind is open or missing.
5. **The room is free** for every minute of the meeting.
6. **The seating is usable.** Nothing that she needs is more than 110° from the way her chair faces, and no speaker's chair faces more than 110° away from her. A screen is within five times its width and 60° of square on, measured from its middle. The interpreter is more than 1.2 m away.
7. **She can be seen,** while I sign is on. From the interpreter's chair, no pillar or occupied seat covers any of her 40 cm, which is measured as it is for an interpreter. She isn't in a dark patch, or in front of a sunny window whose blind is open or missing. An attempt that breaks this rule says that she can't be seen, and why, and marks her in the sketch.

Two interpreters each have a chair for the whole meeting, and needn't sit side by side. Either can be in the way of anything, including the other. An attempt's problem with one of them gives that one's chair.

A room's suggestion is the *easiest* of all the seatings that work there with its blinds, and a chair that she tries gets the easiest from that chair. The measure is the distance to the farthest face, an interpreter's included, plus the width of the fan that holds the interpreters and the screens in use. Ten centimeters count the same as a degree. Closing the fewest blinds comes first, and then sparing her a long turn. An attempt needn't be the easiest.

Where her angle is an attempt's only problem, and some step of the slider would do, the attempt is a seating that works at the lowest such step, with the blinds as shown. That goes for a room that's ruled out, and for a chair that she tries, among the seatings from that chair.

The angle that a seating or an attempt is said to take is its own. It's the width of the narrowest fan that holds all of each interpreter's square and of each screen in use, rounded up, even past 180°.

She may have to turn, or to watch a speaker in profile. Neither rules a seating out, but she's told.

- Her viewing angle needn't be centered on her chair. Her *turn* is the angle from the way her chair faces to the middle of the narrowest fan that holds the interpreters and the screens in use, as rule 2 measures them. With none of those, there's no turn. A turn is *long* if it's more than 60°.
- A room's suggestion has a long turn only if every seating that works there, with the same blinds, has one. The same goes for a chair that she tries, among the seatings from that chair. Closing the fewest blinds comes first. An attempt takes no account of her turn.
- In each of the shortlist's two groups that work, rooms with a long turn come after those without.
- With a long turn, the room's card, its banner and the verdict on a chair that she tries end with a sentence such as "You'd sit turned 77°." The figure is rounded up.
- Where a speaker's chair faces more than 80° away from her, the notes of a seating that works add "You'd see the speaker in chair 5 from the side." That's never said of the interpreter or a listener.

A chair that she tries stays hers while she changes the meeting, and gets the same answer as if she had chosen it afterward.

- Until she switches a blind herself, it's as it would be if she had just opened the room for the meeting on the form. Trying a chair doesn't switch one.
- A blind that she has switched stays as she left it, also after a time when the sun is off it. Each wall's is separate. Switching one keeps her in the chair that's shown.
- Back to the suggestion, Start over, a time from the strip and another room each end the trial, and forget her blinds.

A seating that works names one *spare* chair, for someone who wasn't counted and comes just to listen. An attempt doesn't.

- It's one of the chairs that the seating leaves empty, and the rules still hold with a listener in it. So a chair is passed over if a guest there would be in her way (rule 1), or would hide her from an interpreter (rule 7).
- Of those, it's the farthest from the middle of the main screen, whether or not that's in use. Of two that are as far, it's the one with the lower number.
- Who sits where, the open room's sketch, the printout and the message all name it, and don't list it among the chairs to leave empty. If that leaves none to list, the row and the line are dropped.
- If no chair can be spared, nothing speaks of a spare, though some chairs may be empty.
- The guest isn't in the head count, and nobody moves for them. They have no part in the shortlist, the rings, the strip or the view from her chair.

Where the brief is silent, the page decides as follows.

- The head count includes her, but not the interpreters. Everyone else may speak, unless she says that fewer will. If the head count shrinks to fit that number, the form shows "Everyone", and the number comes back if it grows again. Listeners needn't be seen, but can be in the way.
- Plans are flat, so nobody is seen over. A person is 40 cm wide, and every line of sight to a face or a screen passes an obstacle by 8 cm, which is half a face. The rest of the interpreter has no such margin: an obstacle covers them if the two overlap as she sees them, and any of it is nearer than their middle. Tables and empty chairs hide nothing.
- A window is bright if the sun is on it for any of the meeting. That's 7:00–11:00 in the east, 10:30–15:00 in the south and 14:00–19:00 in the west, all year. Bookings repeat weekly.
- In rule 7, the line to her face passes an obstacle by 8 cm too, as the line to an interpreter's does. An attempt gives one reason for each interpreter who can't see her.
- A person's name on the sketch is nearer to their own chair than to any other, and clear of the chairs, their rings and the other names. So is "Spare". A name goes behind its chair, or as near there as it can. Two interpreters' names become one where they'd run into each other, if that one can be nearer to both their chairs than to any other. The name of a window or a screen slides along its wall to clear them all.
- An interpreter turns their chair to face her, so it doesn't matter which way it stood.
- A room with no caption display shows the captions on its main screen.
- As few blinds are closed as will do. All those on one wall close together, and count as one. One may be closed just so that she can be seen.
- Apart from long turns, rooms are ranked by how easy their suggestions are.
- A free room that's ruled out is blamed on the first of these that would be enough to mend: a bright window, the pillars, a dark patch, her angle, her distance or someone who hides her from an interpreter. Otherwise it's the commonest fault in an attempt, and there may be others.

## Known limits

- "Your 60°" can be cut off in the view from her chair, when the screen is behind her.
- Where an attempt's fan is over 180°, the wedge on the sketch may not point at its middle.
- With 24 px text, the page is wider than a 375 px phone.
- A zoomed sketch doesn't follow the keyboard's focus.
- A printout in landscape takes two sheets.
- A day in the past gets no warning.

## What's proved, and what's only tested

**Proved,** for any floor plan and not just the eight. The proofs cover the answers that the page works out, and not how it shows them. They also rely on a few measurements that are only tested, which are listed next.

- **A seating that's said to work keeps all seven rules,** for each interpreter. That's checked on every call: the search proposes a seating, and a proved check accepts it, or else the page reports an error ([suggestion.stet](site/src/suggestion.stet)). A view that counts as clear really does miss the obstacle ([geometry.stet](site/src/geometry.stet)).
- **A room is ruled out only if no seating keeps the rules,** whichever blinds are closed. One that's called too small, booked or free really is ([finder.stet](site/src/finder.stet), [search.stet](site/src/search.stet)). Two rules are measured cautiously, so a room that would only just do can be ruled out. Rule 2 fits a 40 cm square round each interpreter into her angle. In rules 4 and 7, a person has to clear a bright window by 8 cm.
- **A room's suggestion closes the blinds on as few walls as will do.**
- **With those blinds, she has a long turn only if every seating that works has one.** Rooms with a long turn come last in their group.
- **Once the blinds and the turn are settled, she gets the easiest seating that works.**
- **The shortlist has each room once, in the right group,** judged for the whole of the meeting that she asked about ([request.stet](site/src/request.stet)).
- **A chair is ringed, and works when she tries it, exactly when some seating from it keeps the rules.** It's judged for the same room and meeting. The blinds that she switched are as she left them, and the rest are as the shortlist has them. Trying a chair switches none, and switching one leaves the others alone. She gets the easiest seating from that chair, with a long turn only if they all have one. Until she tries a chair, the open room has the shortlist's seating ([trial.stet](site/src/trial.stet)).
- **The spare chair is never an attendee's, and a guest in it spoils no view** under rules 1 and 7. Of the empty chairs that would do, it's the farthest from the screen, with a tie going to the lower number. There's none only in an attempt, or if no chair would do with everyone staying put. Another seating might still have room for a guest ([spare.stet](site/src/spare.stet)).
- **Each mark on the strip of other times** is true of the same meeting, moved to that time ([availability.stet](site/src/availability.stet)).

**Measurements that the proofs rely on, and that are only tested.** A mistake in one of these could make a sentence above false.

- The angles in rules 2 and 6. The proofs ask only whether two directions fit in an angle, such as those to a screen's two edges. That test is compared with trigonometry. That everything then fits in one fan, and that all of a screen is within 110°, is also only tested.
- That a view counts as blocked only if the obstacle really reaches it. This is compared with trigonometry too.
- How easy a seating is, and how many degrees she turns. Both are compared with figures that are worked out separately.
- Which day of the week a date falls on, and so which bookings apply.

**Also only tested.**

- That the search never proposes a bad seating, which would show as an error. It's compared with trying every seating, in 800 small random rooms, and for small meetings in the real ones.
- That the page keeps a trial while the meeting changes, and forgets it when it ends. Random choices are compared with making them afresh.
- The rest of the rooms' order, which room opens first, and the nearest time that works.
- The angle that a seating or an attempt is said to take. For random meetings, it's compared with a fan that's worked out separately, from every chair.
- That she's told of a long turn, and of the speakers that she'd see from the side.
- That the sketch, Who sits where and the message name the same spare chair, and leave it out of the empty ones. They all ask one function for it, and are read back.
- That the names on the sketch can be read, and are by the right chairs. They're tried for every way to seat her and the interpreters in the eight rooms, with estimated widths. They and the walls' names are also measured in Chromium, for some meetings.
- That with forced colors on, the cards, the open room and the message can be read, apart from the drawings, and the open room's card stands out. Their pixels are measured in Chromium's light and dark emulation, and not in a real contrast theme ([high_contrast.mjs](test/high_contrast.mjs)).
- That the message is only offered for the day that the form shows. Random keys are pressed in Day, in Chromium.
- The attempt that's shown when no seating works, and what it's blamed on, including a hidden hand and an interpreter who can't see her. For random meetings, the reason is compared with the changes that would make the room work, and an attempt that's blamed on her angle alone is checked at the lowest step that would do.
- That changing one of her needs leaves the others as they were last saved, by any tab.
- The floor plans, the form's controls, the passing of values between the views, and the page's words and drawings. The message and the notes are read back and compared with the seating. Suggestions in the eight rooms are also checked by walking along their sightlines, with none of the page's own geometry.

The printout's words and chairs are tested, but not how it falls on sheets of paper. No page test has two blinds' switches, since no meeting gives one of the eight rooms two sunny blinds. The page hasn't been tried with a screen reader. The measurements are plausible guesses, and aren't from an accessibility standard.

## The code

The files in site/src have no vars or views, apart from app.stet and those in views/.

| Files | What they do |
|-|-|
| geometry, schedule, room, meeting | The plain types, and exact arithmetic on them |
| measures, fan | Distances and angles, and what she takes in at one look |
| sight, seating, suggestion | The rules |
| spare | The chair for an unexpected guest |
| survey, search, attempt, burden, finder | Finding and ranking seatings |
| request, trial, availability | What she has asked for, and what she's trying out |
| proofs/ | The lemmas behind the claims in geometry, suggestion, search, finder and spare |
| building, furniture | The eight rooms |
| words, verdicts, briefing, problems, message, labels, camera | Sentences, where the sketch's names go, and the projection for the view from her chair |

From Stet's parts, it uses the look, icons, dialog, toasts and extra/zoomable. It leaves extra/data_table, since the shortlist is eight sketches in a fixed order with no columns to sort, and tabs, since the rooms are in three groups that change. It leaves tooltips too, as each hint is written out where a touch screen can show it.
