# Reviews

## 9 January 2027, at 2d7e0b2

Two small bugs, both in the names on Gorse's sketch. No wrong verdict, seating or spare chair was found.

Each input below starts from Tuesday 2 March 2027, 13:00, 1 hour, 7 people, everyone speaking, a presentation, one interpreter, captions, 60° and 5.0 m, with I sign off.

### Bugs

1. **"Interpreter" is written over the wrong chair.**
   - *Input:* 6 people and no captions. Open Gorse.
   - *Right answer:* the name is by chair 9, where Who sits where puts the interpreter. The sketch is what the organizer sets the room out from.
   - *What it did:* the name is directly above chair 10, which is to be left empty. Only its color ties it to chair 9. Likewise with 4 people, if she tries chair 15: the interpreter is in chair 7, and the name is above chair 6, with that chair's ring drawn through it.
2. **"Interpreter" is written across "You, unseen".**
   - *Input:* no presentation, Two interpreters and I sign. Open Gorse, and try chair 1.
   - *Right answer:* both can be read. Rule 7 says that the sketch marks her, and the last ticket had the same blemish mended for "Bright window".
   - *What it did:* the sketch reads "You, unseInterpreter". The same happens with 4, 6 or 9 people.

### For the owner to decide

1. **Should a room be ruled out for the corners of a square round the interpreter?** Rule 2 fits a 40 cm square in her angle, though rule 1 takes a person to be round. With 9 people and 40°, Hazel says "your viewing angle is too narrow". Yet from chair 9, an interpreter in chair 1 and both screens take 39.5°, and it's the square that makes it 40.3°. This decided 39 of the 3,561 free rooms that I saw ruled out. Another 8 were lost because a person has to clear a bright window by 8 cm.
2. **Should an attempt quote a wider angle than the room needs?** With Two interpreters and 50°, Birch is ruled out, and its attempt says "it takes 68°". Birch works at 60°, so she could give up on a room that's one step of the slider away.
3. **Of equally easy seatings, should one with a spare chair come first?** At 9:30, Fern has three empty chairs and no spare. With the speaker in chair 6 moved to chair 5, the seating is just as easy, and a guest could have chair 6. Of 124 suggestions with empty chairs but no spare, 25 had such a twin. The ticket does say that nobody moves for the spare.
4. **Should a card name one obstacle when mending it isn't enough?** At 10:30, with 8 people and I sign, Fern says "the east window has no blind", but the south one would need a blind too. The open room lists both.
5. **Should the printout fit one landscape sheet?** It fits one portrait sheet, Letter or A4. In landscape it takes two, and the one with the sketch has no room name or date.
6. **Should a day in the past get a warning?** With Day at 3 March 2020, the message is offered as usual.

### What I tried

All of it was on the built page, in Chromium.

- 1,608 random meetings, against a separate model that uses trigonometry and the page's own margins. That took in 17,100 suggestions, tried chairs and attempts, and 1,011 strips. The groups, their order, the rings, the easiest seating, the turn, the spare, Who sits where and the message all agreed. No change to the form took over 0.2 s.
- 4,213 more meetings for the reason on a ruled-out card, many with the sun on two walls. Each followed README.md's order.
- The names on those sketches, measured for overlaps, for being cut off, and for the chair that they're nearest.
- Two tabs, and saved needs that were old, cut short or out of range. Storage that was full or blocked. Reload and Back.
- Trying a chair twice, by keyboard, by touch at 360 px and while zoomed in. Shrinking and regrowing the meeting under a tried chair.
- Empty, leap and far-off days, five time zones and languages, and printing to PDF, in dark mode too.

I didn't try a screen reader or another browser.

## 9 January 2027, at 9935c40

A second review of the same code, which looked where the first didn't. It found three small bugs, all in what's shown. No wrong verdict or seating was found. The two bugs above are still open.

Each input starts from the same meeting as above, at 13:00.

### Bugs

1. **In high contrast, the open room's card loses its words.**
   - *Input:* turn on forced colors, as a Windows contrast theme does, and load the page. I used Chromium's emulation of it.
   - *Right answer:* the card has its name and summary, as the other seven do. The first to be open is the best room, and someone who turns this on needs it to read.
   - *What it did:* the words are white on white in the light theme, and black on nearly black (#1a1714) in the dark one. It happens to whichever room is open, though one that's ruled out loses only its name. The open room itself can still be read.
2. **An attempt understates the angle that it needs, once that's over 180°.**
   - *Input:* 4 people and Two interpreters. Open Alder, and try chair 1.
   - *Right answer:* 254°. The interpreters are on either side of her, in chairs 2 and 8, and the screen is behind her. No narrower fan holds all three.
   - *What it did:* "it takes 160° to see both interpreters, the presentation and the captions". A fan of 160° holds the interpreters, and none of the screen. In Cedar and Gorse I saw "180°" for fans of 196° and 194°. The figure was wrong in 40 of 11,060 attempts, and the chair was rightly refused in each.
3. **"Your 60°" is cut off in the view from her chair, when the screen is behind her.**
   - *Input:* 5 people, with Interpreter off. Open Alder, and try chair 1.
   - *Right answer:* the label can be read, and the marks show both edges of her angle.
   - *What it did:* only the "°" and one edge show, at the far left. The screen's other half, at the far right, has no mark. It can happen without trying a chair: open Gorse with 10 people, no presentation and Interpreter off. The label was cut in 98 of the 11,060 attempts, and never in a seating that works.

### For the owner to decide

1. **Should a tried chair keep a blind open that she never chose to open?** Open Birch and click chair 6, which is already hers, so nothing seems to change. Set Start to 9:30. The card says "Close the east blind, then take chair 6.", and the banner beside it says "Chair 6 doesn't work, however the others sit." There was no blind's switch at 13:00. The attempt does name the window, but the banner doesn't say that the blind would mend it, and clicking the card changes nothing.
2. **Should "Everyone" turn back into a number without a word?** Choose 3 others to speak, and then 4 people, so that the form shows "Everyone". With 8 people it's "3 others" again, and four faces aren't checked. README.md says so, but she last saw "Everyone", and may trust the room for them all.
3. **Should a zoomed sketch follow the keyboard?** In Cedar, press Zoom in twice, and Tab through the chairs. The sketch doesn't move, so the focus goes to chairs that are out of sight.
4. **Should a phone's layout allow for large text?** At 375 px, with the browser's font at 24 px, the Captions switch covers the end of "Interpreter", and the page scrolls sideways. At 16 px, nothing overflowed from 320 to 1920 px.

### What I tried

All of it was on the released build, in Chromium.

- 884 random meetings, with 7,216 seatings that work and 11,060 attempts, against a new model that uses trigonometry. It checked each line of "What goes wrong", both that it's true and that nobody with a fault is left out. It also checked the figures and notes in "Why it works", and "Move to". Only bug 2 disagreed.
- The view from her chair, for all of those: where each face is drawn, and the marks of her angle. In the seatings that work, nothing was drawn over a face that she needs, an interpreter's hands, the chart or the captions. From close by, as in Fern's chair 2, the top of the screen is cropped.
- Copying the message, with the clipboard allowed and refused. Changing her needs in another tab while the message is open. Printing with it open, which prints the message alone, and with a toast showing, which is left off.
- Where the focus goes after the dialog, "Back to the suggestion", "Move to" and "All rooms". The names in the accessibility tree. Quick key presses on the sliders, and the wheel and a double click on the sketch.

I didn't try a screen reader, another browser or a real contrast theme.
