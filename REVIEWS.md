# Reviews

## 9 January 2027, at 2d7e0b2

Two small bugs, both in the names on Gorse's sketch. No wrong verdict, seating or spare chair was found.

Each input below starts from Tuesday 2 March 2027, 13:00, 1 hour, 7 people, everyone speaking, a presentation, one interpreter, captions, 60° and 5.0 m, with I sign off.

### Bugs

1. **"Interpreter" is written over the wrong chair.**
   - *Input:* 6 people and no captions. Open Gorse.
   - *Right answer:* the name is by chair 9, where Who sits where puts the interpreter. The sketch is what the organizer sets the room out from.
   - *What it did:* the name is directly above chair 10, which is to be left empty. Only its color ties it to chair 9. Likewise with 4 people, if she tries chair 15: the interpreter is in chair 7, and the name is above chair 6, with that chair's ring drawn through it.
2. **"Interpreter" is written across "You, unseen".**
   - *Input:* no presentation, Two interpreters and I sign. Open Gorse, and try chair 1.
   - *Right answer:* both can be read. Rule 7 says that the sketch marks her, and the last ticket had the same blemish mended for "Bright window".
   - *What it did:* the sketch reads "You, unseInterpreter". The same happens with 4, 6 or 9 people.

### For the owner to decide

1. **Should a room be ruled out for the corners of a square round the interpreter?** Rule 2 fits a 40 cm square in her angle, though rule 1 takes a person to be round. With 9 people and 40°, Hazel says "your viewing angle is too narrow". Yet from chair 9, an interpreter in chair 1 and both screens take 39.5°, and it's the square that makes it 40.3°. This decided 39 of the 3,561 free rooms that I saw ruled out. Another 8 were lost because a person has to clear a bright window by 8 cm.
2. **Should an attempt quote a wider angle than the room needs?** With Two interpreters and 50°, Birch is ruled out, and its attempt says "it takes 68°". Birch works at 60°, so she could give up on a room that's one step of the slider away.
3. **Of equally easy seatings, should one with a spare chair come first?** At 9:30, Fern has three empty chairs and no spare. With the speaker in chair 6 moved to chair 5, the seating is just as easy, and a guest could have chair 6. Of 124 suggestions with empty chairs but no spare, 25 had such a twin. The ticket does say that nobody moves for the spare.
4. **Should a card name one obstacle when mending it isn't enough?** At 10:30, with 8 people and I sign, Fern says "the east window has no blind", but the south one would need a blind too. The open room lists both.
5. **Should the printout fit one landscape sheet?** It fits one portrait sheet, Letter or A4. In landscape it takes two, and the one with the sketch has no room name or date.
6. **Should a day in the past get a warning?** With Day at 3 March 2020, the message is offered as usual.

### What I tried

All of it was on the built page, in Chromium.

- 1,608 random meetings, against a separate model that uses trigonometry and the page's own margins. That took in 17,100 suggestions, tried chairs and attempts, and 1,011 strips. The groups, their order, the rings, the easiest seating, the turn, the spare, Who sits where and the message all agreed. No change to the form took over 0.2 s.
- 4,213 more meetings for the reason on a ruled-out card, many with the sun on two walls. Each followed README.md's order.
- The names on those sketches, measured for overlaps, for being cut off, and for the chair that they're nearest.
- Two tabs, and saved needs that were old, cut short or out of range. Storage that was full or blocked. Reload and Back.
- Trying a chair twice, by keyboard, by touch at 360 px and while zoomed in. Shrinking and regrowing the meeting under a tried chair.
- Empty, leap and far-off days, five time zones and languages, and printing to PDF, in dark mode too.

I didn't try a screen reader or another browser.
