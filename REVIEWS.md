# Reviews

## 2027-01-08, of b7b6c87

I played the built page in Chromium, by keys, mouse and touch, in windows from 320 to 1920 px wide.
Times are on the parade's clock, and a stare is a full one unless it says otherwise.

These were right: the Wind back ticket's cases 1, 3 and 4; Show me in real time; double clicks on
Finish now; one link opened over another, and Back; forged links and huge surprise numbers; odd titles,
all the way to the friend; six take-downs and their Undos; two tabs that each keep a picture; full and
blocked storage, which both say so; and a gallery of 1,000 pictures. On the rules alone, 1,463 random
links were played on time with random stares, and no verdict blamed timing or the color key. I saw no
wrong score, no panic and no proved rule broken.

### Bugs, worst first

1. **On a small phone held sideways, a round opens with most of the eye off the screen.**
   - Input: open `/` on a touch screen of 667 by 375 px, and touch nothing.
   - Right: the eye shows, since the parade is already running and the player has to watch the
     outlines. The stage is 325 px high there, so it fits.
   - Seen: the page scrolls itself down by 414 px. Only the bottom third of the eye shows, without the
     outlines of the moon and the star, which are due at 6.5 s. Swiping down on the eye to bring it
     back doesn't scroll, and spends one of the two glimpses. Try again leaves it just as hidden. The
     cat, painting freely and a friend's link open the same way, and so do screens of 640 by 360 and
     740 by 360. A desktop window of 760 by 600 loses the top fifth of the eye. At 844 by 390 it all
     shows.

2. **The verdict says "Stare equally at each" to a friend who did, when the target needs unequal stares.**
   - Input: paint freely in the flower's parade. Stare for 0.3 s at 6.5 s, and for 0.8 s at 11.5 s.
     Finish, send it, and open the link. Stare for 0.8 s at each of those two moments.
   - Right: advice that leads toward the target, or at least not away from it. The first stare has to
     be shorter than the second: 0.3 s and 0.8 s score 100%.
   - Seen: 14%, and "The kites are right, but they mix unevenly. Stare equally at each, and remember
     that what you see first fades most." Equal stares of 0.3, 0.4 and 1.5 s score 25%, 26% and 13%,
     with the same advice each time.

3. **After a click on Wind back, Space makes the page jump just as the stare begins.**
   - Input: open the boat in a window of 683 by 625 px, which is half of a laptop's screen. Click Wind
     back, scroll to the top so that the hint and the whole eye show, and hold Space.
   - Right: the eyes open and the page stays still, as it does without the click.
   - Seen: the page jumps down by 304 px, and the hint, the target and the top of the eye leave the
     screen. At 760 by 700 it jumps by 242 px.

4. **A gallery that's open in another tab can show the wrong picture under a title.** This is rare,
   since it takes a damaged save.
   - Input: paint the boat with one stare at 6.5 s, and leave the gallery open. In a second tab, set
     the stored "album" to `[broken`, load the whale, stare at 16.5 s and finish.
   - Right: the first tab's No. 1 is now the whale, as it is in a tab that's opened afresh.
   - Seen: it shows the old moon and star, labeled "A blue whale and a red balloon", No. 1, 50%.

### For the owner to decide

- **A friend is never told that the sender wound back.** README.md says that they can match it "by
  winding back as far", but only Show me reveals how far. In the flower's parade, the sender stares at
  6.5 s, winds back five times from 12.5 s, and stares at 11.5 s. A friend who hits both outlines
  exactly, with the same stares, gets 57% and is told to stare equally. After ten windings it's 27%,
  and after one it's 89%.
- **Most of a sent target can have no outline.** In the cat's parade, the sender stares at 14.5 s and
  25.0 s. Only one small star is clear, though half a cat is plain to see in the target. A friend who
  catches that star exactly, and finishes, gets 12%. Nothing is named as missing, and the advice is
  "Try a longer stare", which gives 11%. Of 884 links of two stares, spread over the nine parades, 143
  have a glimpse with no outline that's needed for three stars.
- **B does nothing on a keyboard layout with other letters,** such as Russian, where that key types
  "и".
- **Undo can lose a title that was typed in another tab.** Finish a free picture, and take it down in
  a second tab. The first still says "Kept in your gallery", and accepts the title "Bob". Undo in the
  second makes it "Untitled" again in both.

## 2027-01-08, a second review, of 5dacca7

The code is as it was for the review above, so its bugs are still open, and aren't repeated here. I
played the released page in Chromium, mostly with frames stepped by hand so that times were exact.
Touch and high contrast were emulated. The counts are from the rules alone.

These were right: 14 random free pictures, with taps, fallen lids and winding back, each of whose
links scored 100% both by Show me and by the sender's own presses; four quick clicks or taps on Wind
back; double clicks on Try again, Next request, Done and a gallery's pictures; Escape in a dialog over
a dialog; Undo after painting another picture; coming Back from another site after a second tab had
saved; a gallery that's damaged twice; making room in full storage; a title typed through an input
method; a postcard with 60 wide letters; and the eye and its buttons on upright phones down to 375 by
553 px. I saw no wrong score, no panic, no proved rule broken and nothing lost without a notice.

### Bugs, worst first

1. **A player whose stares were exactly right, but a little off time, is told to change the stares.**
   Doing so lowers the score.
   - Input: in the flower's request, stare at 6.4 s and 11.5 s.
   - Right: advice about timing, which is the only fault. The same stares at 6.5 s and 11.5 s score
     100%.
   - Seen: 70%, and "On the whole it's too strong. Try a shorter stare". Stares of 0.7 s then score
     56%, with "Stare equally at each", though they were equal. Stares of 0.4 s score 33%, with that
     same advice.
   - On a link, the advice can go round in a circle. Send stares at 5.0 s and 13.5 s in the cottage's
     parade, and play each 0.1 s late: 62%, "too strong". With stares of 0.7 s it's 57%, "too faint".
     So can a surprise's: `/paint/surprise-95` at 5.96, 13.46 and 20.96 s gives 77%, "too strong", and
     with 0.7 s, 68%, "too faint".
   - How often: with the right stares, and each press up to 0.15 s off, the stare was blamed in 26 of
     300 plays of the flower, 7 of the rocket and none of the other seven. It was blamed on 84 of 884
     links of two stares that were played 0.1 s late, and on 14 of 500 surprises at 0.04 s early or
     late. README.md's rules of 5% and 0.04 s allow these answers, but the advice still points the
     wrong way.

2. **A double click on a request spends a glimpse before the player has seen the parade.**
   - Input: open `/requests` at 1280 by 800 px, and double click the boat's picture. Gaps of 0.06 to
     0.25 s all do it, and so does a double tap on a phone.
   - Right: the round opens with both its glimpses. The player was only choosing a request.
   - Seen: it opens with "1 glimpse left". A perfect stare at the moon then ends the round at 20%, and
     that picture is kept in the gallery.

3. **In high contrast mode, every score shows three stars.**
   - Input: turn on forced colors, as Windows' contrast themes do. In the boat's request, stare only
     at 6.5 s, and press Finish now.
   - Right: no star is shown as earned, since 20% earns none.
   - Seen: three solid stars, all alike, on the request's card and in the gallery. The verdict does
     the same, with three for a 50% that earns one. The color key's swatches are all empty too.

4. **A free picture that has faded away says "Nothing came into view".** This is small.
   - Input: paint freely in the boat's parade, stare at 6.5 s and 14.0 s, wait four minutes, and press
     Finish now.
   - Right: it says that the picture faded, or only that it's blank. The moon, the star, the boat and
     the waves all came into view.
   - Seen: "Nothing came into view".

### For the owner to decide

- **After a failed save, a tab can stay unable to save, even once there's room.** Fill the storage and
  finish a picture, which says "It couldn't be saved". Make room, and keep a picture in a second tab.
  The first tab's next picture, at 100%, can't be saved either, and its gallery doesn't get the second
  tab's picture. It does say that the save failed, and it overwrites nothing.
- **A stare that was too short is refused for the wrong reasons.** Paint freely in the boat's parade,
  tap for 0.07 s at 14.0 s, and finish at once. The boat is fresh and in the middle, but the picture
  can't be sent: "Catch one well inside the eye, and don't let it fade." Nothing says to stare longer.
- **On a phone, a short last glimpse can land in the title.** At 390 by 664 px, spend a free picture's
  fifth glimpse with a press of 0.3 s on the lower third of the big button. The title's field appears
  under the finger and takes the focus, which on a real phone should bring up the keyboard.
- **The arrow keys move the closed choice of parade by only one step.** Down starts the whale's parade
  and moves the focus to the big button, so a second Down doesn't reach the cottage.
- **A plain click event does nothing on the big button,** and that's all that some voice controls and
  screen readers send. Space with Ctrl, Alt or Meta held does spend a glimpse, though B ignores those.
