# Reviews

## 2027-01-08, of b7b6c87

I played the built page in Chromium, by keys, mouse and touch, in windows from 320 to 1920 px wide.
Times are on the parade's clock, and a stare is a full one unless it says otherwise.

These were right: the Wind back ticket's cases 1, 3 and 4; Show me in real time; double clicks on
Finish now; one link opened over another, and Back; forged links and huge surprise numbers; odd titles,
all the way to the friend; six take-downs and their Undos; two tabs that each keep a picture; full and
blocked storage, which both say so; and a gallery of 1,000 pictures. On the rules alone, 1,463 random
links were played on time with random stares, and no verdict blamed timing or the color key. I saw no
wrong score, no panic and no proved rule broken.

### Bugs, worst first

1. **On a small phone held sideways, a round opens with most of the eye off the screen.**
   - Input: open `/` on a touch screen of 667 by 375 px, and touch nothing.
   - Right: the eye shows, since the parade is already running and the player has to watch the
     outlines. The stage is 325 px high there, so it fits.
   - Seen: the page scrolls itself down by 414 px. Only the bottom third of the eye shows, without the
     outlines of the moon and the star, which are due at 6.5 s. Swiping down on the eye to bring it
     back doesn't scroll, and spends one of the two glimpses. Try again leaves it just as hidden. The
     cat, painting freely and a friend's link open the same way, and so do screens of 640 by 360 and
     740 by 360. A desktop window of 760 by 600 loses the top fifth of the eye. At 844 by 390 it all
     shows.

2. **The verdict says "Stare equally at each" to a friend who did, when the target needs unequal stares.**
   - Input: paint freely in the flower's parade. Stare for 0.3 s at 6.5 s, and for 0.8 s at 11.5 s.
     Finish, send it, and open the link. Stare for 0.8 s at each of those two moments.
   - Right: advice that leads toward the target, or at least not away from it. The first stare has to
     be shorter than the second: 0.3 s and 0.8 s score 100%.
   - Seen: 14%, and "The kites are right, but they mix unevenly. Stare equally at each, and remember
     that what you see first fades most." Equal stares of 0.3, 0.4 and 1.5 s score 25%, 26% and 13%,
     with the same advice each time.

3. **After a click on Wind back, Space makes the page jump just as the stare begins.**
   - Input: open the boat in a window of 683 by 625 px, which is half of a laptop's screen. Click Wind
     back, scroll to the top so that the hint and the whole eye show, and hold Space.
   - Right: the eyes open and the page stays still, as it does without the click.
   - Seen: the page jumps down by 304 px, and the hint, the target and the top of the eye leave the
     screen. At 760 by 700 it jumps by 242 px.

4. **A gallery that's open in another tab can show the wrong picture under a title.** This is rare,
   since it takes a damaged save.
   - Input: paint the boat with one stare at 6.5 s, and leave the gallery open. In a second tab, set
     the stored "album" to `[broken`, load the whale, stare at 16.5 s and finish.
   - Right: the first tab's No. 1 is now the whale, as it is in a tab that's opened afresh.
   - Seen: it shows the old moon and star, labeled "A blue whale and a red balloon", No. 1, 50%.

### For the owner to decide

- **A friend is never told that the sender wound back.** README.md says that they can match it "by
  winding back as far", but only Show me reveals how far. In the flower's parade, the sender stares at
  6.5 s, winds back five times from 12.5 s, and stares at 11.5 s. A friend who hits both outlines
  exactly, with the same stares, gets 57% and is told to stare equally. After ten windings it's 27%,
  and after one it's 89%.
- **Most of a sent target can have no outline.** In the cat's parade, the sender stares at 14.5 s and
  25.0 s. Only one small star is clear, though half a cat is plain to see in the target. A friend who
  catches that star exactly, and finishes, gets 12%. Nothing is named as missing, and the advice is
  "Try a longer stare", which gives 11%. Of 884 links of two stares, spread over the nine parades, 143
  have a glimpse with no outline that's needed for three stars.
- **B does nothing on a keyboard layout with other letters,** such as Russian, where that key types
  "и".
- **Undo can lose a title that was typed in another tab.** Finish a free picture, and take it down in
  a second tab. The first still says "Kept in your gallery", and accepts the title "Bob". Undo in the
  second makes it "Untitled" again in both.
