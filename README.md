# Painting With Your Eyelids

This is a game about timing and color. You're dozing at a carnival while a parade of kites drifts
past. Whenever you open your eyes, the kites in view leave an *afterimage*, a glow in their opposite
color that stays when your eyes shut. You get a few *glimpses* to build those into a requested
picture, the *target*, and the nearer you come, the more stars you earn.

## Run it

You need Stet, and Node 22.15 or later. Run this in the project's folder:

    stet run

## Paint your first picture

1. Open <http://127.0.0.1:8080/paint/boat>. It asks for "A red boat under a yellow moon", and gives
   you two glimpses. The big eye is yours. It's shut, and the kites' shadows cross its lid.
2. After about 6.5 seconds, the shadows of a moon and a star fill their dotted outlines. Just then,
   hold Space for a second, and let go. The kites were blue, so they leave a yellow moon and star.
3. About 7.5 seconds later, a boat and its waves fill their outlines. Hold Space for a second again.
   The teal boat leaves a red one, and the picture is finished.
4. Read the verdict. With both presses right on time, it's 97%, "A dream of a likeness" and three
   stars, and the picture is kept in your gallery.

Go by the shadows, since you have only a tenth of a second to spare for three stars. If one slips by,
press **Wind back**. **Show me** paints the picture for you.

## What's proved, and what's only tested

A proof covers every input, and a test covers only those that it tries.

| The promise | Proved | Only tested |
|-|-|-|
| Shut eyes add nothing. | No pixel brightens, and a finished picture never changes. | How fast things fade |
| Each opening spends one glimpse. | A press spends one, unless the rules ignore it. Nothing else that you do spends any. | Which links and buttons start the half second for double clicks |
| Winding back is free. | It moves the clock by the rule, and leaves your glimpses and picture alone. | Its button and its key |
| A kite leaves its opposite color. | Each kite in view counts once, more for a longer stare and less as it fades. | Where kites, outlines and the eye's edge are |
| Every target is real. | It's made from moments in its own parade, and your controls can paint it exactly. | That Show me paints it, and that it's whole and fits its title |
| Color and position both count. | Misplaced or clashing light is lost, and only an exact copy scores 100%. | Credit for a near hue or a wrong strength, most clashes, and where stars come |
| Three stars need every part. | Parts are found, and the score is limited, by the rules below. | That a kite which counts has left light, and how much of a slip is forgiven |
| Missing kites are named. | Each kite that's wanted and missing is counted once, and no other. | The wording and the order |
| The advice helps. | "Stare equally" never comes if you did, or if the target's stares are unequal. | All other advice, and all its wording |
| The gallery keeps what's painted. | Each of your pictures that isn't blank is made ready to keep. No change to the gallery touches another picture, or lowers a best. | That it's then saved, once, and comes back as it was. Undo, titles, the total of stars and the notice of damage |
| A link holds the sender's picture. | Its glimpses leave the very same afterimages in the same parade. The right kites count as clear. | Finding that parade, the link's address, older links, the outlines, and why a picture is refused |
| Any link that opens can be matched. | It keeps to a link's limits, and copying the sender exactly scores 100%. That it isn't blank is checked on every opening. | Refusing a link that's cut off, and matching a stare in the first half second by touch |

The proofs cover the rules, and not the page around them. It's only tested that keys, pointers and
frames reach the rules, that the game keeps real time, and that the page shows what the rules say. The
music is tested only for its notes and its switch, and the postcard only for being a PNG. Nor does a
proof cover a step that stops with an error, as one with absurdly large numbers would.

## The rules

### Opening your eyes

- Hold the big button, the eye or Space to open your eyes, and let go to shut them. Each opening
  spends exactly one glimpse, and a second press does nothing while the first is held.
- Space works the eyes whatever has the focus, so press the other buttons with Enter. It's left to a
  title, though, and to the choice of parade once a picture is finished.
- The parade slows to a tenth while you stare, and your lids fall after 4 seconds. It goes round for
  as long as you like, and waits while the tab is hidden.
- Shutting your eyes on the last glimpse finishes the picture, and so does **Finish now**. A finished
  picture never changes, and one that you leave unfinished is lost.
- So that a double click or tap spends no glimpse, a round that you open or start over from within the
  page ignores clicks and touches on the eye and the big button for its first half second. Keys work
  at once, and so does a link that's opened from elsewhere. Winding back or a first glimpse ends the
  wait, so to catch the very start of the parade by touch, tap **Wind back** first.

### Afterimages

- Whatever is inside your open eye leaves its opposite color. Afterimages mix as lights do, up to full
  brightness.
- A stare reaches full strength in 0.8 seconds, and after that only smears.
- An afterimage fades by half in about 28 seconds, so order matters.
- Nothing is added while your eyes are shut. The shadows and outlines on the lid are only guides, and
  you can hide the outlines for a harder game.

### Winding back

- **Wind back**, or the B key, puts the parade's clock back by three seconds, in any round that you
  play and as often as you like. It stops at the start, or where your latest glimpse ended.
- It neither spends a glimpse nor gives one back. Your picture stays as it is, and goes on fading
  while those seconds pass again.
- It does nothing while your eyes are open, and a key that's held counts as one press.

### Requests

- There are nine requests, and the page opens on the first of those with the fewest stars.
  **Surprise me** makes up more, and a surprise's address gives a friend the same parade.
- Every target is made from real moments in its own parade, and you get as many glimpses as it took.
- **Show me** plays any request for you, and keeps no picture.

### Your score and your stars

- A likeness of 40%, 60% or 80% earns one, two or three stars. Only an exact copy scores 100%.
- Position is the share of the light that's at pixels which both pictures light. Light that's out of
  place or clashes in hue is lost, so the likeness is never above its Position or its Color. A color
  clashes with any that has none of its strongest primary, as pure red does with pure aqua.
- What one of the target's glimpses catches is a *part*. A picture has a part if each of its kites was
  caught **in its own color, within an eighth of the eye's width of its place, and with at least a
  fifth of its strength in the target.** It's enough to come that near at any time in a stare, on any
  lap. Several stares add up, but each counts only while the kite's middle is inside the eye.
- In the nine and the surprises, no part is lost by a press 0.2 seconds off, half a stare or a lap's
  wait.
- A picture with a part missing scores at most the share of the parts that it has, rounded down, and
  at most 79%. A line under its figures says so, even if it scored less than that. One with every part
  scores just as its pixels do.

### What the verdict tells you

It first names just the kites that are missing, in the target's order, by the color that they leave
and their shape. If only some of a kind are missing, it says how many, as in "one of the green pines".
Then, unless you earned three stars, it gives the first of these pieces of advice that fits. *Color is
off* if that figure is under both 80% and Position.

1. It explains opposite colors if you caught more than a fifth of a *twin*, which is the right shape
   in the wrong color.
2. It blames timing if the same play would have earned three stars with each press on time, and the
   advice would otherwise be about stares. For that, each of the target's glimpses needs one of yours
   within 0.2 seconds of its moment, on any lap. A press is taken to be meant for the first glimpse
   that it's that near, and that no earlier press took.
3. It advises a longer stare if a missing part was in its place, but too faint to make out.
4. It explains opposite colors if Color is off and you caught more than a fifth of any wrong kite.
5. It blames timing if a part is missing.
6. It blames timing if a kite was caught over 0.04 seconds from its moment, and either Position is
   under 85% or the picture is only blurred. That means that each kite is within 10% of its strength,
   and that Color is off or the light is within 5% of the target's.
7. It says that the kites mix unevenly if Color is off and one isn't within that 10%. It advises
   "Stare equally at each" if the target's stares are equal and yours weren't, and otherwise to watch
   Show me. Stares are equal if the shortest is at least nine tenths of the longest, counting any over
   0.8 seconds as 0.8.
8. It calls a picture with less light than its target too faint, and advises a longer stare. It calls
   any other too strong, and advises a shorter one.

### The gallery

- Each picture of yours that isn't blank is kept in this browser's gallery, where you can save it as a
  postcard. A browser that's killed just after a save may lose that save.
- A first or better score becomes its request's best. Taking a picture down doesn't lose its stars,
  and Undo puts it back. Neither a free picture nor a friend's changes the 27 stars, or another
  request's best.
- A closer look names the same missing kites as the verdict did, and has the same line about parts.
  Saved pictures and best scores are never judged again, so a picture that was saved without those
  shows neither.
- While what the browser saved can't be read, every screen says so, and the page opens with no
  pictures or stars. Looking around leaves the damaged text alone. The next picture that's kept starts
  a new gallery, and sets that text aside in the browser's storage, under "album.unread". A tab that
  was open before the damage has the notice too, but keeps its pictures, and its next save restores
  them.

### Painting freely

- **Paint freely** gives you five glimpses in any of the nine parades or a surprise's, with no target,
  score or stars. Switching parade starts over. The outlines rim each shadow with the color that it
  would leave.
- A free picture is kept as "Untitled". You can retitle it as it's finished, or in its closer look,
  and each key is saved as you type.
- A title is plain text, trimmed of spaces, and an empty one is "Untitled". One of over 60 characters
  is refused, and the title from before you began typing stays. A flag or a family emoji counts as one
  character. So that no link can freeze the page with accents, a title of over 3,840 bytes is refused
  too.

### Sending a picture to a friend

- **Send as a request** gives a link that holds a free picture's parade, title and glimpses. Sending
  it or opening it saves nothing, and nothing that you do later changes it. All that it says comes
  after its `#`, which the host never sees.
- The target is your picture as your last glimpse left it, though the copy in your gallery may have
  faded further. Whole laps before your first glimpse are dropped.
- The link records how long you wound back between glimpses, up to five minutes for each wait, by when
  all that came before has faded away. Your friend's hint gives the total, rounded up to a whole
  second. They can match it by winding back as far, and Show me does so.
- A kite is *clear* if it has at least a tenth of the strength of a fresh, full stare, and as its
  glimpse began its middle was inside the eye, with a sixteenth of the eye's width to spare on each
  side.
- A picture can't be sent if it has no clear kite, or if its first and last glimpses began over five
  minutes apart on the parade's clock, which leaves out time that you wound back. It's still kept, and
  says why.

### Painting a friend's request

- It's played, judged and kept like any other. Copying the sender's presses, stares and winding back
  to the hundredth of a second scores 100%. The outlines alone may not get you near that, since they
  don't show how long the sender stared, waited or wound back.
- Only clear kites are outlined, make up parts or are named as missing, and a glimpse that has none
  isn't a part. The others still count in the pixels. No kite in the target is taken for a twin, and
  nor is one that only has the shape of a kite that isn't clear.
- A kite that was caught in several glimpses counts once for each, as in "one of the red boats".
- A link that has lost its end, or describes nothing that could be sent, shows "This link is damaged".
  So its glimpses have to be in order, with the first in the first lap.

### Small screens and high contrast

- Whenever a round opens or starts over, the page scrolls just enough to show the whole eye, and the
  big button too if there's room, in any window of at least 320 px each way. It then stays still until
  you scroll it or finish the picture.
- To scroll by touch, swipe anywhere but on the parade or the big button. Where the parade could fill
  the window, there's a strip on each side of it for that.
- An earned star is solid, and the others are hollow. In high contrast mode, the color key keeps its
  colors.

## Known limits

- Stet's pages are experimental. This one has only been tried in Chromium, where touch and high
  contrast were emulated.
- Most of a friend's target can have no outline, and the advice may then not help. Sending stares at
  14.5 and 25 seconds in the cat's parade outlines only one small star, which is worth 12%.
- A free picture that has faded right away says "Nothing came into view".
- A picture whose stares were too short to send is told to catch a kite well inside the eye and not
  let it fade, but not to stare longer.
- B does nothing on a keyboard layout with other letters, such as Russian.
- Space spends a glimpse even with Ctrl, Alt or Meta held, though B ignores those.
- The big button ignores a plain click event, which is all that some voice controls and screen readers
  send.
- The arrow keys move the closed choice of parade by only one step, since the new round takes the
  focus.
- On a phone, a short last glimpse of a free picture can land in the title's field, which appears
  under the finger.
- If a second tab starts a new gallery after a damaged save, a gallery that's already open can show an
  old picture under the new one's title.
- If a second tab takes down a free picture that's just been finished, the first still says that it's
  kept and accepts a title, which Undo then loses.
- A tab whose save failed can stay unable to save once there's room, if another tab has saved
  meanwhile. It says so, and overwrites nothing.

## Working on the code

    stet run --watch       # serves the page, and takes each edit
    stet test              # runs the tests, most of the page's in Chromium
    stet test --scripts    # also checks the built page in high contrast mode
    stet prove             # proves the claims
    stet release           # writes the site to site/dist

A host has to serve the page at the top of its site, and answer paths such as /gallery with it too.
A link names its parade, so a change to a parade's kites would change the links that were already sent.
By hand, the largest link took a quarter of a second to open, and its verdict under a tenth.

| Where | What's there |
|-|-|
| site/src/rules/ | The game, with no vars or views. Start with doze, round, picture, likeness and outcome. part has the rule for parts and clear kites, lack names what's missing, advice chooses the advice, and link sends and opens links. |
| site/src/ | The screens and their pieces. Start with app and play. Links get their addresses from addresses.stet. |
| site/src/draw/ | The canvas drawings |
| x.tests | The tests of the x.stet beside it, and the helpers that only they use |
| site/src/testing/ | Every helper that tests share. tabs, presses, readings and pixels open, play and read the page. rounds plays the rules alone, and verdicts and parades check them. samples and generated give the inputs. |
| saved/ | The layout of what the browser keeps |
| proofs/ | The proofs that took `stet prove` a long search |

The page uses Stet's look, icons, dialog, toasts and tooltips. It leaves out these parts that might
have fitted: widgets/shortcuts, since Space is held and not pressed, and B has to work while the
choice of parade has the focus; extra/zoomable, since an afterimage has no finer detail to see;
widgets/tabs, since each screen has its own address; and widgets/menus and widgets/combobox, since the
choice of parade is ten plain names, which suits the browser's own select.
