# Painting With Your Eyelids

You're dozing at a carnival while a parade of kites drifts past. Open your eyes at the right
moments, and the afterimages build up into a picture, such as a red boat under a yellow moon.

It's a web page written in Stet, and Stet's pages are experimental. It has only been tried in
Chromium.

    stet run --watch       # serves it at http://127.0.0.1:8080, and needs Node 22.15 or later
    stet test              # runs the tests, most of the page's in Chromium
    stet test --scripts    # also checks the built page in high contrast mode
    stet prove             # proves the claims
    stet release           # writes the site to site/dist

A host has to serve the page at the top of its site, and answer paths such as /gallery with it too.

## How to play

Hold the big button, the eye or Space to open your eyes. Do it as the kites' shadows fill the dotted
outlines on your eyelid. **Show me** plays any request for you, and hiding the outlines makes the game
harder. Space always works the eyes, except in a title, so press the other buttons with Enter.

- Whenever a round opens or starts over, the page scrolls just enough to show the whole eye, and the
  big button too if there's room, in any window of at least 320 px each way. It then stays still until
  you scroll it or finish the picture. To scroll by touch, swipe anywhere but on the parade or the big
  button. Where the parade could fill the window, there's a strip on each side of it for that.
- So that a double click or tap spends no glimpse, a round that you open or start over from within the
  page ignores clicks and touches on the eye and the big button for its first half second. Keys work
  at once, and so does a link that's opened from elsewhere. Winding back or a first glimpse ends that
  wait, so to catch the very start of the parade by touch, tap **Wind back** first.
- Whatever is inside the eye leaves its opposite color, so a teal boat makes a red one. Afterimages
  mix as lights do.
- A stare reaches full strength in 0.8 seconds, and after that only smears. The parade slows to a
  tenth while you stare, and your lids fall after 4 seconds.
- An impression fades by half in about 28 seconds, so order matters. The parade goes round for as
  long as you like, and waits while the tab is hidden.
- **Wind back**, or the B key, puts the parade's clock back by three seconds, in any round that you
  play and as often as you like. It stops at the start of the round, or where your latest glimpse
  ended. It costs no glimpse, and leaves your picture as it is, to go on fading while those seconds
  pass again. It does nothing while your eyes are open, and a key that's held counts as one press.
- You get as many glimpses as the target took. Shutting your eyes on the last one finishes the
  picture, and a likeness of 40%, 60% or 80% earns one, two or three stars. An earned star is solid,
  and the others are hollow. In high contrast mode, the color key keeps its colors.
- What one of the target's glimpses catches is a *part*. A picture has a part if each of its kites
  was caught **in its own color, within an eighth of the eye's width of its place, and with at least
  a fifth of its strength in the target.** Otherwise the part is missing. It's enough to come that
  near at any time in a stare, on any lap, and several stares add up. But a stare only adds to that
  strength while the kite's middle is inside the eye.
- A picture with a part missing scores at most the share of the parts that it has, rounded down, and
  at most 79%. A line under its figures says so, even if it scored less than that.
- The verdict first names just the kites that fail the rule of color, place and strength, in the
  target's order, by the color that they leave and their shape. If only some of a kind fail, it says
  how many, as in "one of the green pines". Then it explains opposite colors if you caught more than
  a fifth of a twin, which is the right shape in the wrong color.
- When the verdict blames strength, it calls a picture with less light than its target too faint, and
  advises a longer stare, and one with more too strong, and advises a shorter one. But if the light
  is within 5% of the target's, and each kite within 10% of its strength, it blames timing instead.
- Timing is blamed in place of any advice about stares, if each of the target's glimpses has one of
  yours within 0.2 seconds of its moment, on any lap, and the same play would have earned three stars
  with each press on time. Each press is taken to be meant for the first of the target's glimpses that
  it's that near, and that no earlier press took. This outranks the 5% above and the 0.04 seconds below.
- The verdict doesn't blame timing if every kite was caught within 0.04 seconds of its moment, nor
  the choice of colors if no wrong kite was caught. If the right kites mix to the wrong color because
  one is weaker, it says that. It then advises "Stare equally at each" only if the target's stares are
  equal and yours weren't, and otherwise to watch Show me. Stares are equal if the shortest is at
  least nine tenths of the longest, counting any over 0.8 seconds as 0.8.
- Each picture of yours that isn't blank is kept in this browser's gallery, where you can save it as
  a postcard. Taking one down doesn't lose its stars. A picture that you leave unfinished is lost.
  A browser that's killed just after a save may lose that save.
- A closer look in the gallery names the same missing kites as the verdict did, and has the same line
  about parts. Both are saved with the picture. Saved pictures and best scores are never judged
  again, so a picture that was saved without them shows neither.
- While what the browser saved can't be read, every screen says so, and the page opens with no
  pictures or stars. Looking around leaves the damaged text alone. The next picture that's kept starts
  a new gallery, and that text is set aside in the browser's storage, under "album.unread". A tab that
  was open before the damage has the notice too, but it keeps its pictures, and its next save
  restores them.

There are nine requests, and the page opens on the first of those with the fewest stars.
**Surprise me** makes up more, and a surprise's address gives a friend the same parade.

## Painting freely, and sending a picture

**Paint freely** gives you five glimpses in any of the nine parades or a surprise's, with no target,
score or stars. Switching parade starts over. The outlines there rim each shadow with the color that
it would leave.

- A picture that isn't blank is kept as "Untitled". You can retitle it as it's finished, or in its
  closer look. A title is plain text, trimmed of spaces, and an empty one is "Untitled". One of over
  60 characters is refused, and the title from before you began typing stays. Each key is saved as
  you type. A character is what a reader would count as one, so a flag or a family emoji is one. So
  that no link can freeze the page with accents, a title of over 3,840 bytes is refused too.
- **Send as a request** gives a link that holds the parade, the title and your glimpses, so it needs
  nothing saved, and nothing that you do later changes it. Your friend gets as many glimpses as you
  spent. The target is your picture as your last glimpse left it, and whole laps before your first
  glimpse are dropped.
- If you wound back between two glimpses, the earlier ones had that much longer to fade, so the link
  records how long. Your friend's hint gives the total, rounded up to a whole second. They can match
  it by winding back as far, and **Show me** does so. A link records at most five minutes for each
  wait, since by then all that came before has faded right away. Time that you wound back doesn't
  count toward the five minutes below.
- In a sent target, a kite is *clear* if it has at least a tenth of the strength of a fresh, full
  stare, and as its glimpse began its middle was inside the eye, with a sixteenth of the eye's width
  to spare on each side. Only clear kites are outlined, make up parts or are named as missing, and a
  glimpse that has none isn't a part. The others still count in the pixels, and no kite in the target
  is taken for a twin. Nor is a kite that only has the shape of one that isn't clear.
- A kite that was caught in several of a sent target's glimpses counts once for each, as in "one of
  the red boats".
- A picture can't be sent if it has no clear kite, or if its first and last glimpses began over five
  minutes apart on the parade's clock. It's still kept, and says why.
- A link that has lost its end, or describes nothing that could be sent, shows "This link is damaged".
  All that a link says comes after its `#`, which the host never sees. It names its parade, so a
  change to a parade's kites would change the links that were already sent.
- A friend's picture is kept like any other. Neither it nor a free one changes the 27 stars, or
  another request's best.

## The rules that it keeps

The proofs are about the game's rules, and not about the page around them. These things are only
tested, and every rule below leans on some of them:

- Keys, pointers and frames reach the rules, the game keeps real time at any frame rate, and the page
  draws what the rules say.
- The geometry is right: where a kite has got to, its outline, the eye's edge and where each pixel is.
- The browser saves the gallery, and gives it back as it was.

Nor does a proof cover a step that stops with an error, as one with absurdly large numbers would.

**Nothing is added while the eyes are shut.** It's proved that while your eyes stay shut, no
afterimage is added, lengthened or freshened, so no pixel of the picture brightens. Meanwhile the
parade goes on and each afterimage fades. Show me gains nothing without spending a glimpse either, and
a finished picture never changes. How fast things fade is only tested. The shadows and outlines on the
lid are guides, and are no part of the picture.

**Each opening spends exactly one glimpse.** It's proved that a press opens shut eyes if nothing else
is still held, spends one glimpse and starts one afterimage at that moment. The one exception is a
click or a touch in the half second that's described above, which is proved to change nothing. It's
only tested that each link and button that opens a round starts that half second. Nothing else that
you do spends a glimpse, and the count never goes below zero. The stare grows until you let go or your
lids fall, and a second press changes nothing while the first is held.

**Winding back never spends a glimpse, and never gives one back.** It's proved that it leaves your
glimpses, your eyes and your picture as they were. With your eyes shut it puts the clock back by
exactly three seconds, or to the start or the end of your latest glimpse if that's nearer. Otherwise
it does nothing, and nothing else in a round turns your clock back. Time that you wound back still
counts toward fading. It's only tested that a held key counts once, that the button is shown and
disabled when it should be, and that a round with no winding back scores as it always did.

**An afterimage is the opposite color, and stronger with a longer stare.** It's proved that a glimpse
catches each kite that comes between the eye's corners, once, and no other. Each pixel adds up the
opposite colors of the kites that covered it, as far as full brightness. A kite gives more the longer
it was there, up to a full stare, and less as it fades. Seeing the same kites for longer dims no
pixel, and an older afterimage has faded at least as much as a newer one.

**Every target is made from real moments in its own parade.** A request lists its moments: when to
open the eyes, how long to stare, and any winding back. It's proved that its target is just what those
glimpses catch of its own parade. Each begins within a hundredth of a second of its moment, or of the
end of the glimpse before if that's later. It's also proved that your own controls can paint exactly
that target, and that each kite is in its place when it's due, on every lap. It's only tested that
Show me paints it too, and that the nine targets and the surprises aren't blank or cut off, and show
what their titles say.

**Likeness is judged on both color and position.** It's proved that Position is the share of the light
that's at pixels which both pictures light. Any light that's out of place or clashes in hue is lost
from the likeness, which is never above its Position or its Color figure. An exact copy of a target
that isn't blank scores 100%, and nothing else does. A color clashes with any that has none of its
strongest primary, as pure red does with pure aqua. Which other hues clash, the credit for a near hue
or a wrong strength, and the scores at which stars come, are only tested.

**A picture that lacks a part never earns three stars.** It's proved that a picture has a part just
when each of its kites was caught near enough and strongly enough, by the numbers under "How to play",
and that three stars need every part. So a kite that shows in the target can't be matched by one that
stayed outside the eye, or has faded away. A picture with a part missing is held to its share of the
parts and to 79%, and loses no more than that. One with every part scores just as its pixels do. It's
only tested that a kite which counts has left light in the pixels, and that the nine and the surprises
forgive a press 0.2 seconds off, half a stare or a lap's wait.

**The verdict names every kite that the picture lacks, and none that it has.** It's proved that each
of the target's kites that fails the rule of color, place and strength is counted as missing, once,
under its color and shape, and that no other is. The number of parts and the limit on the score are
proved too. The wording and the order of the names are only tested.

In a friend's request, those last two rules cover only the clear kites. Any other kite still counts in
the score, but is never named as missing. It's proved that the right kites are taken as clear, and
that the parts are the glimpses which have any. That they're the ones outlined, and that no kite in
the target is taken for a twin, is only tested.

**You're never told to stare equally when you did, or when the target's stares are unequal.** It's
proved that the verdict never chooses that advice then. Its wording is only tested, and so is all the
other advice, including when timing is blamed. That can still be unhelpful for a friend's request
whose target is mostly kites that aren't clear (see REVIEWS.md).

**The gallery keeps what's painted.** It's proved that each picture of yours that isn't blank is made
ready for the gallery, with its score and its missing kites, or with its glimpses if it's a free one.
No other new picture is added, and Show me adds none. Keeping a picture replaces no other, and makes a
first or better score its request's best. Neither a free picture nor a friend's changes the best of
one of the nine. Taking down, putting back and retitling change just that one picture, and lower no
best. It's only tested that each finished picture is then kept, once, and looks as it did on the
eyelid. So are the closer look, Undo's choice of picture, the total of the stars, the notice of a
damaged gallery, the rules for a title, and that sending or opening a link saves nothing.

**A link's target is exactly the sender's picture, as their last glimpse left it.** The copy in their
gallery may have faded further before they finished. It's proved that a link opens with the picture's
title, its parade's name and its glimpses, less the whole laps before the first. In the same parade,
those glimpses leave the very same afterimages, each just as faded, however far the sender wound back.
It's only tested that the name leads back to the same parade, that all this gets into the link's
address and back out, that older links open as they did, and that a picture is refused only for having
no clear kite or taking too long.

**Any link that opens can be painted to 100%.** It's proved that you score 100% if you copy the
sender's presses, stares and winding back to the hundredth of a second. The outlines alone may not get
you near that: they don't show how long the sender stared, waited or wound back, or any glimpse with
no clear kite. The proof needs a target that isn't blank, which is checked each time a link is opened.
It's about a round that takes presses from its very start. In one that ignores touches for half a
second, it's only tested that winding back lets you match a stare in that time.

It's also proved that a link opens only if it has a clear kite, and at most five glimpses that a
player could make. They have to be in order, with the first in the first lap and the last within five
minutes of it, and with at most five minutes wound back in any one wait. It's only tested that a link
which is cut off is refused. How soon a link opens was measured by hand: the largest request took a
third of a second, and its verdict under a tenth.

Page tests read back the figures, the lists and chosen pixels of the drawings. The music is tested
only for its notes and its switch, and the postcard only for being a PNG. Where the page scrolls to is
tested in Chromium, in windows of some fifty sizes, and high contrast mode by a script in test/. Touch
and high contrast are emulated there, and haven't been tried on a real device.

## The code

In site/src, rules/ has the game with no vars or views: start with doze.stet, then picture.stet and
likeness.stet, and dare.stet for links. draw/ has the canvas drawings, and the files beside those two
folders are the screens. At the top, saved/ records the layout of what the browser keeps, and proofs/
has the proofs that took `stet prove` a long search.

The page uses Stet's look, icons, dialog, toasts and tooltips. It leaves out these parts that might
have fitted: widgets/shortcuts, since Space is held and not pressed, and B has to work while the
choice of parade has the focus; extra/zoomable, since an afterimage has no finer detail to see;
widgets/tabs, since each screen has its own address; and widgets/menus and widgets/combobox, since the
choice of parade is ten plain names, which suits the browser's own select.
