# Painting With Your Eyelids

You're dozing at a carnival while a parade of kites drifts past. Open your eyes at the right
moments, and the afterimages build up into a picture, such as a red boat under a yellow moon.

It's a web page written in Stet, and Stet's pages are experimental. It has only been tried in
Chromium.

    stet run --watch    # serves it at http://127.0.0.1:8080, and needs Node 22.15 or later
    stet test           # runs the tests, most of the page's in Chromium
    stet prove          # proves the claims
    stet release        # writes the site to site/dist

A host has to serve the page at the top of its site, and answer paths such as /gallery with it too.

## How to play

Hold the big button, the eye or Space to open your eyes. Do it as the kites' shadows fill the dotted
outlines on your eyelid. **Show me** plays any request for you, and hiding the outlines makes the game
harder. Space always works the eyes, except in a title, so press the other buttons with Enter.

- Whatever is inside the eye leaves its opposite color, so a teal boat makes a red one. Afterimages
  mix as lights do.
- A stare reaches full strength in 0.8 seconds, and after that only smears. The parade slows to a
  tenth while you stare, and your lids fall after 4 seconds.
- An impression fades by half in about 28 seconds, so order matters. The parade goes round for as
  long as you like, and waits while the tab is hidden.
- **Wind back**, or the B key, puts the parade's clock back by three seconds, in any round that you
  play and as often as you like. It stops at the start of the round, or where your latest glimpse
  ended. It costs no glimpse, and leaves your picture as it is, to go on fading while those seconds
  pass again. It does nothing while your eyes are open, and a key that's held counts as one press.
- You get as many glimpses as the target took. Shutting your eyes on the last one finishes the
  picture, and a likeness of 40%, 60% or 80% earns one, two or three stars.
- What one of the target's glimpses catches is a *part*. A picture has a part if each of its kites
  was caught **in its own color, within an eighth of the eye's width of its place, and with at least
  a fifth of its strength in the target.** Otherwise the part is missing. It's enough to come that
  near at any time in a stare, on any lap, and several stares add up. But a stare only adds to that
  strength while the kite's middle is inside the eye.
- A picture with a part missing scores at most the share of the parts that it has, rounded down, and
  at most 79%. A line under its figures says so, even if it scored less than that.
- The verdict first names just the kites that fail the rule of color, place and strength, in the
  target's order, by the color that they leave and their shape. If only some of a kind fail, it says
  how many, as in "one of the green pines". Then it explains opposite colors if you caught more than
  a fifth of a twin, which is the right shape in the wrong color.
- When the verdict blames strength, it calls a picture with less light than its target too faint, and
  advises a longer stare, and one with more too strong, and advises a shorter one. But if the light
  is within 5% of the target's, and each kite within 10% of its strength, it blames timing instead.
- The verdict doesn't blame timing if every kite was caught within 0.04 seconds of its moment, nor
  the choice of colors if no wrong kite was caught. If the right kites mix to the wrong color because
  one is weaker, it says that.
- Each picture of yours that isn't blank is kept in this browser's gallery, where you can save it as
  a postcard. Taking one down doesn't lose its stars. A picture that you leave unfinished is lost.
  A browser that's killed just after a save may lose that save.
- A closer look in the gallery names the same missing kites as the verdict did, and has the same line
  about parts. Both are saved with the picture. Saved pictures and best scores are never judged
  again, so a picture that was saved without them shows neither.
- While what the browser saved can't be read, every screen says so, and the page opens with no
  pictures or stars. Looking around leaves the damaged text alone. The next picture that's kept starts
  a new gallery, and that text is set aside in the browser's storage, under "album.unread". A tab that
  was open before the damage has the notice too, but it keeps its pictures, and its next save
  restores them.

There are nine requests, and the page opens on the first of those with the fewest stars.
**Surprise me** makes up more, and a surprise's address gives a friend the same parade.

## Painting freely, and sending a picture

**Paint freely** gives you five glimpses in any of the nine parades or a surprise's, with no target,
score or stars. Switching parade starts over. The outlines there rim each shadow with the color that
it would leave.

- A picture that isn't blank is kept as "Untitled". You can retitle it as it's finished, or in its
  closer look. A title is plain text, trimmed of spaces, and an empty one is "Untitled". One of over
  60 characters is refused, and the title from before you began typing stays. Each key is saved as
  you type. A character is what a reader would count as one, so a flag or a family emoji is one. So
  that no link can freeze the page with accents, a title of over 3,840 bytes is refused too.
- **Send as a request** gives a link that holds the parade, the title and your glimpses, so it needs
  nothing saved, and nothing that you do later changes it. Your friend gets as many glimpses as you
  spent. The target is your picture as your last glimpse left it, and whole laps before your first
  glimpse are dropped.
- If you wound back between two glimpses, the earlier ones had that much longer to fade, so the link
  says how long. Your friend can match that by winding back as far, and **Show me** does so. A link
  says at most five minutes for each wait, since by then all that came before has faded right away.
  Time that you wound back doesn't count toward the five minutes below.
- In a sent target, a kite is *clear* if it has at least a tenth of the strength of a fresh, full
  stare, and as its glimpse began its middle was inside the eye, with a sixteenth of the eye's width
  to spare on each side. Only clear kites are outlined, make up parts or are named as missing, and a
  glimpse that has none isn't a part. The others still count in the pixels, and no kite in the target
  is taken for a twin. Nor is a kite that only has the shape of one that isn't clear.
- A kite that was caught in several of a sent target's glimpses counts once for each, as in "one of
  the red boats".
- A picture can't be sent if it has no clear kite, or if its first and last glimpses began over five
  minutes apart on the parade's clock. It's still kept, and says why.
- A link that has lost its end, or describes nothing that could be sent, shows "This link is damaged".
  All that a link says comes after its `#`, which the host never sees. It names its parade, so a
  change to a parade's kites would change the links that were already sent.
- A friend's picture is kept like any other. Neither it nor a free one changes the 27 stars, or
  another request's best.

## The rules that it keeps

The proofs are about the rules, and say nothing of a call that panics, as one with absurdly large
numbers would. That the page's keys, pointers and frames reach the rules, and that it draws what they
say, is only tested.

**Nothing is added while the eyes are shut.** It's proved for all that the page can do to a round that
while a player's eyes stay shut, no impression is added, lengthened or freshened, and so no pixel of
the picture brightens. A demonstration gains nothing either without spending a glimpse. It's also
proved that meanwhile the parade goes on and each of the player's impressions fades, and that a
finished picture never changes. How fast they fade is only tested. The shadows and outlines on the
lid are guides, and are no part of the picture.

**Each opening spends exactly one glimpse.** It's proved that a press opens shut eyes if nothing else
is still held, spends one glimpse and starts one impression at that moment, that nothing else a
player does spends any, and that the count never goes below zero. So is the rest of a hold: the stare
grows until the lids fall, letting go shuts the eyes, and until then a second press changes nothing.

**Winding back never spends a glimpse, and never gives one back.** It's proved that it leaves the
glimpses, the eyes and every impression as they were. With a player's eyes shut it puts the clock back
by exactly three seconds, or to the start or the end of the latest glimpse if that's nearer, and
otherwise it does nothing. Nothing else turns a player's clock back. It's also proved that an
impression has faded for all the time since it ended, including what was wound back. It's only tested
that a held key counts once, that the button is shown and disabled when it should be, and that a
round with no winding back gets the scores that it always did.

**An afterimage is the opposite color, and stronger with a longer stare.** It's proved that a glimpse
catches each kite that comes between the eye's corners, once, and no other. Each pixel is proved to
be the sum of the opposite colors of the kites that covered it, each in proportion to its freshness
and its time there, up to a full stare. Seeing the same kites for longer dims no pixel, and an older
impression is never fresher than a newer one. These proofs take the geometry from the code: where a
kite has got to, its outline, the eye's edge and where each pixel is. That's only tested, by examples
and against a plain model.

**Every target is made from real moments in its own parade.** It's proved for any request that its
target is what one glimpse for each cue catches of its own parade's kites. Each glimpse has its cue's
stare, and begins within a hundredth of a second of the cue, or of the end of the glimpse before if
that's later. It's also proved that pressing, letting go and winding back on those cues, by the
player's own controls, paints exactly the target, and that each kite is in its place when it's due, on
every lap. That the nine targets and the surprises aren't blank or cut off, and show what their
wishes say, is only tested.

**Likeness is judged on both color and position.** It's proved that Position is the share of the light
that's at pixels which both pictures light, and that any light which is out of place or clashes in
hue is lost from the likeness. The likeness is never above its Position or its Color figure. An exact
copy of a target that isn't blank scores 100%, and nothing else does. A color is proved to clash with
any that has none of its strongest channel. Which other hues clash, the credit for a near hue or a
wrong strength, and the scores at which stars come, are only tested.

**A picture that lacks a part never earns three stars.** It's proved that a part is found just when
each of its kites was caught near enough and strongly enough, by the numbers under "How to play",
and that three stars need that of every kite in the target. So a kite that shows in the target can't
be matched by one that stayed outside the eye, or has faded away. A picture with a part missing is
held to its share and to 79%, and loses no more than that. One with every part scores just as its
pixels do. It's only tested that a kite which counts has left light in the pixels, and that those
numbers forgive a press 0.2 seconds off, half a stare or a lap's wait, in the nine and the surprises.

In a sent request, "the target's kites" above and below are just its clear ones. It's proved that
those are the kites which meet the rule for a clear kite, by its numbers, and that its parts are the
glimpses which have any. That they're the ones outlined, and that no kite in the target is taken for
a twin, is only tested.

**The verdict names every kite that the picture lacks, and none that it has.** It's proved that a
picture gets an account of what's missing just when one of its target's kites fails the rule of color,
place and strength. The account counts each such kite once, under its color and shape, and counts no
other. It's also proved that it has the right number of parts and the right limit, and that the score
is the lower of that limit and what the pixels earn. Putting it into words, the order of the names
and the advice that follows are only tested.

**The gallery keeps what's painted.** It's proved that a round makes a keepsake unless it's blank or a
demonstration, that this has the player's own picture, its score and its verdict's account of what's
missing, and that the page adds no other new picture. A free one has its glimpses in place of a
score. Keeping one replaces no other, and makes a first or better score its request's best. A free
picture changes no best, and no link has the name under which one of the nine keeps its own. Taking
down and putting back change just that picture, retitling changes just the title of that one free
picture, and none of these lowers a best. It's only tested that the page keeps each finished picture
once, that it looks as it did on the eyelid, that the browser saves it, that a closer look shows its
account, that Undo hands back the right one, that the stars are added up, and that a damaged gallery
is announced. So are the rules for a title, and that sending or opening a link saves nothing.

**A link's target is exactly the sender's picture.** It's proved that a picture which is sent gives a
code that opens with its title, its parade and its glimpses, less the whole laps before the first.
Acting those out is proved to leave the very streaks that the sender's last glimpse left, each just
as faded, however far the sender wound back. It's only tested that the code gets into the link and
back out of the address, that older links open as they did, and that a picture is refused for nothing
but the two reasons above.

**Any link that opens can be painted to 100%.** It's proved that pressing and winding back on its
cues, by the player's own controls, scores 100%. That needs a target which isn't blank, and that's
checked each time a link is opened. It's also proved that a link opens only if it has a clear kite,
and at most five glimpses that a player could make, in order, beginning in the first lap and within
five minutes of each other, with at most five minutes wound back between any two in a row. It's only
tested that a link which is cut off is refused. How soon a link opens was measured by hand: the
largest request took a third of a second.

Page tests read back the figures, the lists and chosen pixels of the drawings. The music is tested
only for its notes and its switch, and the postcard only for being a PNG.

## The code

In site/src, rules/ has the game with no vars or views: start with doze.stet, then picture.stet and
likeness.stet, and dare.stet for links. draw/ has the canvas drawings, and the files beside those two
folders are the screens. At the top, saved/ records the layout of what the browser keeps, and proofs/
has the proofs that took `stet prove` a long search.

The page uses Stet's look, icons, dialog, toasts and tooltips. It leaves out these parts that might
have fitted: widgets/shortcuts, since Space is held and not pressed, and B has to work while the
choice of parade has the focus; extra/zoomable, since an afterimage has no finer detail to see;
widgets/tabs, since each screen has its own address; and widgets/menus and widgets/combobox, since the
choice of parade is ten plain names, which suits the browser's own select.
